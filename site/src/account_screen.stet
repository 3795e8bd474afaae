// A user's own account.
import editing { Draft }
import widgets/dialog
import widgets/toasts
import ../../src/account
import ../../src/state { UserName }
import ./layout { Field, Shell }

view AccountScreen() at "/account" in Shell {
  live name = await Server.account.my_name()
  live is_guest = await Server.account.is_guest()

  <title>"Your account"</title>
  <div class="stack account">
    <header class="row">
      <h1>"Your account"</h1>
      <button class="end" on.click={sign_out(@is_guest)}>"Sign out"</button>
    </header>
    <NameForm name={@name}/>
    if @is_guest {
      <p class="alert">"You're a guest, so you can only reach your towns from this browser."</p>
    } else {
      <PasswordForm/>
    }
  </div>
}

pub action sign_out(is_guest: Bool) {
  skip if running

  warning = "A guest can't sign in again, so you'll lose your seats and scores."
  if not is_guest
      or await dialog.confirm(
        "Leave for good?",
        warning,
        accept: "Leave for good",
        is_destructive: true,
      ) {
    Server.sign_out("/")
  }
}

view NameForm(name: UserName) {
  var draft = Draft.of(name)

  <form
    class="card"
    edits={edit @draft}
    key={1}
    on.submit={
      await Server.account.rename(form)
      toasts.show("Your name is saved.", kind: :success)
    }
  >
    <Field label="Your name" value={edit @draft} required autocomplete="nickname"/>
    <button class="primary">"Save name"</button>
  </form>
}

view PasswordForm() {
  <form
    class="card"
    on.submit={
      await Server.account.change_password(form)
      form.reset()
      toasts.show("Your password has been changed.", kind: :success)
    }
  >
    <Field
      label="Current password"
      name="old_password"
      type="password"
      required
      autocomplete="current-password"
    />
    <Field
      label="New password"
      name="new_password"
      type="password"
      required
      autocomplete="new-password"
    />
    <button>"Change password"</button>
  </form>
}
