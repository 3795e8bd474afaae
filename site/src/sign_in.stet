// Signing in and joining. Either one loads the page afresh, at the same address.
import calls
import storage
import ../../src/account
import ../../src/names { NewName }
import ./layout { Field }

// Stet doesn't tell a visitor's other tabs when one of them becomes a guest, so this does.
live guests_made =
  storage.slot("guests_made", 0, area: :device, on.outside_change: @is_behind = true)

var is_behind = false

pub fn announce_guest() { @guests_made.change(count => count += 1) }

pub view SignInForm() {
  var is_joining = false

  // Signing in here would end the session of the guest in the other tab.
  task catch_up {
    run while @is_behind

    Nav.reload()
  }

  <div class="card stack sign-in">
    <h2>
      if @is_joining { "Play from any device" } else { "Have an account?" }
    </h2>
    if @is_joining {
      <JoinForm/>
    } else {
      <form on.submit={await Server.account.sign_in(form)}>
        <Field label="Email" name="email" type="email" required autocomplete="username"/>
        <Field
          label="Password"
          name="password"
          type="password"
          required
          autocomplete="current-password"
        />
        <button>"Sign in"</button>
        // This loads a new page, so that SignInAgain doesn't stay over it.
        <a href="/forgot-password" rel="external">"Forgot your password?"</a>
      </form>
    }
    <button on.click={@is_joining = not @is_joining}>
      if @is_joining { "Back" } else { "Create an account" }
    </button>
  </div>
}

// The server first answers by mailing a code. The form is then sent again with that.
view JoinForm() {
  var needs_code = false

  // Someone who is refused another code may have one from before, as after a reload.
  var is_out_of_codes = false

  action join(name: NewName, email: Text, password: Text, code: Text?) {
    skip if running

    await Server.account.join(name, email, password, code) catch error {
      if error.kind is :uncertain and code is not none {
        fail calls.invalid("Your account may have been created. If you can't sign in, try again.")
      }

      if error.status == 429 and code is none { @is_out_of_codes = true }
      fail error
    }

    if code is none { @needs_code = true }
  }

  <form on.submit={join(form)}>
    <Field
      label="Email"
      name="email"
      type="email"
      required
      readonly={@needs_code}
      autocomplete="username"
      autofocus
    />
    <Field label="Name" name="name" required autocomplete="name"/>
    <Field label="Password" name="password" type="password" required autocomplete="new-password"/>
    <fieldset name="code">
      if @needs_code {
        <p role="status">"We've emailed you a code."</p>
        <Field label="Code" name="code" required autocomplete="one-time-code" autofocus/>
      } else if @is_out_of_codes {
        <p role="status">
          "We can't email you a code just now. If you already have one, enter it here."
        </p>
        <Field label="Code" name="code" autocomplete="one-time-code"/>
      }
    </fieldset>
    <button class="primary">"Join"</button>
  </form>
}

// For a session that ends while a screen is open. The same member signs in with no reload.
pub view SignInAgain() {
  // Escape does nothing, since there's no screen to go back to.
  <dialog aria-label="Sign in again" class="sign-in-again" on.cancel={}>
    <SignInForm/>

    // This follows the form so that it doesn't get the focus, where a typed space would press it.
    <div class="row">
      <p>"Your session has ended."</p>
      <button class="end" on.click={Nav.reload()}>"Continue as a visitor"</button>
    </div>
  </dialog>
}
