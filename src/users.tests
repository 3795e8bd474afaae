// Scenes get their users from here, by a call or by the page's forms.
//
// `Server.FILE.NAME(…)` makes the call that the page would. A client's `send` sends it and returns
// the result, or fails as it would on the page. `post_call` returns the whole reply.
import test_tabs { BrowserTab }
import server/scenarios {
  Checkpoint, Reply, TestClient, anonymous, as_user, becomes_true, checkpoint, last_as_reply,
}
import ./account
import ./reset

// Someone with an account.
pub fn joined(name: Str) -> TestClient {
  since = checkpoint()
  _ = post_join(anonymous(), name)
  as_user(name).with_login(post_join(anonymous(), name, code: mailed_code(name, since)))
}

pub fn guest(name: Str) -> TestClient {
  as_user(name).with_login(anonymous().post_call(Server.account.become_guest(name)))
}

pub fn is_signed_in(client: TestClient) -> Bool {
  _ = client.send(Server.account.my_name()) catch error {
    expect error.kind is :signed_out
    return false
  }

  true
}

// Without a code, this asks for one.
pub fn post_join(visitor: TestClient, name: Str, code: Text? = none) -> Reply {
  visitor.post_call(Server.account.join(name, "{name}@example.com", "a-password", code))
}

// ## Mail

// Returns the code in the newest mail to them, which starts with that or with a link that ends in
// it.
pub fn mailed_code(name: Str, since: Checkpoint) -> Text {
  to_them: Text = "MAIL {name.lower_ascii()}@example.com"
  expect becomes_true(20s, () => not since.outgoing_calls(to_them).is_empty())
  line = copy last_as_reply(since.outgoing_calls(to_them)).body.lines()[0]
  Text(line.cut('#').1 else line)
}

// Asks for a link to choose a password, and returns the code in it.
pub fn link_code(name: Str) -> Text {
  since = checkpoint()
  anonymous().send(Server.reset.send_link("{name}@example.com"))
  mailed_code(name, since)
}

// ## Forms

pub fn ask_for_code_by_form(tab: BrowserTab, name: Str) {
  tab.click("Create an account")
  tab.type("Email", "{name}@example.com")
  tab.type("Name", name)
  tab.type("Password", "a-password")
  tab.click("Join")
}

pub fn join_by_form(tab: BrowserTab, name: Str) {
  since = checkpoint()
  ask_for_code_by_form(tab, name)
  tab.type("Code", mailed_code(name, since))
  tab.click("Join")
}

pub fn sign_in_by_form(tab: BrowserTab, name: Str, password: Str) {
  tab.type("Email", "{name}@example.com")
  tab.type("Password", password)
  tab.click("Sign in")
}
