// Scenes get their users from `joined`, `guest` and `join_by_form`.
import test_tabs { BrowserTab, open_tab }
import server/scenarios {
  Checkpoint, Reply, TestClient, anonymous, as_user, becomes_true, checkpoint, last_as_reply,
}
import ./friends { gather, refusal, seen_by }
import ./main { play }
import ./seats

// `Server.FILE.NAME(…)` makes the call that the page would. A client's `send` sends it and returns
// the result, or fails as it would on the page. `post_call` returns the whole reply.
pub fn joined(name: Str) -> TestClient {
  since = checkpoint()
  _ = post_join(name, none)
  as_user(name).with_login(post_join(name, mailed_code(name, since)))
}

pub fn guest(name: Str) -> TestClient {
  as_user(name).with_login(anonymous().post_call(Server.account.become_guest(name)))
}

fn post_join(name: Str, code: Text?) -> Reply {
  anonymous().post_call(Server.account.join(name, "{name}@example.com", "a-password", code))
}

// Returns the code in the newest mail to them, which starts with that or with a link that ends in
// it.
pub fn mailed_code(name: Str, since: Checkpoint) -> Text {
  to_them: Text = "MAIL {name.lower_ascii()}@example.com"
  expect becomes_true(20s, () => not since.outgoing_calls(to_them).is_empty())
  line = copy last_as_reply(since.outgoing_calls(to_them)).body.lines()[0]
  Text(line.cut('#').1 else line)
}

pub fn join_by_form(tab: BrowserTab, name: Str) {
  tab.click("Create an account")
  tab.type("Email", "{name}@example.com")
  tab.type("Name", name)
  tab.type("Password", "a-password")
  since = checkpoint()
  tab.click("Join")
  tab.type("Code", mailed_code(name, since))
  tab.click("Join")
}

pub fn sign_in_by_form(tab: BrowserTab, name: Str, password: Str) {
  tab.type("Email", "{name}@example.com")
  tab.type("Password", password)
  tab.click("Sign in")
}

test "signing in takes the right password, which its owner can change" with scenarios, test_tabs {
  play(() => {
    (_, tab) = (joined("ann"), open_tab("/"))
    sign_in_by_form(tab, "ann", "a-wrong-one")
    expect tab.is_visible("Those details don't match an account.")
    sign_in_by_form(tab, "ann", "a-password")
    tab.visit("/account")
    tab.type("Current password", "a-password")
    tab.type("New password", "another-password")
    tab.click("Change password")
    expect tab.is_visible("Your password has been changed.")
  })
}

test "nobody joins without the code that was mailed to their address" with scenarios {
  play(() => {
    since = checkpoint()
    _ = post_join("ann", none)
    expect post_join("bo", mailed_code("ann", since)).contains("That code is wrong")
    expect anonymous().send(Server.account.sign_in("bo@example.com", "a-password")) fails _
  })
}

test "a visitor follows an invitation, and plays as a guest" with scenarios, test_tabs {
  play(() => {
    friends = gather()
    tab = open_tab(friends.address())
    tab.type("Your name", "Di")
    tab.click("Play as a guest")
    tab.click("Take a seat")
    tab.click("Your account")
    tab.type("Your name", "Diana")
    tab.click("Save name")
    expect seen_by(friends.ann, friends.code).players[3].name == "Diana"

    expect not tab.is_visible("Change password")
    tab.click("Sign out")
    tab.click("Leave for good")
    expect tab.is_visible("Play as a guest")
  })
}

test "a guest has no password to change" with scenarios {
  play(() => {
    expect refusal(guest("Di"), Server.account.change_password("a-password", "another-password"))
      == "That isn't your current password."
  })
}

test "a new account starts with no towns, and signs out of every tab" with scenarios, test_tabs {
  play(() => {
    tab = open_tab("/")
    join_by_form(tab, "ann")
    expect tab.is_visible("You aren't in a town yet. Open one, or ask a friend for their link.")
    open_tab("/account").click("Sign out")
    expect tab.is_visible("Sign in")
  })
}

test "players whose saved names match can keep them, or change them" {
  var db = state.with_namesakes()
  (cy, name) = (backend.fake_user("cy"), each("bo ", "BO", "Cy"))
  expect rename(cy, edit db, Edit.of("bo ", name)) == name
  seats.join(cy, edit db, "A")
}

test "someone whose saved name would now be refused can still sit down, keep it or change it" {
  var db = state.with_namesakes()
  (ed, name) = (backend.fake_user("ed"), each("\u{3164}", "Ed"))
  db.names.put("ed", "\u{3164}")
  seats.join(ed, edit db, "A")
  expect rename(ed, edit db, Edit.of("\u{3164}", name)) == name
}
