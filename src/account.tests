import test_tabs { open_tab }
import server/scenarios { anonymous, checkpoint }
import ./friends { gather, refusal }
import ./main { play }
import ./seats
import ./users { guest, join_by_form, joined, mailed_code, post_join, sign_in_by_form }

test "signing in takes the right password, which its owner can change" with scenarios, test_tabs {
  play(() => {
    (_, tab) = (joined("ann"), open_tab("/"))
    sign_in_by_form(tab, "ann", "a-wrong-one")
    expect tab.is_visible("Those details don't match an account.")
    sign_in_by_form(tab, "ann", "a-password")
    tab.visit("/account")
    tab.type("Current password", "a-password")
    tab.type("New password", "another-password")
    tab.click("Change password")
    expect tab.is_visible("Your password has been changed.")
  })
}

test "nobody joins without the code that was mailed to their address" with scenarios {
  play(() => {
    since = checkpoint()
    _ = post_join(anonymous(), "ann")
    expect post_join(anonymous(), "bo", code: mailed_code("ann", since))
      .contains("That code is wrong")
    expect anonymous().send(Server.account.sign_in("bo@example.com", "a-password")) fails _
  })
}

test "a visitor follows an invitation, and plays as a guest" with scenarios, test_tabs {
  play(() => {
    friends = gather()
    tab = open_tab(friends.address())
    tab.type("Your name", "Di")
    tab.click("Play as a guest")
    tab.click("Take a seat")
    tab.click("Your account")
    tab.type("Your name", "Diana")
    tab.click("Save name")
    expect friends.shown().players[3].name == "Diana"

    expect not tab.is_visible("Change password")
    tab.click("Sign out")
    tab.click("Leave for good")
    expect tab.is_visible("Play as a guest")
  })
}

test "a guest has no password to change" with scenarios {
  play(() => {
    expect refusal(guest("Di"), Server.account.change_password("a-password", "another-password"))
      == "That isn't your current password."
  })
}

test "a new account starts with no towns, and signs out of every tab" with scenarios, test_tabs {
  play(() => {
    tab = open_tab("/")
    join_by_form(tab, "ann")
    expect tab.is_visible("You aren't in a town yet. Open one, or ask a friend for their link.")
    open_tab("/account").click("Sign out")
    expect tab.is_visible("Sign in")
  })
}

test "players whose saved names match can keep them, or change them" {
  var db = state.with_namesakes()
  (cy, name) = (backend.fake_user("cy"), each("bo ", "BO", "Cy"))
  expect rename(cy, edit db, Edit.of("bo ", name)) == name
  seats.join(cy, edit db, "A")
}

test "someone whose saved name would now be refused can still sit down, keep it or change it" {
  var db = state.with_namesakes()
  (ed, name) = (backend.fake_user("ed"), each("\u{3164}", "Ed"))
  db.names.put("ed", "\u{3164}")
  seats.join(ed, edit db, "A")
  expect rename(ed, edit db, Edit.of("\u{3164}", name)) == name
}
