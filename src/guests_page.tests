// A guest's session is their only way in, so nothing may end it without asking them.
import test_tabs { BrowserTab, open_tab }
import server/scenarios { becomes_true, wait }
import ./main { play }
import ./users { joined, link_code, sign_in_by_form }

with scenarios, test_tabs

fn host_as_guest() -> BrowserTab {
  tab = open_tab("/")
  tab.type("Your name", "Di")
  tab.click("Play as a guest")
  tab.type("Town name", "Ambridge")
  tab.click("Open the town")
  wait(1s)
  tab
}

fn is_still_host(tab: BrowserTab) -> Bool {
  tab.reload()
  tab.is_visible("Close this town")
}

fn set_password_by_link(name: Str) -> BrowserTab {
  tab = open_tab("/reset#{link_code(name)}")
  tab.type("Password", "another-password")
  tab.click("Set password")
  tab
}

test "a guest who sets a forgotten password is asked before they're signed out" {
  play(() => {
    (_, game) = (joined("ann"), host_as_guest())
    tab = set_password_by_link("ann")
    tab.click("Sign in with it")
    expect is_still_host(game)
    tab.click("Cancel")
    expect is_still_host(game)

    tab.click("Sign in with it")
    tab.click("Leave for good")
    sign_in_by_form(tab, "ann", "another-password")
    expect tab.is_visible("Your towns")
  })
}

test "someone with an account is signed out without being asked" {
  play(() => {
    (_, _, home) = (joined("ann"), joined("bo"), open_tab("/"))
    sign_in_by_form(home, each("ann", "bo"), "a-password")
    tab = set_password_by_link("ann")
    tab.click("Sign in with it")
    sign_in_by_form(tab, "ann", "another-password")
    expect tab.is_visible("Your towns")
  })
}

test "signing in from a tab that was left open doesn't replace a guest" {
  play(() => {
    (_, older) = (joined("ann"), open_tab("/"))
    game = host_as_guest()
    if older.is_visible("Sign in") { sign_in_by_form(older, "ann", "a-password") }
    expect is_still_host(game)
  })
}

type Waiting = at_welcome | joining | asking_for_link | after_session_ended

test "wherever a tab was left, it takes up the guest that another tab has made" {
  set_time_limit(120s)
  play(() => {
    (_, older, waiting) = (joined("ann"), open_tab("/"), each(Waiting.all))
    match waiting {
      :at_welcome => {}
      :joining => older.click("Create an account")
      :asking_for_link => older.click("Forgot your password?")
      :after_session_ended => {
        sign_in_by_form(older, "ann", "a-password")
        set_password_by_link("ann").close()
        expect becomes_true(1m, () => older.is_visible("Your session has ended."))
      }
    }

    if each(true, false) { older.hide() }
    _ = host_as_guest()
    older.show()
    if waiting is :asking_for_link { older.click("Back") }
    expect becomes_true(2s, () => older.is_visible("Ambridge") and not older.is_visible("Email"))
  })
}
