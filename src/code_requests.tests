// One address can only have so many codes to join mailed.
import tasks
import test_tabs { open_tab }
import server/scenarios { TestClient, anonymous, checkpoint, wait }
import ./account
import ./main { play, play_with }
import ./reset
import ./users { ask_for_code_by_form, guest, joined, link_code, mailed_code, post_join }

with scenarios, test_tabs

// The server then takes a client's address from its headers.
fn play_behind_proxy(scene: fn()) {
  play_with(main.main, ["STET_BEHIND_PROXY=http", "HOSTS=127.0.0.1"], scene)
}

fn visitor_at(address: Str) -> TestClient { anonymous().with_header("x-forwarded-for", address) }

// Asks for codes for this many email addresses, and returns how many were mailed. Those have to be
// the first, and the rest have to be refused.
fn mailed_of(visitor: TestClient, prefix: Str, asked: Int) -> Int {
  since = checkpoint()
  statuses = List.filled_by(asked, i => post_join(visitor, "{prefix}{i}").status())
  wait(20s)
  mailed = since.outgoing_calls("MAIL").size
  for i, status in statuses {
    expect status == if i < mailed { 200 } else { 429 }
    expect since.outgoing_calls("MAIL {prefix}{i}@example.com").is_empty() == (i >= mailed)
  }

  mailed
}

test "one address gets 60 codes at once, and 60 more each hour" {
  set_time_limit(120s)
  play_behind_proxy(() => {
    (mal, since) = (visitor_at("203.0.113.1"), checkpoint())
    expect mailed_of(mal, "a", 300) == 60
    expect post_join(mal, "a0", code: mailed_code("a0", since)).status() == 200
    expect mal.post_call(Server.account.become_guest("Di")).status() == 200
    expect mailed_of(visitor_at("203.0.113.2"), "b", 1) == 1
    wait(30m - 20s)
    expect mailed_of(mal, "c", 40) == 30
  })
}

test "a whole IPv6 /48 shares one allowance, however many ask at once" {
  set_time_limit(120s)
  play_behind_proxy(() => {
    since = checkpoint()
    statuses = tasks.map_index(70, i => post_join(visitor_at("2001:db8:1:{i}::1"), "a{i}").status())
    wait(20s)
    expect statuses.count(it => it == 200) == 60 and statuses.count(it => it == 429) == 10
    expect since.outgoing_calls("MAIL").size == 60
  })
}

test "an email address that has an account counts the same, and its owner can still get in" {
  set_time_limit(120s)
  play(() => {
    _ = joined("ann")
    expect post_join(anonymous(), "ann").status() == 200 and mailed_of(anonymous(), "a", 59) == 58
    expect post_join(anonymous(), "ann").status() == 429
    anonymous().send(Server.reset.set_password(link_code("ann"), "another-password"))
    anonymous().send(Server.account.sign_in("ann@example.com", "another-password"))
  })
}

test "codes and sign-ups each have their own 60" {
  set_time_limit(120s)
  play(() => {
    is_mail_first = each(true, false)
    if is_mail_first { expect mailed_of(anonymous(), "a", 61) == 60 }
    for _ in 0..60 { _ = guest("Mal") }
    if not is_mail_first { expect mailed_of(anonymous(), "a", 61) == 60 }
  })
}

test "a visitor who is refused a code is told to wait, and can enter one that they have" {
  set_time_limit(120s)
  play(() => {
    (tab, since) = (open_tab("/"), checkpoint())
    ask_for_code_by_form(tab, "ann")
    var code = mailed_code("ann", since)
    expect mailed_of(anonymous(), "a", 60) == 59
    tab.reload()
    ask_for_code_by_form(tab, "ann")
    expect tab.is_visible("There have been too many tries. Please wait a while, and try again.")
    expect not tab.is_visible("We've emailed you a code.")

    if each(false, true) {
      wait(1m)
      later = checkpoint()
      tab.click("Join")
      expect tab.is_visible("We've emailed you a code.")
      code = mailed_code("ann", later)
    }

    wait(1s)
    tab.type("Code", code)
    tab.click("Join")
    expect tab.is_visible("Your towns")
  })
}
