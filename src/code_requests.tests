// One address can only have so many codes to join mailed.
import server/scenarios { TestClient, anonymous, checkpoint, wait }
import ./account { mailed_code }
import ./main { play_with }

with scenarios

// The server then takes a client's address from its headers.
fn play_behind_proxy(scene: fn()) {
  play_with(main.main, ["STET_BEHIND_PROXY=http", "HOSTS=127.0.0.1"], scene)
}

fn visitor_at(address: Str) -> TestClient { anonymous().with_header("x-forwarded-for", address) }

// Without a code, this asks for one. Returns the reply's status.
fn joining(visitor: TestClient, name: Str, code: Text? = none) -> Int {
  visitor.post_call(Server.account.join(name, "{name}@example.com", "a-password", code)).status()
}

// Asks for codes for this many email addresses, and returns how many were mailed. Those have to be
// the first, and the rest have to be refused.
fn mailed_of(visitor: TestClient, prefix: Str, asked: Int) -> Int {
  since = checkpoint()
  statuses = List.filled_by(asked, i => joining(visitor, "{prefix}{i}"))
  wait(20s)
  mailed = since.outgoing_calls("MAIL").size
  for i, status in statuses {
    expect status == if i < mailed { 200 } else { 429 }
    expect since.outgoing_calls("MAIL {prefix}{i}@example.com").is_empty() == (i >= mailed)
  }

  mailed
}

test "one address gets 60 codes at once, and 60 more each hour" {
  set_time_limit(120s)
  play_behind_proxy(() => {
    (mal, since) = (visitor_at("203.0.113.1"), checkpoint())
    expect mailed_of(mal, "a", 300) == 60
    expect joining(mal, "a0", code: mailed_code("a0", since)) == 200
    expect mal.post_call(Server.account.become_guest("Di")).status() == 200
    expect mailed_of(visitor_at("203.0.113.2"), "b", 1) == 1
    wait(30m - 20s)
    expect mailed_of(mal, "c", 40) == 30
  })
}
