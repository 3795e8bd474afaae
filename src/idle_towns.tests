// The players here are guests, since an account's session would end before their towns do.
import json
import test_tabs { css }
import server/scenarios { TestClient, day, kill, stored_rows, wait }
import ./friends { Friends, gather_guests, latest, next_turn, open_village, refusal, seen_by }
import ./main { play }
import ./parades
import ./seats
import ./town_list
import ./users { guest }

with scenarios, test_tabs

// What the town's page warns this person of, if anything.
fn warning_to(client: TestClient, code: Str) -> Text {
  tab = client.open_tab("/towns/{code}")
  expect tab.is_visible("Ambridge")
  warnings = tab.texts(css(".alert"))
  tab.close()
  warnings.join(" ")
}

fn warning_of(time: Str) -> Text {
  "This town will be deleted in {time}. Playing keeps it, so start a parade or march a block."
}

test "a town that never has a parade goes after 14 days, even across a restart" {
  play(() => {
    (ann, bo) = (guest("Ann"), guest("Bo"))
    code = open_village(ann)
    wait(day * 8)
    expect warning_to(ann, code) == warning_of("about 6 days") and warning_to(bo, code) == ""
    wait(day * 2)
    bo.send(Server.seats.join(code))
    wait(day * 3)
    expect seen_by(ann, code).players.size == 2

    kill()
    downtime = each(0s, day * 2 - 1s)
    wait(downtime)
    scenarios.start([])
    wait(day * 2 - downtime)
    expect bo.open_tab("/towns/{code}")
      .is_visible("No town has that code. It may have been closed.")
    for player in [ann, bo] { expect player.send(Server.town_list.mine()).is_empty() }
  })
}

test "a town goes 90 days after its latest block, even mid-parade, and a skip doesn't keep it" {
  play(() => {
    friends = gather_guests("Ann Bo")
    Friends { people: [ann, bo, ..], code } = friends else never
    friends.start()
    wait(day * 80)
    friends.steer("e")
    wait(day * 20)
    ann.send(Server.parades.skip_turn(next_turn(ann, code)))
    wait(day * 60)
    expect warning_to(bo, code) == ""
    wait(day * 5)
    expect warning_to(bo, code) == warning_of("about 5 days")
    wait(day * 4)
    expect warning_to(ann, code) == warning_of("about 23 hours")
    expect stored_rows("parades").size == 1 and stored_rows("hands").size == 2
    expect seen_by(ann, code).parades.size == 1

    wait(day * 2)
    expect refusal(ann, Server.seats.join(code)).starts_with("No town has that code.")
    for table in ["towns", "parades", "hands"] { expect stored_rows(table).is_empty() }
  })
}

test "a player who is looking on as a town is deleted is sent nobody else's errands" {
  play(() => {
    friends = gather_guests("Ann Bo")
    Friends { people: [ann, bo, ..], code } = friends else never
    friends.start()
    hands = [
      json.encode(latest(ann, code).marchers[0].hand),
      json.encode(latest(bo, code).marchers[1].hand),
    ]
    wait(day * 90 - 10s)
    tab = bo.open_tab("/towns/{code}")
    expect tab.is_visible("Ann's turn")
    wait(20s)
    expect tab.is_visible("No town has that code. It may have been closed.")
    expect hands.map(hand => tab.received_text().contains(hand)) == [false, true]
  })
}

test "a block that's marched as the time runs out is either refused or keeps the town" {
  play(() => {
    friends = gather_guests("Ann Bo")
    Friends { people: [ann, ..], code } = friends else never
    friends.start()
    (east, began) =
      (Server.parades.march(next_turn(ann, code), :east), latest(ann, code).turn_began)
    wait(
      Duration.from_ms((began + day * 90).ms() - scenarios.checkpoint().at + each(-1, 0, 1, 2_000))
    )
    answer = simulate(only: [], () => refusal(ann, east))
    wait(1m)
    expect answer == "" or answer.starts_with("No town has that code.")
    expect stored_rows("towns").size == if answer == "" { 1 } else { 0 }
  })
}

test "the warning comes to a page that's open, seven days ahead, and goes with a start" {
  play(() => {
    friends = gather_guests()
    wait(day * 7 - 10s)
    [ann, bo, _] = friends.open_tabs() else never
    expect bo.count(css(".alert")) == 0
    wait(20s)
    expect bo.is_visible(warning_of("about 7 days"))
    ann.click("Start the parade")
    wait(3s)
    expect bo.count(css(".alert")) == 0
  })
}

test "players are only told that playing keeps a town while they can still play in it" {
  set_time_limit(120s)
  play(() => {
    friends = gather_guests()
    friends.play_until(20)
    wait(day * 87)
    expect warning_to(friends.person("Bo"), friends.code) == warning_of("about 3 days")
    friends.steer("eeee")
    wait(day * 87)
    expect warning_to(friends.person("Bo"), friends.code)
      == "This town will be deleted in about 3 days. It has had its last parade, so open a new town to play on."
  })
}
