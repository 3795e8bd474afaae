// Taking turns, through the page.
import calls
import test_tabs { css }
import server/scenarios { becomes_true, wait }
import ../share/route { directions, route_of }
import ./account
import ./friends { gather, latest, set_off }
import ./main { play }
import ./users { joined }

with scenarios, test_tabs

test "players steer by button, map and key, and everyone sees the route grow" {
  play(() => {
    [ann, bo, cy] = gather().open_tabs() else never
    ann.click("Start the parade")
    wait(1s)
    expect ann.title() == "Your turn · Ambridge" and bo.title() == "Ambridge"
    expect bo.is_visible("Ann's turn") and not bo.is_visible("March east")
    expect bo.count(css(".signpost")) == 0
    bo.press("e")
    ann.click("March north")
    wait(1s)

    expect bo.is_disabled("March north") and bo.is_disabled("March south")
    bo.click(css(".signpost"))
    wait(1s)
    cy.press("s")
    wait(1s)
    for tab in [ann, bo, cy] {
      expect tab.attribute(css(".band"), "points") == "0,200 100,200 100,100 200,100 200,200"
    }

    expect bo.texts(css(".order [aria-current] .player-name")) == ["Ann"]
    for i, direction in ["north", "east", "south"] {
      expect bo.attribute(css(".order li:nth-child({i + 1}) .moves > span"), "aria-label")
        == direction
    }
  })
}

test "a key that's still held when the turn comes round doesn't take it" {
  play(() => {
    friends = set_off()
    ann = friends.tab_of("Ann")
    ann.key_down("e")
    friends.steer("ee")
    expect becomes_true(2s, () => ann.is_visible("Your turn"))
    ann.key_repeat("e")
    expect friends.latest().turn_count == 3
  })
}

test "only a fresh, plain press of a key steers, and it goes that key's way" {
  set_time_limit(120s)
  play(() => {
    (friends, key) = (set_off(), each("n", "e", "s"))
    ann = friends.tab_of("Ann")
    for modifier in ["ctrl", "alt", "meta"] { ann.press("{modifier}+{key}") }
    ann.click("Scores")
    ann.key_down(key)
    ann.click(css("[role=tab]:first-child"))
    ann.key_repeat(key)
    ann.key_up(key)
    expect friends.latest().turn_count == 0
    ann.press(key)
    expect friends.latest().route == route_of(:village, key)
  })
}

test "the keys wait while the rules are open, and steer again once they're closed" {
  play(() => {
    friends = set_off()
    ann = friends.tab_of("Ann")
    ann.click("How to play")
    ann.press("e")
    expect friends.latest().turn_count == 0
    ann.click("Got it")
    ann.press("e")
    expect friends.latest().route == route_of(:village, "e")
  })
}

test "the keys steer from every control on the screen, and from nowhere behind a dialog" {
  set_time_limit(120s)
  play(() => {
    friends = set_off()
    ann = friends.tab_of("Ann")
    (control, key) = each(
      ("Hide", "n"),
      ("Parade", "s"),
      ("Where the Parade Goes", "n"),
      ("How to play", "e"),
      ("Your account", "s"),
    )

    ann.click("How to play")
    ann.press_in("Got it", key)
    ann.click(css("dialog h2"))
    ann.press(key)
    ann.press("escape")
    expect friends.latest().turn_count == 0
    ann.press_in(control, key)
    expect friends.latest().route == route_of(:village, key)
  })
}

test "the keys still steer after the screen has changed in mid-turn" {
  play(() => {
    friends = set_off()
    ann = friends.tab_of("Ann")
    _ = friends.person("Bo").send(Server.account.rename(calls.Edit.of("Bo", "Bob")))
    expect becomes_true(2s, () => ann.is_visible("Bob"))
    ann.press("e")
    expect friends.latest().turn_count == 1
  })
}

test "a key in the top bar doesn't steer a parade that's out of sight" {
  play(() => {
    friends = set_off()
    ann = friends.tab_of("Ann")
    ann.click(each("Scores", "Your account", "Where the Parade Goes"))
    ann.press_in("How to play", "e")
    expect friends.latest().turn_count == 0
  })
}

test "a move decides just the errands that its button said it would" {
  play(() => {
    [ann, bo, cy] = set_off().open_tabs() else never
    for turn, direction in directions(each("nessennesse", "sennessenne")) {
      tab = [ann, bo, cy][turn % 3]
      (promised, before) = (tab.texts(css("#stakes-{direction.name}")), tab.texts(css(".outcome")))
      tab.click("March {direction.name}")
      wait(1s)
      for i, outcome in tab.texts(css(".card:is(.chosen, :not(.result)) .outcome")) {
        is_new = outcome != before[i]
        letter = "ABC"[i..i + 1]
        expect promised.has("wins {letter}") == (is_new and outcome == "Came true")
        expect promised.has("loses {letter}") == (is_new and outcome == "Missed")
      }
    }
  })
}

test "a move is made once, whatever the network does" {
  play(() => {
    friends = set_off()
    ann = friends.tab_of("Ann")
    ann.set_network(each(:lost_request(1), :lost_reply(1), :repeat(5s)))
    ann.click("March east")
    wait(45s)
    expect friends.latest().turns.size == 1 and ann.is_visible("Bo's turn")
  })
}

test "a player whose move is overtaken by their other device is told so" {
  play(() => {
    friends = set_off()
    ann = friends.tab_of("Ann")
    ann.set_network(:late_request(2s))
    ann.click("March south")
    friends.steer("n")
    expect becomes_true(5s, () => ann.has_text(css("body"), "The parade has moved on since then."))
  })
}

test "after a minute, a slow player is warned and can be skipped" {
  play(() => {
    [ann, bo, cy] = set_off().open_tabs() else never
    wait(50s)
    expect not cy.is_visible("Skip their turn")
    wait(15s)
    expect ann.is_visible("Your time is up, so the others may skip you.")
    cy.click("Skip their turn")
    expect becomes_true(2s, () => bo.is_visible("Your turn"))
    expect not cy.is_visible("Skip their turn")
  })
}

test "a player can still move after more turns than the screen is sent" {
  set_time_limit(120s)
  play(() => {
    friends = set_off()
    friends.skip_turns(201)
    ann = friends.tab_of("Ann")
    ann.click("March east")
    expect ann.is_visible("Bo's turn") and ann.count(css(".moves > span")) == 200
    expect ann.attribute(css(".order li:first-child .moves > :last-child"), "aria-label") == "east"
  })
}

test "a player can cover their errands, on the map too" {
  play(() => {
    [ann, _, _] = set_off().open_tabs() else never
    ann.click("Hide")
    expect ann.count(css(".errands li")) == 0 and ann.count(css(".mark")) == 0
    ann.click("Show")
    expect ann.count(css(".errands li")) == 3 and ann.count(css(".mark")) == 6
  })
}

test "a latecomer watches without any errands, and can't skip anyone" {
  play(() => {
    di = joined("Di").open_tab(set_off().address())
    di.click("Take a seat")
    expect di.is_visible("You're watching this parade, and will be dealt into the next.")
    expect di.count(css(".mark")) == 0
    wait(70s)
    expect di.has_text(css(".headline"), "It began") and not di.is_visible("Skip their turn")
  })
}

test "a player who is reading the scores is told of their turn, and can't move blind" {
  play(() => {
    friends = set_off()
    [_, bo, _] = friends.open_tabs() else never
    bo.click("Scores")
    expect not bo.is_visible("Your turn")
    friends.steer("e")
    expect becomes_true(2s, () => bo.is_visible("Your turn"))
    bo.press("e")
    expect latest(friends.person("Bo"), friends.code).turns.size == 1
  })
}

test "a hidden tab's title says when the turn has come" {
  play(() => {
    friends = set_off()
    [_, bo, _] = friends.open_tabs() else never
    bo.hide()
    wait(5m)
    friends.steer("e")
    expect becomes_true(15s, () => bo.title() == "Your turn · Ambridge")
  })
}

test "clicking and typing at random doesn't break the page" {
  set_time_limit(120s)
  play(() => {
    friends = set_off()
    friends.steer(each("", "eeee"))
    friends.tab_of("Ann").run_random_steps(40)
  })
}
