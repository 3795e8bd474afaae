// Playing a festival, through the page.
import test_tabs { BrowserTab, css }
import server/scenarios { kill, wait }
import ./festivals
import ./friends { Friends, gather, gather_guests, refusal, six_names, withdrawal }
import ./main { play }
import ./parades
import ./rigged { play_rigged }
import ./screens { banner, rows, seated }
import ./seats
import ./users { joined }

with scenarios, test_tabs

test "the host chooses a festival's rounds, and everyone seated sees where it stands" {
  play(() => {
    friends = gather()
    [ann, bo, cy] = friends.open_tabs() else never
    expect not bo.is_visible("Start a festival")
    expect ann.texts(css("[name=rounds] option"))
      == ["1 round, with 3 parades", "2 rounds, with 6 parades", "3 rounds, with 9 parades"]
    ann.type(css("[name=rounds]"), "2 rounds, with 6 parades")
    ann.click("Start a festival")
    expect banner(bo) == "Festival: parade 1 of 6" and not ann.is_visible("Call off the festival")
    friends.steer("eeee")
    expect banner(cy) == "Festival: parade 1 of 6 has ended. Bo goes first next."
    expect bo.is_visible("Waiting for Ann to start parade 2 of 6.")
    expect not bo.is_visible("Call off the festival") and not bo.screen().contains("watching")
    expect not ann.is_visible("Start a festival") and not ann.is_visible("Start the next parade")
    ann.click("Start parade 2 of 6")
    friends.steer("eeee")

    bo.click("Players")
    expect banner(bo) == "Festival: parade 2 of 6 has ended. Cy goes first next."
    bo.click("Leave")
    bo.click("Leave and withdraw")
    bo.click("Take a seat")
    bo.click("Parade")
    expect bo.screen().contains("You're watching until this festival is over.")
    kill()
    scenarios.start([])
    ann.reload()
    expect banner(ann) == "Festival: parade 2 of 5 has ended. Cy goes first next."
    ann.click("Start parade 3 of 5")
    bo.reload()
    expect banner(bo) == "Festival: parade 3 of 5"
    expect bo.texts(css(".order .player-name")) == ["Cy", "Ann"]
  })
}

test "the host is asked before a festival is called off" {
  play(() => {
    friends = gather()
    friends.start_festival(1)
    friends.steer("eeee")
    [ann, bo, _] = friends.open_tabs() else never
    ann.click("Call off the festival")
    ann.click("Play on")
    expect banner(bo).ends_with("Bo goes first next.")
    ann.click("Call off the festival")
    ann.click("Call it off")
    expect banner(bo) == "The festival was called off, and has no champion."
    expect ann.is_visible("Start a festival")
    ann.click("Start the next parade")
    expect banner(bo) == ""
  })
}

test "the host is told how many parades are left, if a festival won't fit" {
  set_time_limit(120s)
  play(() => {
    friends = gather()
    friends.play_until(15)
    friends.steer("eeee")
    ann = friends.tab_of("Ann")
    ann.type(css("[name=rounds]"), "2 rounds, with 6 parades")
    ann.click("Start a festival")
    expect ann.is_visible("That festival needs 6 parades, and this town has only 5 left.")
    ann.type(css("[name=rounds]"), "1 round, with 3 parades")
    ann.click("Start a festival")
    expect banner(ann) == "Festival: parade 1 of 3"
  })
}

test "a newcomer to a festival is promised a parade just when the town will have one left" {
  set_time_limit(120s)
  play(() => {
    (friends, had) = (gather(), each(13, 14))
    friends.play_until(had)
    friends.steer("eeee")
    friends.start_festival(2)
    di = joined("Di").open_tab(friends.address())
    expect di.is_visible(
      "A festival is under way, and anyone who sits down now watches until it's over."
    )
    expect banner(di) == "" and di.count(css("table")) == 0
    var screens: List<Text> = [di.screen()]
    di.click("Take a seat")
    for number in 1..=6 {
      if number > 1 { friends.start_next() }
      expect banner(di) == "Festival: parade {number} of 6"
      screens.push(di.screen())
      friends.steer("eeee")
      wait(2s)
      if number < 6 { screens.push(di.screen()) }
    }

    has_next = refusal(friends.person("Ann"), Server.parades.start(friends.code, had + 7)) == ""
    expect has_next == (had == 13)
    for screen in screens {
      expect screen.contains("watch") and not screen.contains("next parade")
      expect screen.contains("dealt") == has_next
    }
  })
}

test "each parade's end shows the table, and the scores keep it with the title" {
  play_rigged("300 213 102 223 111", () => {
    friends = gather()
    friends.play_until(1)
    friends.steer("eeee")
    friends.start_festival(1)
    bo = friends.tab_of("Bo")
    friends.steer("eeee")
    expect rows(bo) == ["1 Ann 3 1 3", "2 Bo 2 0 2", "3 Cy 1 0 1"]
    friends.start_next()
    expect rows(bo).is_empty()
    friends.steer("eeee")
    expect rows(bo) == ["1 Bo 4 1 2 2", "2 Ann 3 1 3 0", "3 Cy 2 0 1 1"]
    friends.start_next()
    friends.steer("eeee")
    final: List<Text> = ["1 Bo 6 1 2 2 2", "2 Cy 5 1 1 1 3", "3 Ann 5 1 3 0 2"]
    expect rows(bo) == final
    expect bo.texts(css(".festival-table th")) == ["Player", "Points", "Wins", "#1", "#2", "#3"]
    expect bo.texts(css(".celebration hgroup > *"))
      == ["Bo is the festival's champion!", "Won outright, with 6 points."]

    friends.start_festival(1)
    friends.steer("eeee")
    expect rows(bo) == ["1 Bo 1 1 1", "1 Cy 1 1 1", "1 Ann 1 1 1"]
    friends.person("Ann").send(Server.festivals.call_off(friends.code, 5))
    bo.click("Scores")
    expect rows(bo, ".standings") == ["Ann 5 3 9 0", "Bo 5 2 7 1", "Cy 5 2 6 0"]
    expect rows(bo, ".listed-festival:first-of-type") == final
    expect bo.texts(css(".listed-festival hgroup > *")) == [
      "Festival 1 Parades 2 to 4",
      "Bo is the festival's champion! Won outright, with 6 points.",
      "Festival 2 Parade 5",
      "Called off, with no champion.",
    ]

    bo.visit("{friends.address()}/parades/3")
    expect rows(bo) == final and bo.is_visible("This was a festival's parade #2")
    bo.visit("{friends.address()}/parades/1")
    expect rows(bo).is_empty()
  })
}

test "the scores list a festival that's under way, and its unfinished parade can't be looked back at" {
  play_rigged("321 333", () => {
    friends = gather()
    friends.start_festival(1)
    friends.steer("eeee")
    friends.start_next()
    bo = friends.tab_of("Bo")
    bo.click("Scores")
    expect bo.texts(css(".listed-festival hgroup > *"))
      == ["Festival 1 Parades 1 to 2", "Under way."]
    expect bo.texts(css(".festival-table th")) == ["Player", "Points", "Wins", "#1"]
    expect rows(bo) == ["1 Ann 3 1 3", "2 Bo 2 0 2", "3 Cy 1 0 1"]
    for number in [2, 3] {
      bo.visit("{friends.address()}/parades/{number}")
      expect bo.is_visible("Only this town's players can look back at a parade, once it has ended.")
      expect bo.count(css(".errands li")) == 0
    }
  })
}

test "the scores list a festival in which nobody scored as finished, with no champion" {
  play_rigged("00 00", () => {
    friends = gather("Ann Bo")
    friends.play_festival(1)
    bo = friends.tab_of("Bo")
    bo.click("Scores")
    expect bo.texts(css(".listed-festival hgroup > p")) == ["Finished, with no champion."]
    expect rows(bo) == ["1 Ann 0 0 0 0", "1 Bo 0 0 0 0"]
    expect rows(bo, ".standings") == ["Ann 2 0 0 0", "Bo 2 0 0 0"]
    expect bo.texts(css(".tile p")) == ["Nobody's errands came true", "Nobody's errands came true"]
  })
}

// Ann, Bo, Cy, Di, Ed and Flo have just ended their town's first parade.
fn six_after_a_parade(is_festival: Bool) -> Friends {
  friends = gather_guests(six_names)
  if is_festival { friends.start_festival(1) } else { friends.start() }
  friends.steer("eeee")
  friends
}

fn tab_after_a_parade(is_festival: Bool, width: Int) -> BrowserTab {
  friends = six_after_a_parade(is_festival)
  tab = friends.tab_of("Bo")
  tab.resize(width, 800)
  tab
}

test "only a festival's banner moves the map down, and its table comes after" {
  set_time_limit(120s)
  play(() => {
    width = each(1280, 390)
    usual = tab_after_a_parade(false, width).bounding_box(css(".town-map"))
    tab = tab_after_a_parade(true, width)
    [strip, headline, map] =
      [".festival-banner", ".headline", ".town-map"].map(it => tab.bounding_box(css(it))) else never

    // The banner takes its own height, and the gap below it.
    expect headline.y - strip.y <= strip.height + 24.0
    expect map.y <= usual.y + (headline.y - strip.y)
    expect tab.bounding_box(css(".festival-table")).y >= map.y + map.height
    expect rows(tab).size == 6 and not tab.overflows_horizontally(css("main"))
  })
}

test "the finish names the champions, and the tie-break that decided it" {
  (rounds, deals, champions, reason) = each(
    (
      2,
      "21 12 02 11",
      "Ann is the festival's champion!",
      "A tie on 5 points was broken by parades won.",
    ),
    (
      1,
      "21 21",
      "Bo is the festival's champion!",
      "A tie on 3 points and on parades won was broken by points in the latest parade.",
    ),
    (
      2,
      "11 30 30 22",
      "Ann is the festival's champion!",
      "A tie on 6 points and on parades won was broken by points in parade 3 of 4.",
    ),
    (
      1,
      "22 11",
      "Ann and Bo are the festival's champions!",
      "Level on 3 points, and in every parade.",
    ),
    (
      1,
      "00 00",
      "The festival has finished, with no champion",
      "Nobody who stayed to the end scored a point.",
    ),
  )

  play_rigged(deals, () => {
    friends = gather("Ann Bo")
    friends.play_festival(rounds)
    bo = friends.tab_of("Bo")
    expect bo.texts(css(".celebration hgroup > *")) == [champions, reason]
  })
}

test "someone who withdrew is marked so at the foot, with the points of their parades" {
  play_rigged("123 131 20", () => {
    friends = gather()
    ann = friends.tab_of("Ann")
    friends.start_festival(1)
    friends.steer("eeee")
    friends.start_next()
    friends.steer("eeee")
    ann.click("Players")
    if each(true, false) {
      ann.click("Remove Cy")
      ann.click("Remove them")
      expect ann.is_visible("Bo is the festival's champion!")
      ann.click("Parade")
      expect rows(ann) == ["1 Bo 3 0 2 1", "2 Ann 2 0 1 1", "Cy Withdrew 6 2 3 3"]
    } else {
      ann.click("Remove Bo")
      ann.click("Remove them")
      friends.start_next()
      friends.steer("eeee")
      ann.click("Parade")
      expect rows(ann) == ["1 Cy 8 3 3 3 2", "2 Ann 2 0 1 1 0", "Bo Withdrew 3 0 2 1 –"]
    }
  })
}

test "leaving or removing asks first while it would withdraw someone from a festival" {
  play(() => {
    friends = six_after_a_parade(true)
    (ann, bo) = (friends.tab_of("Ann"), friends.tab_of("Bo"))
    cost = "withdraw from the festival for good, and couldn't be champion."
    before = friends.shown()
    for tab in [ann, bo] { tab.click("Players") }
    bo.click("Leave")
    expect bo.is_visible("You'd {cost}")
    bo.click("Stay")
    ann.click("Remove Cy")
    expect ann.is_visible("Remove Cy?") and ann.is_visible("They'd {cost}")
    ann.press("escape")
    wait(2s)
    expect friends.shown() == before

    ann.click("Remove Cy")
    ann.click("Remove them")
    expect seated(bo) == "Ann, Bo (you), Di, Ed, Flo"
    ann.click("Parade")
    expect rows(ann)[5].starts_with("Cy Withdrew")

    friends.person("Ann").send(Server.festivals.call_off(friends.code, 1))
    wait(2s)
    bo.click("Leave")
    expect seated(bo) == "Ann, Di, Ed, Flo"
  })
}

test "nobody is asked about a watcher, someone who has withdrawn or a festival that has finished" {
  play(() => {
    friends = gather()
    friends.start_festival(1)
    friends.steer("eeee")
    friends.person("Cy").send(Server.seats.leave(friends.code, agreed: withdrawal))
    for player in [friends.person("Cy"), joined("Di")] {
      player.send(Server.seats.join(friends.code))
    }

    ann = friends.person("Ann").open_tab("{friends.address()}?section=players")
    for name in ["Cy", "Di"] { ann.click("Remove {name}") }
    expect seated(ann) == "Ann (you), Bo"

    friends.start_next()
    friends.steer("eeee")
    expect banner(ann).contains("champion")
    ann.click("Remove Bo")
    expect seated(ann) == "Ann (you)"
  })
}

test "one of a festival's last two is told that leaving calls it off, even if they're sitting out" {
  play(() => {
    friends = gather("Ann Bo")
    friends.start_festival(1)
    friends.steer("eeee")
    friends.sit_out("Bo")
    bo = friends.person("Bo").open_tab("{friends.address()}?section=players")
    bo.click("Leave")
    expect bo.screen().contains("With only one player left, it would be called off.")
    bo.click("Leave and withdraw")
    expect friends.shown().festivals[0].stage is :called_off
  })
}

test "the question goes if the next parade starts before it's answered" {
  play(() => {
    friends = gather()
    friends.start_festival(1)
    friends.steer("eeee")
    bo = friends.person("Bo").open_tab("{friends.address()}?section=players")
    bo.click("Leave")
    friends.sit_out("Cy")
    wait(2s)
    expect bo.is_visible("Leave and withdraw")
    friends.start_next()
    expect seated(bo) == "Ann, Bo (you), Cy" and not bo.is_visible("Leave and withdraw")
  })
}

test "How to play explains festivals" {
  play(() => {
    tab = joined("Ann").open_tab("/")
    tab.click("How to play")
    expect tab.texts(css(".festival-rules b"))
      == ["Play a match.", "Top the table.", "Stay to the end."]
  })
}

test "an errand that has come true adds nothing to the table until its parade ends" {
  play_rigged("33", () => {
    friends = gather("Ann Bo")
    friends.start_festival(1)
    friends.steer("eee")
    ann = friends.tab_of("Ann")
    expect ann.texts(css(".outcome")).has("Came true") and rows(ann).is_empty()
    friends.steer("e")
    friends.start_next()
    friends.steer("eee")
    ann.click("Scores")
    expect rows(ann) == ["1 Ann 3 1 3", "1 Bo 3 1 3"]
  })
}

test "a watcher sees the table, and isn't in it" {
  play_rigged("12", () => {
    var friends = gather("Ann Bo")
    friends.start_festival(1)
    friends.seat(joined("Cy"))
    friends.steer("eeee")
    cy = friends.tab_of("Cy")
    expect rows(cy) == ["1 Bo 2 1 2", "2 Ann 1 0 1"]
    expect cy.is_visible(
      "You're watching until this festival is over. You'll be dealt into the parade after that."
    )
  })
}

test "clicking and typing at random doesn't break a festival's page" {
  set_time_limit(120s)
  play(() => {
    friends = gather()
    friends.start_festival(1)
    friends.steer("eeee")
    friends.tab_of("Ann").run_random_steps(40)
  })
}
