// Playing a festival, through the page.
import test_tabs { BrowserTab, css }
import server/scenarios { kill, wait }
import ./account { joined }
import ./friends { gather, refusal }
import ./main { play }
import ./parades

with scenarios, test_tabs

fn banner(tab: BrowserTab) -> Text {
  wait(2s)
  tab.texts(css(".festival-banner")).join(" ")
}

test "the host chooses a festival's rounds, and everyone seated sees where it stands" {
  play(() => {
    friends = gather()
    (ann, bo, cy) = friends.open_tabs()
    expect not bo.is_visible("Start a festival")
    expect ann.texts(css("[name=rounds] option"))
      == ["1 round, with 3 parades", "2 rounds, with 6 parades", "3 rounds, with 9 parades"]
    ann.type(css("[name=rounds]"), "2 rounds, with 6 parades")
    ann.click("Start a festival")
    expect banner(bo) == "Festival: parade 1 of 6" and not ann.is_visible("Call off the festival")
    friends.steer("eeee")
    expect banner(cy) == "Festival: parade 1 of 6 has ended. Bo goes first next."
    expect bo.is_visible("Waiting for Ann to start parade 2 of 6.")
    expect not bo.is_visible("Call off the festival") and not bo.screen().contains("watching")
    expect not ann.is_visible("Start a festival") and not ann.is_visible("Start the next parade")
    ann.click("Start parade 2 of 6")
    friends.steer("eeee")

    bo.click("Players")
    expect banner(bo) == "Festival: parade 2 of 6 has ended. Cy goes first next."
    bo.click("Leave")
    bo.click("Take a seat")
    bo.click("Parade")
    expect bo.screen().contains("You're watching until this festival is over.")
    kill()
    scenarios.start([])
    ann.reload()
    expect banner(ann) == "Festival: parade 2 of 5 has ended. Cy goes first next."
    ann.click("Start parade 3 of 5")
    bo.reload()
    expect banner(bo) == "Festival: parade 3 of 5"
    expect bo.texts(css(".order .player-name")) == ["Cy", "Ann"]
  })
}

test "the host is asked before a festival is called off" {
  play(() => {
    friends = gather()
    friends.start_festival(1)
    friends.steer("eeee")
    (ann, bo, _) = friends.open_tabs()
    ann.click("Call off the festival")
    ann.click("Play on")
    expect banner(bo).ends_with("Bo goes first next.")
    ann.click("Call off the festival")
    ann.click("Call it off")
    expect banner(bo) == "The festival was called off, and has no champion."
    expect ann.is_visible("Start a festival")
    ann.click("Start the next parade")
    expect banner(bo) == ""
  })
}

test "the host is told how many parades are left, if a festival won't fit" {
  set_time_limit(120s)
  play(() => {
    friends = gather()
    friends.play_until(15)
    friends.steer("eeee")
    ann = friends.ann.open_tab(friends.address())
    ann.type(css("[name=rounds]"), "2 rounds, with 6 parades")
    ann.click("Start a festival")
    expect ann.is_visible("That festival needs 6 parades, and this town has only 5 left.")
    ann.type(css("[name=rounds]"), "1 round, with 3 parades")
    ann.click("Start a festival")
    expect banner(ann) == "Festival: parade 1 of 3"
  })
}

test "a newcomer to a festival is promised a parade just when the town will have one left" {
  set_time_limit(120s)
  play(() => {
    (friends, had) = (gather(), each(13, 14))
    friends.play_until(had)
    friends.steer("eeee")
    friends.start_festival(2)
    di = joined("Di").open_tab(friends.address())
    expect di.is_visible(
      "A festival is under way, and anyone who sits down now watches until it's over."
    )
    expect banner(di) == "" and di.count(css("table")) == 0
    var screens: List<Text> = [di.screen()]
    di.click("Take a seat")
    for number in 1..=6 {
      if number > 1 { friends.start_next() }
      expect banner(di) == "Festival: parade {number} of 6"
      screens.push(di.screen())
      friends.steer("eeee")
      wait(2s)
      if number < 6 { screens.push(di.screen()) }
    }

    has_next = refusal(friends.ann, Server.parades.start(friends.code, had + 7)) == ""
    expect has_next == (had == 13)
    for screen in screens {
      expect screen.contains("watch") and not screen.contains("next parade")
      expect screen.contains("dealt") == has_next
    }
  })
}
