// What a newcomer or a watcher is promised, word for word.
import test_tabs { BrowserTab, css }
import server/scenarios { wait }
import ./friends { gather, set_off }
import ./main { play }
import ./screens { notices }
import ./seats
import ./users { joined }

with scenarios, test_tabs

const under_way = "A festival is under way, and anyone who sits down now watches until it's over."

// All that the invitation says below its heading, and then its button, if it has one.
fn invitation(tab: BrowserTab) -> List<Text> {
  wait(2s)
  tab.texts(css("aside > .card:first-child :is(p, button)"))
}

test "a newcomer to a single parade is promised the next" {
  play(() => {
    di = joined("Di").open_tab(set_off().address())
    expect invitation(di)
      == ["Take a seat, and you'll be dealt into Ann's next parade.", "Take a seat"]
    di.click("Take a seat")
    expect notices(di) == ["You're watching this parade, and will be dealt into the next."]
  })
}

test "during a festival, a locked or full town offers a newcomer no seat and no parade" {
  play(() => {
    var friends = gather()
    friends.start_festival(1)
    friends.person("Ann").send(Server.seats.set_locked(friends.code, true))
    di = joined("Di").open_tab(friends.address())
    expect invitation(di) == [under_way, "The host has locked the seats."]

    friends.person("Ann").send(Server.seats.set_locked(friends.code, false))
    expect invitation(di) == [
      under_way,
      "You can take a seat to watch it. You'll be dealt into the parade after that.",
      "Take a seat",
    ]

    for name in ["Ed", "Flo", "Gus"] { friends.seat(joined(name)) }
    expect invitation(di)
      == [under_way, "All 6 seats are taken. You can join here if one comes free."]
  })
}

test "a festival that takes a town's last two parades leaves a newcomer and a watcher none" {
  set_time_limit(120s)
  play(() => {
    var friends = gather("Ann Bo")
    friends.play_until(18)
    friends.steer("eeee")
    friends.start_festival(1)
    friends.seat(joined("Ed"))
    (di, ed) = (joined("Di").open_tab(friends.address()), friends.tab_of("Ed"))
    the_rest = "It's set to take the rest of this town's parades."
    offer: Text = "You can take a seat to watch it. {the_rest}"
    watching: Text = "You're watching until this festival is over. {the_rest}"
    expect invitation(di) == [under_way, offer, "Take a seat"] and notices(ed) == [watching]

    friends.steer("eeee")
    expect invitation(di) == [under_way, offer, "Take a seat"]
    expect notices(ed) == ["Waiting for Ann to start parade 2 of 2.", watching]

    friends.start_next()
    last = "Parade 20 is this town's last."
    expect invitation(di) == [under_way, last, offer, "Take a seat"]
    expect notices(ed) == ["You're watching this parade, which is the town's last."]

    friends.steer("eeee")
    expect invitation(di)
      == [last, "You can still take a seat, to watch it and read the scores.", "Take a seat"]
    expect notices(ed) == ["That was this town's last parade. Open a new town to play on."]
  })
}
