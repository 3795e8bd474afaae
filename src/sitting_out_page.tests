// Sitting out, through the page.
import test_tabs { BrowserTab, css }
import server/scenarios { kill, wait }
import ./friends { gather, set_off, six_names }
import ./main { play }
import ./screens { banner, notices, rows }
import ./seats
import ./users { joined }

with scenarios, test_tabs

const watching = "You're sitting out, so you watch the parades and get no errands."

fn marked(tab: BrowserTab) -> List<Text> {
  wait(2s)
  names = tab.texts(css(".seats .player-name"))
  List
    .filled_by(names.size, i => i)
    .filter(i => tab.has_text(css(".seats li:nth-child({i + 1})"), "Sitting out"))
    .map(i => names[i])
}

test "someone who sits out reads why they're watching, and is promised no parade" {
  play(() => {
    friends = gather()
    [ann, bo, _] = friends.open_tabs() else never
    bo.click("Sit out")
    expect notices(bo) == [watching] and not bo.is_visible("Sit out")
    expect marked(ann) == ["Bo"] and marked(bo) == ["Bo (you)"]
    expect notices(ann).is_empty() and ann.is_visible("Sit out")
    ann.click("Start the parade")
    expect notices(bo) == [watching] and bo.texts(css(".order .player-name")) == ["Ann", "Cy"]
    wait(2m)
    expect not bo.is_visible("Your secret errands") and not bo.is_visible("Skip their turn")
    friends.steer("eeee")
    expect notices(bo) == [watching] and bo.count(css(".result")) == 2
    bo.click("Deal me in")
    expect notices(bo) == ["Waiting for Ann to start the next parade."]
    ann.click("Start the next parade")
    expect notices(bo).is_empty() and bo.is_visible("Your secret errands")
  })
}

test "a marcher who sits out plays on, and one who comes back partway still watches" {
  play(() => {
    friends = set_off()
    bo = friends.tab_of("Bo")
    bo.click("Sit out")
    expect notices(bo)
      == ["You're sitting out once this parade ends. Until then, you still take your turns."]
    expect bo.is_visible("Your secret errands")
    bo.click("Players")
    expect bo.texts(css(".seats li:nth-child(2) .badge")) == ["Sitting out", "Marching"]
    expect bo.is_visible("Deal me in") and not bo.is_visible("Leave")
    bo.click("Parade")
    friends.steer("e")
    wait(2s)
    bo.click("March east")
    friends.steer("ee")
    friends.start()
    expect notices(bo) == [watching]
    bo.click("Deal me in")
    expect notices(bo) == ["You're watching this parade, and will be dealt into the next."]
  })
}

test "a host who sits out behind locked seats is marked for players, and not for an outsider" {
  play(() => {
    friends = gather()
    [ann, bo, _] = friends.open_tabs() else never
    di = joined("Di").open_tab(friends.address())
    ann.click("Lock the seats")
    ann.click("Sit out")
    kill()
    scenarios.start([])
    for tab in [ann, bo, di] { tab.reload() }
    expect marked(bo) == ["Ann"] and marked(di).is_empty()
    expect di.count(css(".seats li")) == 3 and not di.is_visible("Sit out")
    ann.click("Start the parade")
    expect notices(ann) == [watching] and ann.texts(css(".order .player-name")) == ["Bo", "Cy"]
    ann.click("Players")
    ann.click("Unlock the seats")
    ann.click("Deal me in")
    expect marked(ann).is_empty() and not ann.is_visible("Seats locked")
  })
}

test "the host is told that two players who aren't sitting out are needed" {
  play(() => {
    friends = gather("Ann Bo")
    ann = friends.tab_of("Ann")
    friends.sit_out("Bo")
    expect notices(ann) == ["Two players who aren't sitting out are needed."]
    expect not ann.is_visible("Start the parade") and not ann.is_visible("Start a festival")
    friends.deal_in("Bo")
    expect notices(ann).is_empty() and ann.is_visible("Start the parade")

    // One friend wouldn't be enough for a host who is sitting out.
    friends.person("Bo").send(Server.seats.leave(friends.code))
    ann.click("Sit out")
    expect notices(ann) == ["Two players who aren't sitting out are needed.", watching]
  })
}

test "a town is full even if two of its six are sitting out" {
  play(() => {
    friends = gather(six_names)
    for name in ["Bo", "Cy"] { friends.sit_out(name) }
    gus = joined("Gus").open_tab(friends.address())
    expect gus.is_visible("All 6 seats are taken. You can join here if one comes free.")
  })
}

test "a festival's length and its table leave out whoever is sitting out" {
  set_time_limit(120s)
  play(() => {
    friends = gather()
    friends.play_until(16)
    friends.steer("eeee")
    friends.sit_out("Cy")
    [ann, _, cy] = friends.open_tabs() else never
    ann.type(css("[name=rounds]"), "2 rounds, with 4 parades")
    ann.click("Start a festival")
    expect banner(cy) == "Festival: parade 1 of 4" and friends.orders()[16] == "Bo Ann"
    expect notices(cy) == [
      "You're watching until this festival is over. It's set to take the rest of this town's parades.",
      watching,
    ]

    friends.steer("eeee")
    expect rows(cy).size == 2 and cy.texts(css(".entrant-name")).sorted() == ["Ann", "Bo"]
    expect not cy.is_visible("Withdrew")
  })
}

test "during a festival, those who sit out are told whether they're still in it" {
  play(() => {
    friends = gather()
    friends.sit_out("Cy")
    friends.start_festival(1)
    [_, bo, cy] = friends.open_tabs() else never
    bo.click("Sit out")
    still_in =
      "You're sitting out once this festival is over. Until then, you're still in all its parades."
    left_out = "You're watching until this festival is over."
    expect notices(bo) == [still_in] and notices(cy) == [left_out, watching]

    friends.steer("eeee")
    between = "Waiting for Ann to start parade 2 of 2."
    expect notices(bo) == [between, still_in] and notices(cy) == [between, left_out, watching]
    friends.start_next()
    cy.click("Deal me in")
    expect notices(cy) == ["{left_out} You'll be dealt into the parade after that."]
    expect bo.is_visible("Your secret errands")
    friends.steer("eeee")
    expect notices(bo) == [watching]
  })
}
