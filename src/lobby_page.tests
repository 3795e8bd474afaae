// Gathering players, through the page.
import test_tabs { css }
import server/scenarios { becomes_true, wait }
import ./friends { gather, refusal, six_names }
import ./main { play }
import ./parades
import ./seats
import ./users { guest, joined }

with scenarios, test_tabs

test "a host opens a town, and a friend joins by its link" {
  play(() => {
    ann = joined("Ann").open_tab("/")
    ann.type("Town name", "Ambridge")
    ann.type(css("[name=grid]"), "City, with 42 houses")
    ann.type(css("[name=pace]"), "Leisurely, with a day per turn")
    ann.click("Open the town")
    expect ann.is_visible("City · hosted by Ann · a day per turn")
    expect ann.count(css(".lot")) == 42
    expect ann.is_visible("You can start once a friend has taken a seat.")
    ann.click("Copy link")
    expect (ann.copied() else "").ends_with(ann.address())

    bo = joined("Bo").open_tab(ann.address())
    bo.click("Take a seat")
    expect bo.is_visible("Waiting for Ann to start the parade.")
    expect becomes_true(2s, () => ann.is_visible("Start the parade"))
    expect ann.texts(css(".seats .player-name")) == ["Ann (you)", "Bo"]
    expect ann.is_visible("2 of 6")
  })
}

test "a full town says so, until a seat comes free" {
  play(() => {
    friends = gather(six_names)
    gus = joined("Gus").open_tab(friends.address())
    expect gus.is_visible("All 6 seats are taken. You can join here if one comes free.")
    friends.tab_of("Bo").click("Leave")
    expect becomes_true(2s, () => gus.is_visible("Take a seat"))
  })
}

test "the host removes a player, and then closes the town" {
  play(() => {
    [ann, bo, _] = gather().open_tabs() else never
    expect not bo.is_visible("Remove Cy") and not bo.is_visible("Close this town")
    ann.click("Remove Cy")
    wait(1s)
    expect bo.texts(css(".seats .player-name")) == ["Ann", "Bo (you)"]

    ann.click("Close this town")
    ann.click("Close it")
    expect ann.address() == "/"
    expect becomes_true(2s, () => bo.has_text(css("body"), "It may have been closed."))
  })
}

test "a newcomer to the twentieth parade is told that it's the last, and can watch it" {
  set_time_limit(120s)
  play(() => {
    friends = gather()
    friends.play_until(20)
    di = joined("Di").open_tab(friends.address())
    expect di.is_visible("Parade 20 is this town's last.")
    di.click("Take a seat")
    expect di.is_visible("You're watching this parade, which is the town's last.")
    friends.steer("eeee")
    expect becomes_true(2s, () => di.has_text(css("main"), "That was this town's last parade."))
    di.click("Scores")
    expect di.count(css(".tile")) == 20
  })
}

test "a newcomer is promised a parade just when the host will be able to start one" {
  set_time_limit(120s)
  play(() => {
    (friends, di) = (gather(), joined("Di"))
    (number, has_ended) = (each(1, 19, 20), each(false, true))
    friends.play_until(number)
    if has_ended { friends.steer("eeee") }
    tab = di.open_tab(friends.address())
    invitation = tab.screen()
    tab.click("Take a seat")
    screens = [invitation, tab.screen()]

    if not has_ended { friends.steer("eeee") }
    has_next = refusal(friends.person("Ann"), Server.parades.start(friends.code, number + 1)) == ""
    for screen in screens {
      expect (screen.contains("dealt") or screen.contains("next parade")) == has_next
      expect screen.contains("town's last") == not has_next
    }
  })
}

test "the host locks the seats, and someone who was removed stays out until they're unlocked" {
  play(() => {
    friends = gather()
    [ann, bo, cy] = friends.open_tabs() else never
    joining = Server.seats.join(friends.code)
    expect not bo.is_visible("Lock the seats") and not bo.is_visible("Seats locked")
    ann.click("Remove Cy")
    ann.click("Lock the seats")
    wait(1s)
    expect cy.is_visible("The host has locked the seats.") and not cy.is_visible("Take a seat")
    for outsider in [friends.person("Cy"), guest("Di")] {
      expect refusal(outsider, joining) == "The host has locked the seats."
    }

    expect bo.is_visible("Seats locked") and not bo.is_visible("Unlock the seats")
    ann.click("Start the parade")
    wait(1s)
    expect bo.texts(css(".order .player-name")) == ["Ann", "Bo (you)"]
    expect bo.is_visible("Seats locked")

    ann.click("Players")
    ann.click("Unlock the seats")
    wait(1s)
    cy.click("Take a seat")
    expect cy.is_visible("You're watching this parade, and will be dealt into the next.")
    expect not bo.is_visible("Seats locked")
  })
}
