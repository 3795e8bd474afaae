// Giving up a seat never costs more than was agreed to, however old the page or late the request.
import test_server
import test_tabs { BrowserTab, css }
import server/scenarios { wait }
import ./festival_view { FestivalView }
import ./festivals { Withdrawal }
import ./friends { Friends, gather_guests, withdrawal }
import ./main { play }
import ./screens { banner, rows, seated }
import ./seats

with scenarios, test_tabs

// Starts a festival of one round, and ends its first parade.
fn begin_festival(friends: Friends) {
  friends.start_festival(1)
  friends.steer("eeee")
}

// What Ann reads of the festival, on a page that's up to date.
fn news(friends: Friends) -> Text { banner(friends.tab_of("Ann")) }

fn withdrawn(friends: Friends) -> List<Text> {
  table = rows(friends.tab_of("Ann"))
  names = friends.people.map(person => person.name)
  names.filter(name => table.any(row => row.starts_with("{name} Withdrew")))
}

// The buttons by which a player leaves, or the host removes them.
data Buttons { tab: BrowserTab, give_up: Text, accept: Text, decline: Text }

fn buttons_for(friends: Friends, name: Text, is_removed: Bool) -> Buttons {
  (presser, give_up, accept, decline) = if is_removed {
    ("Ann", "Remove {name}", "Remove them", "Keep them")
  } else {
    (name, "Leave", "Leave and withdraw", "Stay")
  }

  address = "{friends.address()}?section=players"
  tab = friends.person(presser).open_tab(address, browser: "{presser}'s phone")
  Buttons { tab, give_up, accept, decline }
}

test "a page that missed a festival's start doesn't withdraw anyone unasked" {
  play(() => {
    friends = gather_guests("Ann Bo Cy Di Ed")
    Buttons { tab, give_up, accept, .. } = buttons_for(friends, "Ed", is_removed: each(false, true))
    tab.set_network(:offline)
    begin_festival(friends)
    tab.click(give_up)
    wait(2s)
    tab.set_network(:ok)
    wait(10s)
    expect friends.seated() == "Ann Bo Cy Di Ed" and withdrawn(friends).is_empty()
    expect news(friends).contains("parade 1 of 5 has ended")
    expect tab.screen().contains("would now mean withdrawing from the festival")

    tab.click(give_up)
    tab.click(accept)
    expect friends.seated() == "Ann Bo Cy Di" and withdrawn(friends) == ["Ed"]
    expect news(friends).contains("parade 1 of 4 has ended")
  })
}

test "agreeing to withdraw doesn't call a festival off, if someone else has left meanwhile" {
  play(() => {
    friends = gather_guests()
    begin_festival(friends)
    Buttons { tab, give_up, accept, decline } = buttons_for(friends, "Bo", each(false, true))
    cy = buttons_for(friends, "Cy", is_removed: false)
    tab.click(give_up)
    cy.tab.click(cy.give_up)
    cy.tab.click(cy.accept)
    wait(3s)
    tab.click(accept)
    expect friends.seated() == "Ann Bo"
    expect tab.screen().contains("the festival would now be called off")

    wait(1s)
    tab.click(give_up)
    expect tab.screen().contains("With only one player left, it would be called off.")
    tab.click(decline)
    expect news(friends) == "Festival: parade 1 of 2 has ended. Bo goes first next."
    tab.click(give_up)
    tab.click(accept)
    expect friends.seated() == "Ann"
    expect news(friends) == "The festival was called off, and has no champion."
  })
}

test "of two who agree to withdraw at once from a festival of three, just one does" {
  play(() => {
    friends = gather_guests()
    begin_festival(friends)
    both = ["Bo", "Cy"].map(name => buttons_for(friends, name, is_removed: false))
    for buttons in both {
      buttons.tab.click(buttons.give_up)
      buttons.tab.set_network(:late_request(1s))
    }

    for buttons in both { buttons.tab.click(buttons.accept) }
    wait(5s)
    expect friends.shown().players.size == 2 and withdrawn(friends).size == 1
    expect news(friends).contains("parade 1 of 2 has ended")
  })
}

test "a late answer holds only for the festival that it was about" {
  play(() => {
    (friends, has_another_begun) = (gather_guests("Ann Bo Cy Di"), each(false, true))
    begin_festival(friends)
    Buttons { tab, give_up, accept, .. } = buttons_for(friends, "Bo", is_removed: false)
    tab.click(give_up)
    tab.set_network(:lost_request(test_server.every_time))
    tab.click(accept)
    friends.person("Ann").send(Server.festivals.call_off(friends.code, 1))
    if has_another_begun { begin_festival(friends) }
    expect friends.seated() == "Ann Bo Cy Di"
    tab.set_network(:ok)
    wait(10s)
    expect friends.seated() == if has_another_begun { "Ann Bo Cy Di" } else { "Ann Cy Di" }
    expect withdrawn(friends).is_empty()
    expect news(friends).contains("parade 1 of 4 has ended") == has_another_begun
  })
}

test "removing someone who has withdrawn meanwhile is no error, and costs nothing more" {
  play(() => {
    friends = gather_guests()
    begin_festival(friends)
    Buttons { tab, give_up, accept, .. } = buttons_for(friends, "Bo", is_removed: true)
    tab.set_network(:offline)
    friends.person("Bo").send(Server.seats.leave(friends.code, agreed: withdrawal))
    tab.click(give_up)
    tab.click(accept)
    tab.set_network(:ok)
    wait(10s)
    expect seated(tab) == "Ann (you), Cy"
    expect banner(tab) == "Festival: parade 1 of 2 has ended. Cy goes first next."

    // With no refusal, the page reads just as a fresh one does.
    shown = tab.screen()
    tab.reload()
    expect tab.screen() == shown
  })
}

type Event = festival_starts | next_parade | host_calls_off | cy_moves | di_moves
type Events = List<Event> where it.size <= 3

// An event that can't happen now is passed over. To move is to leave, or else to sit down again.
fn undergo(friends: Friends, event: Event) {
  (town, code) = (friends.shown(), friends.code)
  open = town.festivals.first_where(festival => festival.stage is :resting(_))
  match event {
    :festival_starts => if open is none { begin_festival(friends) }
    :next_parade => if open is not none {
      friends.start_next()
      friends.steer("eeee")
    }
    :host_calls_off => if open is some(festival) {
      friends.person("Ann").send(Server.festivals.call_off(code, festival.first_parade))
    }
    :cy_moves | :di_moves => {
      name: Text = if event is :cy_moves { "Cy" } else { "Di" }
      if not friends.seated().contains(name) {
        return friends.person(name).send(Server.seats.join(code))
      }

      agreed = open.map(it => Withdrawal { first_parade: it.first_parade, calls_it_off: true })
      friends.person(name).send(Server.seats.leave(code, agreed: agreed))
    }
  }
}

// The players who haven't withdrawn.
fn remaining_in(festival: FestivalView) -> List<Text> {
  festival.lines.filter(line => line.place is not none).map(line => line.tally.player.name)
}

test "whatever a page has missed, a seat goes just when that costs no more than it said" (
  starts_with_three: Bool,
  starts_in_festival: Bool,
  seen: Events,
  missed: Events,
  is_removed: Bool,
) {
  set_time_limit(120s)
  play(() => {
    friends = gather_guests("Ann Bo Cy Di")
    if starts_with_three { undergo(friends, :di_moves) }
    if starts_in_festival { begin_festival(friends) }
    for event in seen { undergo(friends, event) }
    Buttons { tab, give_up, accept, .. } = buttons_for(friends, "Bo", is_removed)
    festivals_seen = friends.shown().festivals.size
    tab.set_network(:offline)
    for event in missed { undergo(friends, event) }
    before = friends.shown().festivals
    tab.click(give_up)
    told = tab.texts(css("dialog")).join(" ")
    if tab.is_visible(accept) { tab.click(accept) }
    tab.set_network(:ok)
    wait(10s)

    is_agreed = match before.last() {
      some(latest) if latest.stage is :resting(_) and remaining_in(latest).has("Bo") =>
        told.contains("withdraw")
          and festivals_seen == before.size
          and (remaining_in(latest).size > 2 or told.contains("called off"))
      else => true
    }

    expect friends.seated().contains("Bo") != is_agreed
    for i, now in friends.shown().festivals {
      if now == before[i] { continue }
      expect told.contains("withdraw") and i == festivals_seen - 1
      expect now.stage is not :called_off or told.contains("called off")
    }
  })
}
