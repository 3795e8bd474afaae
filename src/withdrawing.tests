// Giving up a seat never costs more than was agreed to, however old the page or late the request.
import test_server
import test_tabs { BrowserTab, css }
import server/scenarios { TestClient, wait }
import ./festival_view { FestivalView }
import ./festivals { Withdrawal }
import ./friends { latest, next_turn, open_village, seen_by }
import ./main { play }
import ./parades
import ./screens { banner, rows, seated }
import ./seats
import ./town_view { TownView }
import ./users { guest }

with scenarios, test_tabs

const names: List<Text> = ["Ann", "Bo", "Cy", "Di", "Ed"]

data Village { code: Text, people: List<TestClient> }

// Ann hosts it, and the first `size` of `names` sit in that order.
fn Village.new(size: Int) -> Village {
  people = names[..size].map(name => guest(name))
  code = open_village(people[0])
  for person in people[1..] { person.send(Server.seats.join(code)) }
  Village { code, people }
}

fn Village.person(self, name: Text) -> TestClient { @people[names.find(name) else never] }

fn Village.shown(self) -> TownView { seen_by(@person("Ann"), @code) }

fn Village.seated(self) -> Text { @shown().players.map(player => player.name).join(" ") }

// Starts a festival of one round, and ends its first parade.
fn Village.open_festival(self) {
  @person("Ann").send(Server.festivals.start(@code, @shown().parades.size + 1, 1))
  @march_across()
}

fn Village.march_across(self) {
  for _ in 0..4 {
    player = @person(latest(@person("Ann"), @code).current_player?.name else never)
    player.send(Server.parades.march(next_turn(player, @code), :east))
  }
}

fn Village.tab_of(self, name: Text) -> BrowserTab {
  @person(name).open_tab("/towns/{@code}?section=players", browser: "{name}'s phone")
}

// What Ann reads of the festival, on a page that's up to date.
fn Village.news(self) -> Text { banner(@person("Ann").open_tab("/towns/{@code}")) }

fn Village.withdrawn(self) -> List<Text> {
  table = rows(@person("Ann").open_tab("/towns/{@code}"))
  names.filter(name => table.any(row => row.starts_with("{name} Withdrew")))
}

// The buttons by which a player leaves, or the host removes them.
data Buttons { tab: BrowserTab, give_up: Text, accept: Text, decline: Text }

fn Village.buttons_for(self, name: Text, is_removed: Bool) -> Buttons {
  (presser, give_up, accept, decline) = if is_removed {
    ("Ann", "Remove {name}", "Remove them", "Keep them")
  } else {
    (name, "Leave", "Leave and withdraw", "Stay")
  }

  Buttons { tab: @tab_of(presser), give_up, accept, decline }
}

test "a page that missed a festival's start doesn't withdraw anyone unasked" {
  play(() => {
    village = Village(5)
    Buttons { tab, give_up, accept, .. } = village.buttons_for("Ed", is_removed: each(false, true))
    tab.set_network(:offline)
    village.open_festival()
    tab.click(give_up)
    wait(2s)
    tab.set_network(:ok)
    wait(10s)
    expect village.seated() == "Ann Bo Cy Di Ed" and village.withdrawn().is_empty()
    expect village.news().contains("parade 1 of 5 has ended")
    expect tab.screen().contains("would now mean withdrawing from the festival")

    tab.click(give_up)
    tab.click(accept)
    expect village.seated() == "Ann Bo Cy Di" and village.withdrawn() == ["Ed"]
    expect village.news().contains("parade 1 of 4 has ended")
  })
}

test "agreeing to withdraw doesn't call a festival off, if someone else has left meanwhile" {
  play(() => {
    village = Village(3)
    village.open_festival()
    Buttons { tab, give_up, accept, decline } = village.buttons_for("Bo", each(false, true))
    cy = village.buttons_for("Cy", is_removed: false)
    tab.click(give_up)
    cy.tab.click(cy.give_up)
    cy.tab.click(cy.accept)
    wait(3s)
    tab.click(accept)
    expect village.seated() == "Ann Bo"
    expect tab.screen().contains("the festival would now be called off")

    wait(1s)
    tab.click(give_up)
    expect tab.screen().contains("With only one player left, it would be called off.")
    tab.click(decline)
    expect village.news() == "Festival: parade 1 of 2 has ended. Bo goes first next."
    tab.click(give_up)
    tab.click(accept)
    expect village.seated() == "Ann"
    expect village.news() == "The festival was called off, and has no champion."
  })
}

test "of two who agree to withdraw at once from a festival of three, just one does" {
  play(() => {
    village = Village(3)
    village.open_festival()
    both = ["Bo", "Cy"].map(name => village.buttons_for(name, is_removed: false))
    for buttons in both {
      buttons.tab.click(buttons.give_up)
      buttons.tab.set_network(:late_request(1s))
    }

    for buttons in both { buttons.tab.click(buttons.accept) }
    wait(5s)
    expect village.shown().players.size == 2 and village.withdrawn().size == 1
    expect village.news().contains("parade 1 of 2 has ended")
  })
}

test "a late answer holds only for the festival that it was about" {
  play(() => {
    (village, has_another_begun) = (Village(4), each(false, true))
    village.open_festival()
    Buttons { tab, give_up, accept, .. } = village.buttons_for("Bo", is_removed: false)
    tab.click(give_up)
    tab.set_network(:lost_request(test_server.every_time))
    tab.click(accept)
    village.person("Ann").send(Server.festivals.call_off(village.code, 1))
    if has_another_begun { village.open_festival() }
    expect village.seated() == "Ann Bo Cy Di"
    tab.set_network(:ok)
    wait(10s)
    expect village.seated() == if has_another_begun { "Ann Bo Cy Di" } else { "Ann Cy Di" }
    expect village.withdrawn().is_empty()
    expect village.news().contains("parade 1 of 4 has ended") == has_another_begun
  })
}

type Event = festival_starts | next_parade | host_calls_off | cy_moves | di_moves
type Events = List<Event> where it.size <= 3

// An event that can't happen now is passed over. To move is to leave, or else to sit down again.
fn Village.undergo(self, event: Event) {
  (ann, town) = (@person("Ann"), @shown())
  open = town.festivals.first_where(festival => festival.stage is :resting(_))
  match event {
    :festival_starts => if open is none { @open_festival() }
    :next_parade => if open is not none {
      ann.send(Server.festivals.start_next(@code, town.parades.size + 1))
      @march_across()
    }
    :host_calls_off => if open is some(festival) {
      ann.send(Server.festivals.call_off(@code, festival.first_parade))
    }
    :cy_moves | :di_moves => {
      name: Text = if event is :cy_moves { "Cy" } else { "Di" }
      if not @seated().contains(name) { return @person(name).send(Server.seats.join(@code)) }
      agreed = open.map(it => Withdrawal { first_parade: it.first_parade, calls_it_off: true })
      @person(name).send(Server.seats.leave(@code, agreed: agreed))
    }
  }
}

// The players who haven't withdrawn.
fn remaining_in(festival: FestivalView) -> List<Text> {
  festival.lines.filter(line => line.place is not none).map(line => line.tally.player.name)
}

test "whatever a page has missed, a seat goes just when that costs no more than it said" (
  starts_with_three: Bool,
  starts_in_festival: Bool,
  seen: Events,
  missed: Events,
  is_removed: Bool,
) {
  set_time_limit(120s)
  play(() => {
    village = Village(4)
    if starts_with_three { village.undergo(:di_moves) }
    if starts_in_festival { village.open_festival() }
    for event in seen { village.undergo(event) }
    Buttons { tab, give_up, accept, .. } = village.buttons_for("Bo", is_removed)
    festivals_seen = village.shown().festivals.size
    tab.set_network(:offline)
    for event in missed { village.undergo(event) }
    before = village.shown().festivals
    tab.click(give_up)
    told = tab.texts(css("dialog")).join(" ")
    if tab.is_visible(accept) { tab.click(accept) }
    tab.set_network(:ok)
    wait(10s)

    is_agreed = match before.last() {
      some(latest) if latest.stage is :resting(_) and remaining_in(latest).has("Bo") =>
        told.contains("withdraw")
          and festivals_seen == before.size
          and (remaining_in(latest).size > 2 or told.contains("called off"))
      else => true
    }

    expect village.seated().contains("Bo") != is_agreed
    for i, now in village.shown().festivals {
      if now == before[i] { continue }
      expect told.contains("withdraw") and i == festivals_seen - 1
      expect now.stage is not :called_off or told.contains("called off")
    }
  })
}
