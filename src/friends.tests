// Sets up the scenes in which several people play.
import calls { ExportCall }
import test_tabs { BrowserTab }
import server/scenarios { TestClient }
import ../share/pace { Pace }
import ../share/route { directions }
import ./festivals { Withdrawal }
import ./parade_view { ParadeView }
import ./parades { TurnId }
import ./seats
import ./town_view { TownView }
import ./towns
import ./users { guest, joined }

pub data Friends { ann: TestClient, bo: TestClient, cy: TestClient, code: Text }

// Ann opens a village, and then Bo and Cy take seats in it.
pub fn gather(pace: Pace = :brisk) -> Friends {
  seat(joined("Ann"), joined("Bo"), joined("Cy"), pace)
}

// The same as guests, whose sessions outlast a wait of months.
pub fn gather_guests() -> Friends { seat(guest("Ann"), guest("Bo"), guest("Cy"), :brisk) }

// Just Ann and Bo. Cy has no seat.
pub fn gather_two() -> Friends {
  friends = gather()
  friends.cy.send(Server.seats.leave(friends.code))
  friends
}

fn seat(ann: TestClient, bo: TestClient, cy: TestClient, pace: Pace) -> Friends {
  code = open_village(ann, pace: pace)
  bo.send(Server.seats.join(code))
  cy.send(Server.seats.join(code))
  Friends { ann, bo, cy, code }
}

// The same friends, at the start of their first parade.
pub fn set_off(pace: Pace = :brisk) -> Friends {
  friends = gather(pace)
  friends.ann.send(Server.parades.start(friends.code, 1))
  friends
}

pub fn Friends.all(self) -> List<TestClient> { [@ann, @bo, @cy] }

pub fn Friends.address(self) -> Text { "/towns/{@code}" }

pub fn Friends.open_tabs(self) -> (BrowserTab, BrowserTab, BrowserTab) {
  (@ann.open_tab(@address()), @bo.open_tab(@address()), @cy.open_tab(@address()))
}

// Follows a string such as "nnee", with each step sent by whoever has the turn.
pub fn Friends.steer(self, steps: Str) {
  for direction in directions(steps) {
    name = latest(@ann, @code).current_player?.name
    player = if name == "Ann" { @ann } else if name == "Bo" { @bo } else { @cy }
    player.send(Server.parades.march(next_turn(player, @code), direction))
  }
}

// Ann starts a single parade.
pub fn Friends.start(self) { @ann.send(Server.parades.start(@code, @next_number())) }

// Plays parades straight across the village, up to the start of the one with this number.
pub fn Friends.play_until(self, number: Int) {
  for next in seen_by(@ann, @code).parades.size + 1..=number {
    if next > 1 { @steer("eeee") }
    @ann.send(Server.parades.start(@code, next))
  }
}

// Ann starts a festival, or its next parade.
pub fn Friends.start_festival(self, rounds: Int) {
  @ann.send(Server.festivals.start(@code, @next_number(), rounds))
}

pub fn Friends.start_next(self) {
  @ann.send(Server.festivals.start_next(@code, @next_number()))
}

// Plays a whole festival, with each parade going straight across the village.
pub fn Friends.play_festival(self, rounds: Int) {
  @start_festival(rounds)
  for number in 0..rounds * seen_by(@ann, @code).players.size {
    if number > 0 { @start_next() }
    @steer("eeee")
  }
}

// The answer of someone who agrees to withdraw from a festival that began with the first parade.
pub const withdrawal = Withdrawal { first_parade: 1, calls_it_off: false }

pub fn Friends.next_number(self) -> Int { seen_by(@ann, @code).parades.size + 1 }

// Each parade's order of play so far, such as "Bo Cy Ann".
pub fn Friends.orders(self) -> List<Text> {
  seen_by(@ann, @code).parades.map(parade => parade.marchers.map(it => it.player.name).join(" "))
}

pub fn Friends.sit_out(self, player: TestClient) {
  player.send(Server.seats.set_sitting_out(@code, true))
}

pub fn Friends.deal_in(self, player: TestClient) {
  player.send(Server.seats.set_sitting_out(@code, false))
}

// Lets each player's time run out in a brisk town, and has the next one skip them.
pub fn Friends.skip_turns(self, count: Int) {
  var seen = next_turn(@ann, @code)
  for _ in 0..count {
    scenarios.wait(1m)
    @all()[(seen.turn + seen.parade) % 3].send(Server.parades.skip_turn(seen))
    seen.turn += 1
  }
}

pub fn open_village(host: TestClient, name: Str = "Ambridge", pace: Pace = :brisk) -> Text {
  host.send(Server.towns.open(name, :village, pace))
}

pub fn seen_by(client: TestClient, code: Str) -> TownView { client.send(Server.towns.show(code)) }

pub fn latest(player: TestClient, code: Str) -> ParadeView {
  seen_by(player, code).parades.last() else panic("no parade has started")
}

pub fn next_turn(player: TestClient, code: Str) -> TurnId {
  parade = latest(player, code)
  TurnId { code, parade: parade.number, turn: parade.turn_count }
}

// Returns what the person is told, or "" if the call succeeds.
pub fn refusal(client: TestClient, call: ExportCall<()>) -> Text {
  client.send(call) catch error { return error.message }
  ""
}
