// Sets up a town for a scene, and plays in it. users.tests signs people up, and screens.tests reads
// back what they're shown.
import calls { ExportCall }
import test_tabs { BrowserTab }
import server/scenarios { TestClient }
import ../share/grid { Grid }
import ../share/pace { Pace }
import ../share/route { directions }
import ./festivals { Withdrawal }
import ./parade_view { ParadeView }
import ./parades { TurnId }
import ./seats
import ./town_view { TownView }
import ./towns
import ./users { guest, joined }

// `people` has the host and then everyone else who has been seated, even if they've since left.
pub data Friends { people: List<TestClient>, code: Text }

// ## Setting up

// The first of these people opens a town, and the rest take seats in order.
pub fn Friends.new(
  people: [TestClient],
  name: Str = "Ambridge",
  grid: Grid = :village,
  pace: Pace = :brisk,
) -> Friends {
  host = people[0]
  var friends = Friends { people: [host], code: host.send(Server.towns.open(name, grid, pace)) }
  for person in people[1..] { friends.seat(person) }
  friends
}

pub const six_names = "Ann Bo Cy Di Ed Flo"

// A village of people who have new accounts.
pub fn gather(names: Str = "Ann Bo Cy", pace: Pace = :brisk) -> Friends {
  Friends(names.words().list().map(name => joined(name)), pace: pace)
}

// The same as guests, whose sessions outlast a wait of months.
pub fn gather_guests(names: Str = "Ann Bo Cy") -> Friends {
  Friends(names.words().list().map(name => guest(name)))
}

// Ann, Bo and Cy, at the start of their first parade.
pub fn set_off(pace: Pace = :brisk) -> Friends {
  friends = gather(pace: pace)
  friends.start()
  friends
}

// Returns the code of a village that has only its host.
pub fn open_village(host: TestClient, name: Str = "Ambridge") -> Text { Friends([host], name).code }

// Seats a newcomer, who can then be steered for and found by name.
pub fn Friends.seat(edit self, person: TestClient) {
  person.send(Server.seats.join(@code))
  @people.push(person)
}

// Goes by the name that they signed up with.
pub fn Friends.person(self, name: Str) -> TestClient {
  @people.first_where(person => person.name == name) else panic("no friend has that name")
}

fn Friends.host(self) -> TestClient { @people[0] }

// ## Playing

// The host starts a single parade, a festival, or a festival's next parade.
pub fn Friends.start(self) { @host().send(Server.parades.start(@code, @next_number())) }

pub fn Friends.start_festival(self, rounds: Int) {
  @host().send(Server.festivals.start(@code, @next_number(), rounds))
}

pub fn Friends.start_next(self) {
  @host().send(Server.festivals.start_next(@code, @next_number()))
}

fn Friends.next_number(self) -> Int { @shown().parades.size + 1 }

// Follows a string such as "nnee", with each step sent by whoever has the turn.
pub fn Friends.steer(self, steps: Str) {
  for direction in directions(steps) {
    parade = @latest()
    player = @person(parade.current_player?.name else panic("the parade has ended"))
    player.send(Server.parades.march(turn_in(parade, @code), direction))
  }
}

// Lets each player's time run out in a brisk town, and has the next one skip them.
pub fn Friends.skip_turns(self, count: Int) {
  parade = @latest()
  order = parade.marchers.map(marcher => @person(marcher.player.name))
  var seen = turn_in(parade, @code)
  for _ in 0..count {
    scenarios.wait(1m)
    order[(seen.turn + 1) % order.size].send(Server.parades.skip_turn(seen))
    seen.turn += 1
  }
}

// Plays parades straight across the village, up to the start of the one with this number.
pub fn Friends.play_until(self, number: Int) {
  for next in @next_number()..=number {
    if next > 1 { @steer("eeee") }
    @host().send(Server.parades.start(@code, next))
  }
}

// Plays a whole festival, with each parade going straight across the village.
pub fn Friends.play_festival(self, rounds: Int) {
  @start_festival(rounds)
  for number in 0..rounds * @shown().players.size {
    if number > 0 { @start_next() }
    @steer("eeee")
  }
}

pub fn Friends.sit_out(self, name: Str) {
  @person(name).send(Server.seats.set_sitting_out(@code, true))
}

pub fn Friends.deal_in(self, name: Str) {
  @person(name).send(Server.seats.set_sitting_out(@code, false))
}

// The answer of someone who agrees to withdraw from a festival that began with the first parade.
pub const withdrawal = Withdrawal { first_parade: 1, calls_it_off: false }

// ## Opening the page

pub fn Friends.address(self) -> Text { "/towns/{@code}" }

pub fn Friends.tab_of(self, name: Str) -> BrowserTab { @person(name).open_tab(@address()) }

pub fn Friends.open_tabs(self) -> List<BrowserTab> {
  @people.map(person => person.open_tab(@address()))
}

// ## What the server says

// The town, and its latest parade, as the host is sent them.
pub fn Friends.shown(self) -> TownView { seen_by(@host(), @code) }

pub fn Friends.latest(self) -> ParadeView { latest(@host(), @code) }

// Who has a seat, such as "Ann Bo Cy".
pub fn Friends.seated(self) -> Text { @shown().players.map(player => player.name).join(" ") }

// Each parade's order of play so far, such as "Bo Cy Ann".
pub fn Friends.orders(self) -> List<Text> {
  @shown().parades.map(parade => parade.marchers.map(it => it.player.name).join(" "))
}

pub fn seen_by(client: TestClient, code: Str) -> TownView { client.send(Server.towns.show(code)) }

pub fn latest(player: TestClient, code: Str) -> ParadeView {
  seen_by(player, code).parades.last() else panic("no parade has started")
}

pub fn next_turn(player: TestClient, code: Str) -> TurnId { turn_in(latest(player, code), code) }

fn turn_in(parade: ParadeView, code: Str) -> TurnId {
  TurnId { code, parade: parade.number, turn: parade.turn_count }
}

// Returns what the person is told, or "" if the call succeeds.
pub fn refusal(client: TestClient, call: ExportCall<()>) -> Text {
  client.send(call) catch error { return error.message }
  ""
}
