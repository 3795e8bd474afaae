// The check for each rule in `State.rules`, under the same name and heading and in the same order.
// They do their own arithmetic, so that a slip in a mutation isn't repeated here.
//
// Each is asked about one row that `actor` changed at `time`. `was` is none for a row that's being
// added, and `now` is none for one that's being removed.
import server/private_rows { Private }
import server/saved_state
import ../share/errand { Hand }
import ../share/player_name { is_legible, names_match }
import ../share/limits { max_parades }
import ./festival { Festival }
import ./parade { Parade, Turn }
import ./state { GuestChecks, HandKey, Names, ParadeKey, State, UserName }
import ./town { Town }

// ## Names

// A name can also be removed once its member has been.
pub fn sets_own_name(tx: saved_state.Tx, id: Text, now: UserName?) -> Bool {
  id == tx.user_id or (now is none and tx.members.get(id) is none)
}

pub fn keeps_shown_name(after: State, id: Text, now: UserName?) -> Bool {
  now is not none or not (after.has_a_seat(id) or after.is_in_a_parade(id))
}

pub fn saves_legible_name(now: UserName?) -> Bool { now.map(name => is_legible(name)) != false }

// Two who were already seated with matching names may stay.
pub fn seats_no_namesake(names: Names, was: Town?, now: Town?) -> Bool {
  town = now else return true
  town.players.all(id => has_seat(was, id) or not has_namesake(names, town, id))
}

// A name that matches the old one makes no match that wasn't there.
pub fn renames_to_no_namesake(after: State, id: Text, was: UserName?, now: UserName?) -> Bool {
  (some(earlier), some(later)) = (was, now) else return true
  towns = after.towns.all_with_key(it => it.player, id).values()
  names_match(earlier, later) or towns.all(town => not has_namesake(after.names, town, id))
}

fn has_namesake(names: Names, town: Town, id: Text) -> Bool {
  own = names.get(id) else return false
  town.players.any(
    other => other != id and names.get(other) is some(name) and names_match(name, own)
  )
}

// ## Towns

pub fn host_opens_and_closes(actor: Str, time: Moment, was: Town?, now: Town?) -> Bool {
  town = was else return now?.host == actor
  town.host == actor or now?.host == town.host or deletes_idle(time, was, now)
}

fn deletes_idle(time: Moment, was: Town?, now: Town?) -> Bool {
  now is none and was?.expires is some(expires) and expires <= time
}

// This is only asked of a new town's host, or a town's new host.
pub fn hosts_at_most_ten(after: State, host: Text) -> Bool {
  after.towns.count_by(it => it.host, host) <= 10
}

pub fn host_sets_up(actor: Str, was: Town?, now: Town?) -> Bool {
  (some(earlier), some(later)) = (was, now) else return true
  earlier.host == actor
    or (later.name == earlier.name and later.grid == earlier.grid and later.pace == earlier.pace)
}

pub fn leaves_nothing(after: State, code: Str, now: Town?) -> Bool {
  if now is not none { return true }
  after.parades.keys_in(:under(code)).is_empty()
    and after.festivals.keys_in(:under(code)).is_empty()
    and after.hands.keys_in(:under(code)).is_empty()
}

// ## Seats

pub fn seats_only_self(actor: Str, was: Town?, now: Town?) -> Bool {
  town = now else return true
  town.players.all(id => id == actor or has_seat(was, id))
}

fn has_seat(town: Town?, id: Text) -> Bool { town is some(found) and found.players.has(id) }

pub fn host_locks(actor: Str, was: Town?, now: Town?) -> Bool {
  later = now else return true
  earlier = was else return not later.is_locked
  earlier.host == actor or later.is_locked == earlier.is_locked
}

pub fn respects_lock(was: Town?, now: Town?) -> Bool {
  (some(earlier), some(later)) = (was, now) else return true
  not (earlier.is_locked or later.is_locked) or later.players.all(id => earlier.players.has(id))
}

pub fn unseats_fairly(actor: Str, time: Moment, was: Town?, now: Town?) -> Bool {
  town = was else return true
  town.host == actor
    or town.players.all(id => id == actor or has_seat(now, id))
    or deletes_idle(time, was, now)
}

pub fn keeps_seat_order(was: Town?, now: Town?) -> Bool {
  (some(earlier), some(later)) = (was, now) else return true
  every seat, id in later.players {
    every ahead in 0..seat { not sat_before(earlier.players, id, later.players[ahead]) }
  }
}

// Anyone who isn't in `seats` is a newcomer, and comes after all who are.
fn sat_before(seats: [Text], first: Text, second: Text) -> Bool {
  (seats.find(first) else seats.size) < (seats.find(second) else seats.size)
}

// A choice goes with its seat, so this is only about those who have one afterwards.
pub fn sits_out_only_self(actor: Str, was: Town?, now: Town?) -> Bool {
  town = now else return true
  town.players.all(id => id == actor or town.sitting_out.has(id) == is_sitting_out(was, id))
}

fn is_sitting_out(town: Town?, id: Text) -> Bool {
  town is some(found) and found.sitting_out.has(id)
}

// Closing a town is allowed at any time, since its parades go with it.
pub fn keeps_marchers_seated(after: State, code: Str, was: Town?, now: Town?) -> Bool {
  (some(earlier), some(later)) = (was, now) else return true
  parades = after.parades.all().under(code).to_list()
  earlier.players.all(id => {
    later.players.has(id)
      or parades.all(((_, parade)) => parade.route.has_ended() or not parade.players.has(id))
  })
}

// ## Parades

pub fn starts_fairly(
  actor: Str,
  before: State,
  key: ParadeKey,
  was: Parade?,
  now: Parade?,
) -> Bool {
  (none, some(parade)) = (was, now) else return true
  (code, number) = key
  town = before.towns.get(code) else return false
  is_next = number == 1
    or (number > 1 and before.parades.get((code, number - 1))?.route.has_ended() == true)
  is_at_gate = parade.route.corners.size == 2 and parade.turns.is_empty()
  town.host == actor and is_next and is_at_gate
}

// The order of play goes round the seats, over anyone who is sitting out. `passes_the_lead` says
// where it begins, and `follows_festival` takes the place of both in a festival's later parades.
pub fn matches_town(
  before: State,
  after: State,
  key: ParadeKey,
  was: Parade?,
  now: Parade?,
) -> Bool {
  (none, some(parade)) = (was, now) else return true
  town = after.towns.get(key.0) else return false
  if parade.route.grid != town.grid or parade.pace != town.pace { return false }
  if before.festival_with_parades_to_start(key.0) is not none { return true }
  goes_round(town, parade.players)
}

pub fn goes_round(town: Town, order: [Text]) -> Bool {
  town.players.find(order[0]) is some(first) and order == playing_from(town, first)
}

// Those who aren't sitting out, going round from this seat.
pub fn playing_from(town: Town, first: Int) -> List<Text> {
  seats = town.players
  (seats[first..] + seats[..first]).filter(id => not town.sitting_out.has(id))
}

pub fn passes_the_lead(before: State, key: ParadeKey, was: Parade?, now: Parade?) -> Bool {
  (none, some(parade)) = (was, now) else return true
  (code, number) = key
  if before.festival_with_parades_to_start(code) is not none { return true }
  town = before.towns.get(code) else return false
  is_led_in_turn(town, before.parades.get((code, number - 1))?.players else [], parade.players)
}

// Whoever went first in the parade before now goes last. If they aren't playing, the first turn is
// passed along from the first of its players who still has a seat, or else from the first seat.
pub fn is_led_in_turn(town: Town, previous: [Text], order: [Text]) -> Bool {
  if previous.first() is some(leader) and order.has(leader) { return order.last() == leader }
  due = previous.first_where(id => town.players.has(id)) else town.players[0]
  town.players.find(due) is some(seat) and playing_from(town, seat).first() == order[0]
}

pub fn keeps_parade(after: State, key: ParadeKey, now: Parade?) -> Bool {
  now is not none or not after.towns.has(key.0)
}

// ## Turns

pub fn is_left_to_its_players(actor: Text, was: Parade?, now: Parade?) -> Bool {
  (some(earlier), some(later)) = (was, now) else return true
  later == earlier or earlier.players.has(actor)
}

pub fn extends_in_turn(actor: Str, was: Parade?, now: Parade?) -> Bool {
  (some(earlier), some(later)) = (was, now) else return true
  later.route == earlier.route or earlier.current_player() == actor
}

pub fn takes_one_turn(was: Parade?, now: Parade?) -> Bool {
  (some(earlier), some(later)) = (was, now) else return true
  if later == earlier { return true }
  not earlier.route.has_ended()
    and later.players == earlier.players
    and later.route.grid == earlier.route.grid
    and adds_one(earlier.turns, later.turns)
    and (later.route == earlier.route or adds_one(earlier.route.corners, later.route.corners))
}

fn adds_one<T: Equal>(earlier: [T], later: [T]) -> Bool {
  later.size == earlier.size + 1 and later[..earlier.size] == earlier
}

pub fn waits_for_player(time: Moment, was: Parade?, now: Parade?) -> Bool {
  later = now else return true
  earlier = was else return later.turn_began == time
  if later == earlier { return true }
  is_skipped = later.route == earlier.route
  is_time_up = time >= earlier.turn_began + earlier.pace.turn_time
  later.pace == earlier.pace and later.turn_began == time and (is_time_up or not is_skipped)
}

pub fn skips_another(actor: Str, was: Parade?, now: Parade?) -> Bool {
  (some(earlier), some(later)) = (was, now) else return true
  is_skipped = later != earlier and later.route == earlier.route
  not is_skipped or earlier.current_player() != actor
}

pub fn records_turn(was: Parade?, now: Parade?) -> Bool {
  (some(earlier), some(later)) = (was, now) else return true
  if later == earlier { return true }
  (from, to) = (earlier.route.head(), later.route.head())
  later.turns.last() is some(turn) and (to.x - from.x, to.y - from.y) == blocks_moved(turn)
}

// How far a turn takes the parade east, and how far south.
table blocks_moved(turn: Turn) -> (Int, Int) {
  :marched(:north) => (0, -1)
  :marched(:east)  => (1, 0)
  :marched(:south) => (0, 1)
  :skipped         => (0, 0)
}

// ## Hands

pub fn deals_to_all(after: State, key: ParadeKey, was: Parade?, now: Parade?) -> Bool {
  (none, some(parade)) = (was, now) else return true
  parade.players.all(id => after.hands.get((key.0, key.1, id))?.owner == id)
}

pub fn deals_at_start(
  before: State,
  after: State,
  key: HandKey,
  was: Private<Hand>?,
  now: Private<Hand>?,
) -> Bool {
  (none, some(_)) = (was, now) else return true
  (code, number, player_id) = key
  parade = after.parades.get((code, number)) else return false
  not before.parades.has((code, number)) and parade.players.has(player_id)
}

pub fn keeps_hand(after: State, key: HandKey, was: Private<Hand>?, now: Private<Hand>?) -> Bool {
  was is none or now == was or (now is none and not after.towns.has(key.0))
}

// ## Idle towns and guests

// Every town has a time, which only play postpones. One that an earlier release saved is given its
// time in full.
pub fn times_town(
  time: Moment,
  before: State,
  after: State,
  code: Text,
  was: Town?,
  now: Town?,
) -> Bool {
  later = now else return true
  earlier = was else return later.expires == time + 24h * 14
  is_played = not after.parades.all_changes(before.parades, (key, old_parade, new_parade) => {
    key.0 != code or old_parade?.route == new_parade?.route
  })

  if later.expires == earlier.expires { return true }
  if is_played { return later.expires == time + 24h * 90 }
  days = if after.parades.has((code, 1)) { 90 } else { 14 }
  earlier.expires is none and later.expires == time + 24h * days
}

pub fn play_postpones_deletion(
  time: Moment,
  after: State,
  key: ParadeKey,
  was: Parade?,
  now: Parade?,
) -> Bool {
  later = now else return true
  was?.route == later.route or after.towns.get(key.0)?.expires == time + 24h * 90
}

pub fn times_unseated(time: Moment, checks: GuestChecks, was: Town?, now: Town?) -> Bool {
  town = was else return true
  town.players.all(id => has_seat(now, id) or checks.get(id) == time + 24h * 30)
}

pub fn gives_full_time(time: Moment, was: Moment?, now: Moment?) -> Bool {
  if now is some(due) { due == time + 24h * 30 } else { was is some(due) and due <= time }
}

// ## Festivals

// The rules on parades say who may start its first, and with whom.
pub fn opens_fairly(
  before: State,
  after: State,
  key: ParadeKey,
  was: Festival?,
  now: Festival?,
) -> Bool {
  (none, some(festival)) = (was, now) else return true
  order = new_order(before, after, key) else return false
  before.festival_with_parades_to_start(key.0) is none
    and festival.players == order
    and festival.leaders == [order[0]]
    and festival.remaining == order[1..] + order[..1]
    and not festival.is_called_off
    and key.1 <= max_parades + 1 - festival.rounds * order.size
}

pub fn follows_festival(
  before: State,
  after: State,
  key: ParadeKey,
  was: Parade?,
  now: Parade?,
) -> Bool {
  (none, some(parade)) = (was, now) else return true
  (first, festival) = before.festival_with_parades_to_start(key.0) else return true
  key.1 == first.1 + festival.leaders.size
    and parade.players == festival.remaining
    and after.festivals.get(first)?.leaders == festival.leaders + [parade.players[0]]
}

// Whoever goes first in a parade is then due last.
pub fn counts_its_parades(
  before: State,
  after: State,
  key: ParadeKey,
  was: Festival?,
  now: Festival?,
) -> Bool {
  (some(earlier), some(later)) = (was, now) else return true
  if later.rounds != earlier.rounds or later.players != earlier.players { return false }
  if later.leaders == earlier.leaders { return true }
  order = new_order(before, after, (key.0, key.1 + earlier.leaders.size)) else return false
  later.leaders == earlier.leaders + [order[0]] and later.remaining == order[1..] + order[..1]
}

// The order of play of the parade with this key, if the change starts it.
fn new_order(before: State, after: State, key: ParadeKey) -> List<Text>? {
  if before.parades.has(key) { none } else { after.parades.get(key)?.players }
}

pub fn keeps_result(after: State, key: ParadeKey, was: Festival?, now: Festival?) -> Bool {
  earlier = was else return true
  later = now else return not after.towns.has(key.0)
  earlier.has_parades_to_start() or later == earlier
}

// The "open" festival in this rule's sentence is the one that has parades to start.
pub fn withdraws_leavers(before: State, after: State, code: Text, was: Town?, now: Town?) -> Bool {
  (some(earlier), some(later)) = (was, now) else return true
  (key, _) = before.festival_with_parades_to_start(code) else return true
  festival = after.festivals.get(key) else return false
  earlier.players.all(id => later.players.has(id) or not festival.remaining.has(id))
}

// Those who keep their seats remain, in the same order. `counts_its_parades` says who remains once
// a parade starts.
pub fn withdraws_only_leavers(
  before: State,
  after: State,
  key: ParadeKey,
  was: Festival?,
  now: Festival?,
) -> Bool {
  (some(earlier), some(later)) = (was, now) else return true
  if later.leaders != earlier.leaders { return true }
  (old_town, new_town) = (before.towns.get(key.0), after.towns.get(key.0))
  later.remaining == earlier.remaining.filter(id => later.remaining.has(id))
    and earlier.remaining.all(id => {
      later.remaining.has(id) or (has_seat(old_town, id) and not has_seat(new_town, id))
    })
}

pub fn host_calls_off(
  actor: Str,
  before: State,
  key: ParadeKey,
  was: Festival?,
  now: Festival?,
) -> Bool {
  (some(earlier), some(later)) = (was, now) else return true
  if earlier.is_called_off or not later.is_called_off or later.remaining.size < 2 { return true }
  latest = before.parades.get((key.0, key.1 + later.leaders.size - 1))
  before.towns.get(key.0)?.host == actor and latest?.route.has_ended() == true
}
