// Starting a parade, and taking turns in it.
import calls
import server/backend { Now, Tx, User }
import server/private_rows { Private }
import server/store
import ../share/errand { Hand }
import ../share/route { Direction, one_block_from, Route }
import ../share/limits { max_parades, min_players }
import ./access
import ./dealer
import ./idle_towns
import ./order_of_play { order_after }
import ./parade { Parade }
import ./state { HandKey, ParadeKey, State }
import ./town { Seats, Town }

// `number` says which parade the host means, so that a stale screen can't start an extra one.
export mutation start(user: User, edit db: State, edit tx: Tx, code: Text, number: Int) {
  claim succeeds
    == (may_start(old db, user, code, number)
      and (old db).festival_with_parades_to_start(code) is none
      and playing_count(old db, code) >= 2)
  claim if succeeds { is_well_begun(db, code, number) }

  town = access.hosted_town(db, user, code)
  check_can_start(db, code, number, town)
  begin(edit db, code, number, town, usual_order(db, code, number, town), tx.now)
}

// Refuses a single parade or a festival that can't start now.
pub fn check_can_start(db: State, code: Text, number: Int, town: Town) {
  check_is_next(db, code, number)

  // No parade is under way, so a festival is only under way if it has more to start.
  if db.festival_with_parades_to_start(code) is not none {
    fail calls.invalid("A festival is under way. Finish it or call it off first.")
  }

  if town.players.size < min_players { fail calls.invalid("Invite at least one friend first.") }
  if town.players.count(id => not town.sitting_out.has(id)) < min_players {
    fail calls.invalid("Two players who aren't sitting out are needed.")
  }
}

// The order of play for a single parade or a festival's first.
pub fn usual_order(db: State, code: Text, number: Int, town: Town) -> Seats {
  order_after(db.parades.get((code, number - 1))?.players else [], town)
}

pub fn begin(edit db: State, code: Text, number: Int, town: Town, players: Seats, now: Moment) {
  parade = Parade { players, pace: town.pace, route: Route(town.grid), turn_began: now }
  db.parades.insert((code, number), parade)
  deal_hands(edit db.hands, code, number, parade)
  idle_towns.postpone(edit db, code, now)
}

type Hands = store.Table<HandKey, Private<Hand>>

fn deal_hands(edit hands: Hands, code: Text, number: Int, parade: Parade) {
  claim every id in parade.players { is_dealt(hands, (code, number, id), parade) }
  claim only_adds_hands(old hands, hands, (code, number), parade.players)

  for done, id in parade.players {
    invariant every i in 0..done { is_dealt(hands, (code, number, parade.players[i]), parade) }
    invariant only_adds_hands(old hands, hands, (code, number), parade.players)

    hands.insert((code, number, id), dealer.deal_to(id, parade.route.grid))
  }
}

pub fn check_is_next(db: State, code: Str, number: Int) {
  if number != db.parades.count_under(code) + 1 {
    fail calls.invalid("That isn't the next parade. It may have started already.")
  }

  if number > 1 and db.parades.get((code, number - 1))?.route.has_ended() != true {
    fail calls.invalid("Let this parade finish first.")
  }

  if number > max_parades {
    fail calls.invalid("This town has had all {max_parades} of its parades. Open a new one.")
  }
}

// The turn that a player was looking at. A call for any other turn is refused, so a click that
// arrives late never lands on a later one.
pub data TurnId { code: Text, parade: Int, turn: Int }

fn TurnId.parade_key(self) -> ParadeKey { (@code, @parade) }

export mutation march(user: User, edit db: State, edit tx: Tx, seen: TurnId, direction: Direction) {
  // A legal move by the current player is accepted, and no other is.
  claim succeeds
    == (turn_open_to(old db, user, seen) is some(was)
      and was.current_player() == user.id
      and was.route.may_go(direction))

  // It adds the block that they asked for, to the parade that they named.
  claim if succeeds {
    (old db).parades.row(seen.parade_key()) is some(was)
      and db.parades.row(seen.parade_key()) is some(now)
      and now.route.corners == was.route.corners + [one_block_from(was.route.head(), direction)]
      and now.turns == was.turns + [:marched(direction)]
  }

  claim db.parades.differs_only_at(old db.parades, seen.parade_key())

  var parade = parade_at(db, user, seen)
  access.check_has_turn(parade, user)
  if parade.route.obstacle(direction) is some(obstacle) { fail calls.invalid(obstacle.message) }
  parade.march(direction, tx.now)
  db.parades.put(seen.parade_key(), parade)
  idle_towns.postpone(edit db, seen.code, tx.now)
}

// The page asks this, since its own clock may be wrong.
export query is_overdue(user: User, db: State, now: Now, code: Text, number: Int) -> Bool {
  access.parade(db, user, code, number).is_overdue(now)
}

export mutation skip_turn(user: User, edit db: State, edit tx: Tx, seen: TurnId) {
  // Once a player's time is up, anyone else in the parade can skip their turn.
  claim succeeds
    == (turn_open_to(old db, user, seen) is some(was)
      and was.players.has(user.id)
      and was.current_player() != user.id
      and tx.now >= was.turn_began + was.pace.turn_time)

  // Nobody moves for them.
  claim if succeeds {
    (old db).parades.row(seen.parade_key()) is some(was)
      and db.parades.row(seen.parade_key()) is some(now)
      and now.route == was.route
      and now.turns == was.turns + [:skipped]
  }

  claim db.parades.differs_only_at(old db.parades, seen.parade_key())

  var parade = parade_at(db, user, seen)
  access.check_may_skip(parade, user, tx.now)
  parade.skip_turn(tx.now)
  db.parades.put(seen.parade_key(), parade)
}

fn parade_at(db: State, user: User, seen: TurnId) -> Parade {
  parade = access.parade(db, user, seen.code, seen.parade)
  if parade.route.has_ended() { fail calls.invalid("This parade has ended.") }
  if parade.turns.size != seen.turn {
    fail calls.invalid("The parade has moved on since then. Take another look.")
  }

  parade
}

// ## What the claims mean

pub spec fn may_start(db: State, user: User, code: Str, number: Int) -> Bool {
  town = db.towns.row(code) else return false
  town.host == user.id
    and town.players.size >= 2
    and number == db.parades.count_in(:under(code)) + 1
    and number <= 20
    and (number == 1 or db.parades.row((code, number - 1))?.route.has_ended() == true)
}

// How many have a seat, and aren't sitting out.
pub spec fn playing_count(db: State, code: Str) -> Int {
  town = db.towns.row(code) else return 0
  town.players.count(id => not town.sitting_out.has(id))
}

// Everyone in it has been dealt a hand, and nobody goes first twice running.
pub spec fn is_well_begun(db: State, code: Text, number: Int) -> Bool {
  started = db.parades.row((code, number)) else return false
  every id in started.players { is_dealt(db.hands, (code, number, id), started) }
    and if db.parades.row((code, number - 1)) is some(previous) {
      started.players[0] != previous.players[0]
    }
}

spec fn is_dealt(hands: Hands, key: HandKey, parade: Parade) -> Bool {
  sealed = hands.row(key) else return false
  sealed.owner == key.2 and dealer.holds_fair_hand(sealed, parade.route.grid)
}

spec fn only_adds_hands(before: Hands, after: Hands, parade: ParadeKey, players: [Text]) -> Bool {
  every key: HandKey {
    identical(after.row(key), before.row(key))
      or (before.row(key) is none
        and key.0 == parade.0
        and key.1 == parade.1
        and players.has(key.2))
  }
}

// The parade that `seen` names, if it's on that turn and the user has a seat in its town.
spec fn turn_open_to(db: State, user: User, seen: TurnId) -> Parade? {
  town = try db.towns.row(seen.code)
  parade = try db.parades.row((seen.code, seen.parade))
  is_current = parade.turns.size == seen.turn and not parade.route.has_ended()
  if town.players.has(user.id) and is_current { parade } else { none }
}
