// Starting a festival and each of its later parades, withdrawing from it and calling it off.
import calls
import server/backend { Tx, User }
import ../share/limits { max_parades, max_rounds }
import ./access
import ./festival { Festival, Rounds }
import ./parades
import ./state { ParadeKey, State }

// `number` is that of its first parade, so that a request which arrives twice starts just one.
export mutation start(
  user: User,
  edit db: State,
  edit tx: Tx,
  code: Text,
  number: Int,
  rounds: Int,
) {
  claim succeeds
    == (parades.may_start(old db, user, code, number)
      and (old db).festival_with_parades_to_start(code) is none
      and 1 <= rounds <= 3
      and parades.playing_count(old db, code) >= 2
      and number - 1 + rounds * parades.playing_count(old db, code) <= 20)
  claim if succeeds { db.festivals.row((code, number))?.rounds == rounds }
  claim if succeeds { parades.is_well_begun(db, code, number) }

  // `State.rules` asks this of every change, but can't find the proof for this one by itself.
  claim if succeeds and (old db).is_sound() { db.is_sound() }

  town = access.hosted_town(db, user, code)
  round_count =
    Rounds.of(rounds) else fail calls.invalid("A festival has from 1 to {max_rounds} rounds.")
  parades.check_can_start(db, code, number, town)
  players = parades.usual_order(db, code, number, town)
  check_fits(round_count * players.size, max_parades - (number - 1))
  parades.begin(edit db, code, number, town, players, tx.now)
  db.festivals.insert((code, number), Festival(players, round_count))
}

fn check_fits(needed: Int, left: Int) {
  if needed > left {
    fail calls.invalid("That festival needs {needed} parades, and this town has only {left} left.")
  }
}

// Whoever remains in a festival is in all its parades, even if they've since chosen to sit out.
export mutation start_next(user: User, edit db: State, edit tx: Tx, code: Text, number: Int) {
  claim if (old db).is_sound() {
    succeeds
      == (parades.may_start(old db, user, code, number)
        and (old db).festival_with_parades_to_start(code) is not none)
  }

  claim if succeeds and (old db).is_sound() { parades.is_well_begun(db, code, number) }

  town = access.hosted_town(db, user, code)
  parades.check_is_next(db, code, number)
  (key, festival) =
    db.festival_with_parades_to_start(code) else fail calls.invalid("No festival is under way.")
  if number != festival.next_parade(key.1) { panic("no parade comes between a festival's") }

  // The town has the two players that any parade needs.
  prove if db.is_sound() {
    town.players.has(festival.remaining[0]) and town.players.has(festival.remaining[1])
  }

  prove if db.is_sound() { town.players.size >= 2 }
  parades.begin(edit db, code, number, town, festival.remaining, tx.now)
  db.festivals.put(key, festival.advanced())
}

// `first` is the number of its first parade, so that a late request can't end a later festival.
export mutation call_off(user: User, edit db: State, code: Text, first: Int) {
  claim succeeds
    == ((old db).towns.row(code)?.host == user.id
      and (old db).festivals.row((code, first)) is some(was)
      and was.has_parades_to_start()
      and (old db).parades.row((code, first + was.leaders.size - 1))?.route.has_ended() == true)
  claim if succeeds { db.festivals.row((code, first))?.is_called_off == true }

  _ = access.hosted_town(db, user, code)
  festival = db.festivals.get((code, first)) else fail calls.not_found("There's no such festival.")
  if db.parades.get((code, festival.latest_parade(first)))?.route.has_ended() != true {
    fail calls.invalid("Let this parade finish first.")
  }

  if not festival.has_parades_to_start() { fail calls.invalid("That festival is already over.") }
  db.festivals.put((code, first), Festival { ..festival, is_called_off: true })
}

// What someone was told that giving up a seat would cost, and agreed to.
pub data Withdrawal {
  first_parade: Int,  // that of the festival which they were asked about
  calls_it_off: Bool,
}

// Someone who loses their seat is out of any festival that has parades to start, even if they sit
// down again.
pub fn withdraw(edit db: State, code: Text, player_id: Text, agreed: Withdrawal?) {
  claim identical(db, State { ..old db, festivals: db.festivals })

  // This is why giving up a seat keeps `State.has_sound_festivals`. No festival gains a player or a
  // parade, so its record stays true. And none of this town's that still has parades to start is
  // left with this player, who is about to have no seat.
  claim if succeeds {
    every key: ParadeKey {
      if db.festivals.row(key) is some(now) {
        (old db).festivals.row(key) is some(was)
          and now.players == was.players
          and now.leaders == was.leaders
          and every id in now.remaining { was.remaining.has(id) }
          and if now.has_parades_to_start() {
            was.has_parades_to_start() and (key.0 != code or not now.remaining.has(player_id))
          }
      }
    }
  }

  (key, festival) = db.festival_with_parades_to_start(code) else return
  if not festival.remaining.has(player_id) { return }
  rest = festival.without(player_id)
  check_agreed(agreed, Withdrawal { first_parade: key.1, calls_it_off: rest.is_called_off })
  db.festivals.put(key, rest)
}

// A refusal brings the page up to date, so its next press asks about the real cost. A page from a
// release that sent no answers has to be reloaded first.
fn check_agreed(agreed: Withdrawal?, cost: Withdrawal) {
  reason = if agreed?.first_parade != cost.first_parade {
    "giving up that seat would now mean withdrawing from the festival that's under way"
  } else if cost.calls_it_off and agreed?.calls_it_off != true {
    "the festival would now be called off, with only one player left"
  } else {
    return
  }

  fail calls.invalid(
    "Nothing was changed, since {reason}. To go ahead, try again. If that fails, reload the page."
  )
}
