// Taking a seat in a town, sitting out, giving a seat up, and locking the seats.
import calls
import server/backend { Tx, User }
import ../share/limits { max_players }
import ./access
import ./festivals { Withdrawal }
import ./idle_guests
import ./names { check_name_is_free, name_of }
import ./rules
import ./state { ParadeKey, State }
import ./town { Town }

// This bounds the work of listing someone's towns, which is done again after every move.
const max_towns_per_user = 50

pub fn check_room_for_town(db: State, user: User) {
  if access.own_codes(db, user).size >= max_towns_per_user {
    fail calls.invalid("You're already in {max_towns_per_user} towns. Leave or close one first.")
  }
}

export mutation join(user: User, edit db: State, code: Text) {
  claim if succeeds { db.is_seated(code, user.id) }
  claim db.is_sitting_out(code, user.id) == (old db).is_sitting_out(code, user.id)

  town = access.invited_town(db, code)
  if access.role_in(town, user) is not :outsider { return }
  if town.is_locked { fail calls.forbidden("The host has locked the seats.") }
  if town.players.size >= max_players { fail calls.invalid("Every seat in this town is taken.") }
  check_room_for_town(db, user)
  check_name_is_free(db.names, [town], user, name_of(db.names, user.id))
  db.towns.put(code, Town { ..town, players: town.players + [user.id] })
}

export mutation set_locked(user: User, edit db: State, code: Text, is_locked: Bool) {
  claim succeeds == ((old db).towns.row(code)?.host == user.id)
  claim if succeeds { db.towns.row(code)?.is_locked == is_locked }

  town = access.hosted_town(db, user, code)
  db.towns.put(code, Town { ..town, is_locked })
}

export mutation set_sitting_out(user: User, edit db: State, code: Text, is_sitting_out: Bool) {
  claim succeeds == (old db).is_seated(code, user.id)
  claim if succeeds { db.is_sitting_out(code, user.id) == is_sitting_out }
  claim every id: Text {
    id == user.id or db.is_sitting_out(code, id) == (old db).is_sitting_out(code, id)
  }

  // It costs nobody anything, since no seat, parade, hand or festival changes.
  claim identical(db, State { ..old db, towns: db.towns })
  claim db.towns.differs_only_at(old db.towns, code)
  claim if (old db).towns.row(code) is some(was) {
    db.towns.row(code) is some(now) and identical(now, Town { ..was, sitting_out: now.sitting_out })
  }

  town = access.own_town(db, user, code)
  others = town.sitting_out.filter(id => id != user.id)
  sitting_out = if is_sitting_out { others + [user.id] } else { others }
  db.towns.put(code, Town { ..town, sitting_out })
}

// `agreed` is none if they weren't asked, because their page showed nothing to withdraw from.
export mutation leave(
  user: User,
  edit db: State,
  edit tx: Tx,
  code: Text,
  agreed: Withdrawal? = none,
) {
  claim succeeds
    == ((old db).is_seated(code, user.id)
      and is_free_to_go(old db, code, user.id)
      and covers_the_cost(agreed, old db, code, user.id))
  claim if succeeds { not db.is_seated(code, user.id) }
  claim if succeeds { harms_only_as_agreed(old db, db, code, agreed) }

  town = access.own_town(db, user, code)
  unseat(edit db, edit tx, user, code, town, user.id, agreed)
}

export mutation remove(
  user: User,
  edit db: State,
  edit tx: Tx,
  code: Text,
  player_id: Text,
  agreed: Withdrawal? = none,
) {
  claim succeeds
    == ((old db).towns.row(code)?.host == user.id
      and is_free_to_go(old db, code, player_id)
      and covers_the_cost(agreed, old db, code, player_id))
  claim if succeeds {
    every id: Text {
      db.is_seated(code, id) == (id != player_id and (old db).is_seated(code, id))
    }
  }

  claim if succeeds { harms_only_as_agreed(old db, db, code, agreed) }

  town = access.hosted_town(db, user, code)
  unseat(edit db, edit tx, user, code, town, player_id, agreed)
}

fn unseat(
  edit db: State,
  edit tx: Tx,
  user: User,
  code: Str,
  town: Town,
  player_id: Text,
  agreed: Withdrawal?,
) {
  claim if succeeds
      and identical((old db).towns.row(code), some(town))
      and town.players.has(user.id) {
    rules.keeps_marchers_seated(db, code, town, db.towns.row(code))
  }

  if player_id == town.host {
    fail calls.invalid("The host can't leave, but can close the town.")
  }

  if access.parades(db, user, code).any(((_, parade)) => parade.is_marching(player_id)) {
    fail calls.invalid("Nobody in a parade can leave until it has ended.")
  }

  if not town.players.has(player_id) { return }
  festivals.withdraw(edit db, code, player_id, agreed)
  db.towns.put(code, without(town, player_id))
  idle_guests.check_later(edit db.guest_checks, [player_id], tx.now)
  tx.allow_when_full()  // That row mustn't stop anyone from leaving.
}

// Whether they were sitting out is forgotten with their seat.
fn without(town: Town, player_id: Text) -> Town {
  require player_id != town.host and town.players.has(player_id)

  claim identical(result, Town { ..town, players: result.players, sitting_out: result.sitting_out })
  claim every id: Text {
    result.players.has(id) == (town.players.has(id) and id != player_id)
  }

  claim every id: Text {
    result.sitting_out.has(id) == (town.sitting_out.has(id) and id != player_id)
  }

  claim rules.keeps_seat_order(town, result)

  var players = copy town.players
  _ = players.remove(players.find(player_id) else never)
  Town { ..town, players, sitting_out: town.sitting_out.filter(id => id != player_id) }
}

spec fn is_free_to_go(db: State, code: Text, player_id: Text) -> Bool {
  db.towns.row(code)?.host != player_id and every number: Int {
    if db.parades.row((code, number)) is some(parade) {
      parade.route.has_ended() or not parade.players.has(player_id)
    }
  }
}

spec fn covers_the_cost(agreed: Withdrawal?, db: State, code: Text, player_id: Text) -> Bool {
  (key, festival) = db.festival_with_parades_to_start(code) else return true
  if not (db.is_seated(code, player_id) and festival.remaining.has(player_id)) { return true }
  agreed is some(told)
    and told.first_parade == key.1
    and (told.calls_it_off or festival.remaining.size > 2)
}

// No festival changes but the one that was asked about, and that's only called off if they were
// told so.
spec fn harms_only_as_agreed(before: State, after: State, code: Text, agreed: Withdrawal?) -> Bool {
  every key: ParadeKey {
    identical(after.festivals.row(key), before.festivals.row(key))
      or (agreed is some(told)
        and key == (code, told.first_parade)
        and (told.calls_it_off or after.festivals.row(key)?.is_called_off == false))
  }
}
