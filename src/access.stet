// Who may see and do what. A call about a town asks here whether its user is allowed, and any
// parade, festival or hand that it sends them comes from here.
//
// Other reads go straight to the tables. A mutation that has been let in reads the rows that it
// needs, as `festivals.call_off` does. `TownView.new` and `festival_notice` also read them, for the
// few facts about a town's parades that anyone with its code is told.
import calls
import server/backend { User }
import server/private_rows { Private }
import ../share/errand { Hand }
import ./festival { Festival }
import ./parade { Parade }
import ./state { HandKey, ParadeKey, State }
import ./town { Town }

// An outsider has the town's code, but no seat.
pub type Role = outsider | player | host

pub fn role_in(town: Town, user: User) -> Role {
  if town.host == user.id { return :host }
  if town.players.has(user.id) { :player } else { :outsider }
}

// A code is an invitation, so whoever has it may see the town's name and players.
pub fn invited_town(db: State, code: Str) -> Town {
  db.towns.get(code) else fail calls.not_found("No town has that code. It may have been closed.")
}

pub fn own_town(db: State, user: User, code: Str) -> Town {
  town = invited_town(db, code)
  if role_in(town, user) is :outsider { fail calls.forbidden("You aren't playing in this town.") }
  town
}

pub fn hosted_town(db: State, user: User, code: Str) -> Town {
  town = own_town(db, user, code)
  if role_in(town, user) is not :host { fail calls.forbidden("Only the host can do that.") }
  town
}

pub fn own_codes(db: State, user: User) -> List<Text> {
  db.towns.all_with_key(it => it.player, user.id).keys()
}

pub fn hosted_count(db: State, user: User) -> Int { db.towns.count_by(it => it.host, user.id) }

pub fn own_towns(db: State, user: User) -> List<Town> {
  claim every code: Text {
    if db.towns.row(code) is some(town) and town.players.has(user.id) {
      any own in result { identical(own, town) }
    }
  }

  db.towns.all_with_key(it => it.player, user.id).values()
}

// An outsider isn't told who is sitting out.
pub fn sitting_out(town: Town, user: User) -> List<Text> {
  if role_in(town, user) is :outsider { [] } else { town.sitting_out }
}

// An outsider is shown no parades.
pub fn parades(db: State, user: User, code: Str) -> List<(ParadeKey, Parade)> {
  claim every (key, saved) in result { identical(db.parades.row((code, key.1)), some(saved)) }
  claim if db.is_seated(code, user.id) {
    every number: Int {
      db.parades.row((code, number)) is none or any (key, _) in result { key.1 == number }
    }
  } else {
    result.is_empty()
  }

  if has_seat(db, user, code) { db.parades.all().under(code).to_list() } else { [] }
}

// Nor are they shown any festivals.
pub fn festivals(db: State, user: User, code: Str) -> List<(ParadeKey, Festival)> {
  claim every (key, saved) in result { identical(db.festivals.row((code, key.1)), some(saved)) }
  claim if db.is_seated(code, user.id) {
    every first: Int {
      db.festivals.row((code, first)) is none or any (key, _) in result { key.1 == first }
    }
  } else {
    result.is_empty()
  }

  if has_seat(db, user, code) { db.festivals.all().under(code).to_list() } else { [] }
}

pub fn parade(db: State, user: User, code: Str, number: Int) -> Parade {
  _ = own_town(db, user, code)
  db.parades.get((code, number)) else fail calls.not_found("That parade hasn't started.")
}

pub fn latest_parade(db: State, user: User, code: Str) -> Parade? {
  if not has_seat(db, user, code) { return none }
  db.parades.get((code, db.parades.count_under(code)))
}

pub fn check_has_turn(parade: Parade, user: User) {
  if parade.current_player() != user.id { fail calls.forbidden("It isn't your turn.") }
}

pub fn check_may_skip(parade: Parade, user: User, now: Moment) {
  if not parade.players.has(user.id) {
    fail calls.forbidden("Only those in this parade can skip a turn.")
  }

  if parade.current_player() == user.id { fail calls.forbidden("You can't skip your own turn.") }
  if not parade.is_overdue(now) { fail calls.forbidden("Their time isn't up yet.") }
}

// The hands in each of the listed parades, in its order of play.
pub fn hands(
  db: State,
  user: User,
  code: Text,
  listed: [(ParadeKey, Parade)],
) -> List<List<Hand?>> {
  claim result.size == listed.size
  claim every i, (key, saved) in listed {
    result[i].size == saved.players.size and every seat, id in saved.players {
      is_hand_to_show(db, user, (code, key.1, id), result[i][seat])
    }
  }

  listed.map(((key, saved)) => saved.players.map(id => hand(db, user, code, key.1, id)))
}

// Returns none while the hand is a secret from this user.
pub fn hand(db: State, user: User, code: Text, number: Int, player_id: Text) -> Hand? {
  claim if result is not none {
    db.hands.row((code, number, player_id))?.owner == user.id
      or db.parades.row((code, number))?.route.has_ended() == true
  }

  claim is_hand_to_show(db, user, (code, number, player_id), result)

  stored = try db.hands.get((code, number, player_id))
  has_ended = (try db.parades.get((code, number))).route.has_ended()
  may_see = stored.owner == user.id or (has_ended and has_seat(db, user, code))
  if may_see { stored.read(private_rows.read_as(stored.owner)) } else { none }
}

// `shown` is the hand that's saved under `key` if the user may see that, and otherwise none.
pub spec fn is_hand_to_show(db: State, user: User, key: HandKey, shown: Hand?) -> Bool {
  opaque

  stored = db.hands.row(key) else return shown is none
  saved = db.parades.row((key.0, key.1)) else return shown is none
  is_revealed = saved.route.has_ended() and db.is_seated(key.0, user.id)
  if stored.owner != user.id and not is_revealed { return shown is none }
  shown is some(errands) and identical(stored, Private(stored.owner, errands))
}

fn has_seat(db: State, user: User, code: Str) -> Bool {
  db.towns.get(code) is some(town) and role_in(town, user) is not :outsider
}
