// Who may see and do what. Queries and mutations get their rows from these functions, and don't
// test the user themselves.
import calls
import server/backend { User }
import ./state { State }
import ./town { Town }

// An outsider has the town's code, but no seat.
pub type Role = outsider | player | host

pub fn role_in(town: Town, user: User) -> Role {
  if town.host == user.id { return :host }
  if town.players.has(user.id) { :player } else { :outsider }
}

// A code is an invitation, so whoever has it may see the town's name and players.
pub fn invited_town(db: State, code: Str) -> Town {
  db.towns.get(code) else fail calls.not_found("No town has that code. It may have been closed.")
}

pub fn own_town(db: State, user: User, code: Str) -> Town {
  town = invited_town(db, code)
  if role_in(town, user) is :outsider { fail calls.forbidden("You aren't playing in this town.") }
  town
}

pub fn hosted_town(db: State, user: User, code: Str) -> Town {
  town = own_town(db, user, code)
  if role_in(town, user) is not :host { fail calls.forbidden("Only the host can do that.") }
  town
}

pub fn own_codes(db: State, user: User) -> List<Text> {
  db.towns.all_with_key(it => it.player, user.id).keys()
}
