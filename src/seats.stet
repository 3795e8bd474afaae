// Taking a seat in a town, and giving one up.
import calls
import server/backend { User }
import ../share/limits { max_players }
import ./access
import ./state { State }
import ./town { Town }

// This bounds the work of listing someone's towns, which is done again after every move.
const max_towns_per_user = 50

pub fn check_room_for_town(db: State, user: User) {
  if access.own_codes(db, user).size >= max_towns_per_user {
    fail calls.invalid("You're already in {max_towns_per_user} towns. Leave or close one first.")
  }
}

export mutation join(user: User, edit db: State, code: Text) {
  town = access.invited_town(db, code)
  if access.role_in(town, user) is not :outsider { return }
  if town.players.size >= max_players { fail calls.invalid("Every seat in this town is taken.") }
  check_room_for_town(db, user)
  db.towns.put(code, Town { ..town, players: town.players + [user.id] })
}

export mutation leave(user: User, edit db: State, code: Text) {
  town = access.own_town(db, user, code)
  unseat(edit db, user, code, town, user.id)
}

export mutation remove(user: User, edit db: State, code: Text, player_id: Text) {
  town = access.hosted_town(db, user, code)
  unseat(edit db, user, code, town, player_id)
}

fn unseat(edit db: State, user: User, code: Str, town: Town, player_id: Text) {
  if player_id == town.host {
    fail calls.invalid("The host can't leave, but can close the town.")
  }

  if access.parades(db, user, code).any(((_, parade)) => parade.is_marching(player_id)) {
    fail calls.invalid("Nobody in a parade can leave until it has ended.")
  }

  var players = copy town.players
  _ = players.remove(players.find(player_id) else return)
  db.towns.put(code, Town { ..town, players })
}
