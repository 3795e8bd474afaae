// Opening a town, looking at it and closing it.
import calls
import clock
import server/backend { Now, Tx, User }
import ../share/grid { Grid }
import ../share/pace { Pace }
import ./access
import ./festival_view { are_festivals_to_show }
import ./idle_guests
import ./idle_towns
import ./parade_view { are_parades_to_show, names_its_players }
import ./seats
import ./state { State }
import ./town { Town, TownName }
import ./town_view { TownView }

export query show(user: User, db: State, code: Text) -> TownView {
  claim succeeds == (db.towns.row(code) is not none)
  claim if succeeds {
    db.towns.row(code)?.players == result.players.map(player => player.id)
  }

  claim if succeeds {
    every id: Text {
      result.sitting_out.has(id) == (db.is_seated(code, user.id) and db.is_sitting_out(code, id))
    }
  }

  claim if succeeds { are_parades_to_show(db, user, code, result.parades) }
  claim if succeeds {
    every shown in result.parades { names_its_players(shown, db.names, user) }
  }

  claim if succeeds {
    are_festivals_to_show(db, user, code, result.parades, result.festivals)
  }

  TownView(db, user, code)
}

// Returns the code that someone has typed, as it's written in an address.
export query find(_user: User, db: State, code: Text) -> Text {
  tidied = code.replace(" ", "").upper_ascii()
  _ = access.invited_town(db, tidied)
  tidied
}

const max_hosted_towns = 10

// Returns the new town's code.
export mutation open(
  user: User,
  edit db: State,
  now: Now,
  name: TownName,
  grid: Grid,
  pace: Pace,
) -> Text {
  claim never uses access.hand

  if access.hosted_count(db, user) >= max_hosted_towns {
    fail calls.invalid(
      "You can't open a town while you host {max_hosted_towns} or more. Close one first."
    )
  }

  seats.check_room_for_town(db, user)
  var code = random_code()
  while db.towns.has(code) { code = random_code() }
  expires = now + idle_towns.life_unplayed
  db.towns.insert(code, Town { name, grid, pace, host: user.id, players: [user.id], expires })
  code
}

export mutation close(user: User, edit db: State, edit tx: Tx, code: Text) {
  town = access.hosted_town(db, user, code)
  delete(edit db, edit tx, code, town)
}

pub fn delete(edit db: State, edit tx: Tx, code: Text, town: Town) {
  idle_guests.check_later(edit db.guest_checks, town.players, tx.now)
  tx.allow_when_full()  // Those rows mustn't stop a town from going.
  db.towns.remove(code)
  _ = db.parades.remove_range(:under(code))
  _ = db.festivals.remove_range(:under(code))
  _ = db.hands.remove_range(:under(code))
}

// A code is read aloud and typed, so it has no characters that look alike.
const code_characters = "ABCDEFGHJKMNPQRSTUVWXYZ23456789"
const code_length = 8

fn random_code() -> Text {
  var code = ""
  for _ in 0..code_length {
    code.push(code_characters[clock.random_id(code_characters.size)])
  }

  code
}
