// Opening a town, and listing the ones that a user plays in.
import clock
import server/backend { User }
import ../share/grid { Grid }
import ./account
import ./state { State }
import ./town { Town, TownName }

pub data ListedTown { key code: Text, name: Text, grid: Grid, players: List<Text> }

export query mine(user: User, db: State) -> List<ListedTown> {
  db.towns.all_with_key(it => it.player, user.id).map(row => {
    town = row.value()
    players = town.players.map(id => account.name_of(db, id))
    ListedTown { code: row.key(), name: town.name, grid: town.grid, players }
  })
}

// Returns the new town's code.
export mutation open(user: User, edit db: State, name: TownName, grid: Grid) -> Text {
  var code = random_code()
  while db.towns.has(code) { code = random_code() }
  db.towns.insert(code, Town { name, grid, host: user.id, players: [user.id] })
  code
}

// A code is read aloud and typed, so it has no characters that look alike.
const code_characters = "ABCDEFGHJKMNPQRSTUVWXYZ23456789"
const code_length = 8

fn random_code() -> Text {
  var code = ""
  for _ in 0..code_length {
    code.push(code_characters[clock.random_id(code_characters.size)])
  }

  code
}
