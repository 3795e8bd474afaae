// The towns that a user plays in, for their first screen.
import server/backend { User }
import ../share/route { Route }
import ./access
import ./names { name_of }
import ./parade { Parade }
import ./state { State }

// Towns are listed in this order, so that those which need the user come first.
pub type Stage = your_turn | marching | gathering | resting

pub data ListedTown { key code: Text, name: Text, players: List<Text>, route: Route, stage: Stage }

export query mine(user: User, db: State) -> List<ListedTown> {
  listed = access.own_codes(db, user).map(code => ListedTown(db, user, code))
  listed.sorted_by(town => (Int(town.stage), town.name[..]))
}

fn ListedTown.new(db: State, user: User, code: Str) -> ListedTown {
  town = access.own_town(db, user, code)
  latest = access.latest_parade(db, user, code)
  ListedTown {
    code,
    name: town.name,
    players: town.players.map(id => name_of(db.names, id)),
    route: latest?.route else Route(town.grid),
    stage: stage_of(latest, user),
  }
}

fn stage_of(latest: Parade?, user: User) -> Stage {
  parade = latest else return :gathering
  player_id = parade.current_player() else return :resting
  if player_id == user.id { :your_turn } else { :marching }
}
