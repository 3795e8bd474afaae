// A town as one user is shown it.
import server/backend { User }
import ../share/grid { Grid }
import ../share/limits { max_parades }
import ../share/pace { Pace }
import ./access { Role }
import ./festival_view { festival_notice, FestivalNotice, festivals_in, FestivalView }
import ./names { name_of }
import ./parade_view { ParadeView, parades_in }
import ./standings { Standing, standings_after }
import ./state { Names, State }

pub data Player { key id: Text, name: Text, is_you: Bool }

pub data TownView {
  key code: Text,
  name: Text,
  grid: Grid,
  pace: Pace,
  role: Role,
  host: Player,
  players: List<Player>,
  sitting_out: List<Text>,  // their ids
  is_locked: Bool,
  has_parades_left: Bool,            // An outsider is told this, though they're shown no parades.
  festival_notice: FestivalNotice?,  // And this, though they're shown no festivals.
  parades: List<ParadeView>,         // oldest first
  festivals: List<FestivalView>,     // oldest first
  standings: List<Standing>,
}

pub fn TownView.new(db: State, user: User, code: Text) -> TownView {
  town = access.invited_town(db, code)
  parades = parades_in(db, user, code)
  festivals = festivals_in(db, user, code, parades)
  TownView {
    code,
    name: town.name,
    grid: town.grid,
    pace: town.pace,
    role: access.role_in(town, user),
    host: Player(db.names, user, town.host),
    players: town.players.map(id => Player(db.names, user, id)),
    sitting_out: access.sitting_out(town, user),
    is_locked: town.is_locked,
    has_parades_left: db.parades.count_under(code) < max_parades,
    festival_notice: festival_notice(db, code),
    standings: standings_after(parades, festivals.flat_map(festival => festival.champions)),
    parades,
    festivals,
  }
}

pub fn Player.new(names: Names, user: User, id: Str) -> Player {
  claim result.id == id and names.row(id) == result.name and result.is_you == (id == user.id)

  Player { id, name: name_of(names, id), is_you: id == user.id }
}
