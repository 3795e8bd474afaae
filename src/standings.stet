// The running score across a town's parades.
import ./parade_view { ParadeView }
import ./town_view { Player }

pub data Standing {
  player: Player,
  parades: Int = 0,
  wins: Int = 0,
  points: Int = 0,
  titles: Int = 0,
}

// Lists everyone who has finished a parade, best first, even if they've since left. `champions` has
// a player once for each of their titles.
pub fn standings_after(parades: [ParadeView], champions: [Player]) -> List<Standing> {
  var by_player = Map<Text, Standing>()
  for parade in parades {
    for marcher in parade.marchers {
      points = marcher.points else continue
      player = marcher.player
      edit standing = by_player.get_or_insert(player.id, Standing { player })
      standing.parades += 1
      standing.points += points
      if parade.winners.has(player) { standing.wins += 1 }
    }
  }

  for id, edit standing in by_player { standing.titles = champions.count(it => it.id == id) }
  best_first(by_player.values())
}

fn best_first(standings: [Standing]) -> List<Standing> {
  standings.sorted_by(standing => (-standing.points, -standing.wins))
}
