// A festival as those with a seat are shown it, and the little that anyone else is told.
import server/backend { User }
import ../share/limits { max_parades }
import ./access
import ./festival { Festival }
import ./festival_table { champions_of, Line, lines_of, Tally, tie_break_in, TieBreak }
import ./parade_view { ParadeView }
import ./state { Names, State }
import ./town_view { Player }

pub type FestivalStage = marching | resting(next_leader: Player) | finished | called_off

pub data FestivalView {
  key first_parade: Int,  // that parade's number in the town
  stage: FestivalStage,
  started: Int,  // how many of its parades have started
  length: Int,   // how many it has in all, as things stand
  lines: List<Line>,
  champions: List<Player>,
  tie_break: TieBreak?,
}

// Lists a town's festivals, oldest first. They're scored from the parades that the user is shown,
// so they can't give away any more than those do.
pub fn festivals_in(
  db: State,
  user: User,
  code: Text,
  parades: [ParadeView],
) -> List<FestivalView> {
  access.festivals(db, user, code)
    .map(((key, festival)) => { FestivalView(db.names, user, key.1, festival, parades) })
}

fn FestivalView.new(
  names: Names,
  user: User,
  first: Int,
  festival: Festival,
  parades: [ParadeView],
) -> FestivalView {
  started = festival.leaders.size
  own = parades.filter(parade => first <= parade.number < first + started)
  tallies = festival.players.map(id => Tally(Player(names, user, id), own))
  lines = lines_of(
    tallies.filter(tally => festival.remaining.has(tally.player.id)),
    tallies.filter(tally => not festival.remaining.has(tally.player.id)),
  )

  stage = stage_of(names, user, festival, own)
  FestivalView {
    first_parade: first,
    started,
    length: festival.length(),
    champions: if stage is :finished { champions_of(lines) } else { [] },
    tie_break: if stage is :finished { tie_break_in(lines) } else { none },
    stage,
    lines,
  }
}

fn stage_of(names: Names, user: User, festival: Festival, own: [ParadeView]) -> FestivalStage {
  if festival.is_called_off { return :called_off }
  if own.any(parade => not parade.route.has_ended()) { return :marching }
  leader = festival.next_leader() else return :finished
  :resting(Player(names, user, leader))
}

// All that a newcomer is told of a festival that's under way.
pub data FestivalNotice { leaves_a_parade: Bool }

pub fn festival_notice(db: State, code: Text) -> FestivalNotice? {
  (key, festival) = copy (try db.festivals.all().under(code).to_list().last())
  last = key.1 + festival.length() - 1
  is_over = festival.is_called_off or db.parades.get((code, last))?.route.has_ended() == true
  if is_over { none } else { FestivalNotice { leaves_a_parade: last < max_parades } }
}
