// A festival as those with a seat are shown it, and the little that anyone else is told.
import server/backend { User }
import ../share/limits { max_parades }
import ./access
import ./festival { Festival }
import ./festival_table {
  adds_up, are_champions, champions_of, Line, lines_of, Tally, tie_break_in, TieBreak,
}
import ./parade_view { ParadeView }
import ./state { Names, ParadeKey, State }
import ./town_view { Player }

pub type FestivalStage = marching | resting(next_leader: Player) | finished | called_off

pub data FestivalView {
  key first_parade: Int,  // that parade's number in the town
  stage: FestivalStage,
  started: Int,  // how many of its parades have started
  length: Int,   // how many it has in all, as things stand
  lines: List<Line>,
  champions: List<Player>,
  tie_break: TieBreak?,
}

// Lists a town's festivals, oldest first. They're scored from the parades that the user is shown,
// so they can't give away any more than those do.
pub fn festivals_in(
  db: State,
  user: User,
  code: Text,
  parades: [ParadeView],
) -> List<FestivalView> {
  claim are_festivals_to_show(db, user, code, parades, result)

  describe_all(db.names, user, access.festivals(db, user, code), parades)
}

// This isn't given the State, so the proof in secrecy.stet needn't look inside it.
fn describe_all(
  names: Names,
  user: User,
  festivals: [(ParadeKey, Festival)],
  parades: [ParadeView],
) -> List<FestivalView> {
  claim result.size == festivals.size
  claim every i in 0..result.size {
    result[i].first_parade == festivals[i].0.1 and describes(result[i], festivals[i].1, parades)
  }

  List.filled_by(
    festivals.size,
    i => FestivalView(names, user, festivals[i].0.1, festivals[i].1, parades),
  )
}

fn FestivalView.new(
  names: Names,
  user: User,
  first: Int,
  festival: Festival,
  parades: [ParadeView],
) -> FestivalView {
  claim result.first_parade == first and describes(result, festival, parades)

  own = parades.filter(parade => first <= parade.number < festival.next_parade(first))
  tallies = festival.players.map(id => Tally(Player(names, user, id), own))
  lines = lines_of(
    tallies.filter(tally => festival.remaining.has(tally.player.id)),
    tallies.filter(tally => not festival.remaining.has(tally.player.id)),
  )

  stage = stage_of(names, user, festival, own)
  FestivalView {
    first_parade: first,
    started: festival.parades_started(),
    length: festival.length(),
    champions: if stage is :finished { champions_of(lines) } else { [] },
    tie_break: if stage is :finished { tie_break_in(lines) } else { none },
    stage,
    lines,
  }
}

fn stage_of(names: Names, user: User, festival: Festival, own: [ParadeView]) -> FestivalStage {
  if festival.is_called_off { return :called_off }
  if own.any(parade => not parade.route.has_ended()) { return :marching }
  leader = festival.next_leader() else return :finished
  :resting(Player(names, user, leader))
}

// All that a newcomer is told of a festival that's under way.
pub data FestivalNotice { leaves_a_parade: Bool }

pub fn festival_notice(db: State, code: Text) -> FestivalNotice? {
  (key, festival) = copy (try db.festivals.all().under(code).to_list().last())
  if not is_under_way(db, key, festival) { return none }
  FestivalNotice { leaves_a_parade: festival.final_parade(key.1) < max_parades }
}

// This lasts until its final parade ends, and so outlasts `Festival.has_parades_to_start`.
fn is_under_way(db: State, key: ParadeKey, festival: Festival) -> Bool {
  (code, first) = key
  not festival.is_called_off
    and db.parades.get((code, festival.final_parade(first)))?.route.has_ended() != true
}

// ## What the claims mean

// Someone with a seat is shown each of the town's festivals, truly, and anyone else is shown none.
pub spec fn are_festivals_to_show(
  db: State,
  user: User,
  code: Text,
  parades: [ParadeView],
  views: [FestivalView],
) -> Bool {
  if not db.is_seated(code, user.id) { return views.is_empty() }
  every shown in views {
    db.festivals.row((code, shown.first_parade)) is some(saved) and describes(shown, saved, parades)
  }
    and every first: Int {
      db.festivals.row((code, first)) is none or any shown in views { shown.first_parade == first }
    }
}

spec fn describes(shown: FestivalView, festival: Festival, parades: [ParadeView]) -> Bool {
  first = shown.first_parade
  own = parades.filter(parade => first <= parade.number < first + festival.leaders.size)
  is_finished = festival.is_played_out() and every parade in own { parade.route.has_ended() }
  (shown.stage is :finished) == is_finished
    and every id in festival.players {
      any line in shown.lines { line.tally.player.id == id }
    }
    and every line in shown.lines {
      adds_up(line.tally, own)
        and festival.players.has(line.tally.player.id)
        and (line.place is none) != festival.remaining.has(line.tally.player.id)
    }
    and if is_finished {
      are_champions(shown.champions, shown.lines)
    } else {
      shown.champions.is_empty()
    }
}
