// What the page works out from a town as the server sends it.
import ../../share/limits { max_players }
import ../../src/festival_table { Line }
import ../../src/festival_view { FestivalView }
import ../../src/town_view { Player, TownView }

// ## Players

// Whether a newcomer could sit down now.
pub fn has_free_seat(town: TownView) -> Bool {
  not town.is_locked and town.players.size < max_players
}

pub fn is_marching(town: TownView, player: Player) -> Bool {
  parade = town.parades.last() else return false
  not parade.route.has_ended() and parade.marchers.any(marcher => marcher.player.id == player.id)
}

pub fn are_you_sitting_out(town: TownView) -> Bool {
  town.players.any(player => player.is_you and town.sitting_out.has(player.id))
}

// How many players a single parade or a festival would take, if it started now.
pub fn playing_count(town: TownView) -> Int {
  town.players.count(player => not town.sitting_out.has(player.id))
}

// ## Parades and festivals

// What the next parade is called, after "Start" or "Waiting for Ann to start".
pub fn next_parade_in(town: TownView) -> Text {
  if resting_festival(town) is some(festival) {
    return "parade {festival.started + 1} of {festival.length}"
  }

  if town.parades.is_empty() { "the parade" } else { "the next parade" }
}

// The festival that's between two of its parades, if one is.
pub fn resting_festival(town: TownView) -> read FestivalView? {
  latest = try town.festivals.last()
  if latest.stage is :resting(_) { latest } else { none }
}

// The festival that the parade with this number is part of, if any.
pub fn festival_of(town: TownView, number: Int) -> read FestivalView? {
  town.festivals.first_where(it => it.first_parade <= number <= latest_parade_of(it))
}

pub fn latest_parade_of(festival: FestivalView) -> Int {
  festival.first_parade + festival.started - 1
}

// The festival that has parades to start, if this player remains in it.
pub fn festival_still_to_play(town: TownView, player: Player) -> read FestivalView? {
  town.festivals.first_where(festival => {
    has_parades_to_start(festival) and remaining_in(festival).any(it => it.id == player.id)
  })
}

fn has_parades_to_start(festival: FestivalView) -> Bool {
  festival.stage is not :called_off and festival.started < festival.length
}

pub fn remaining_in(festival: FestivalView) -> List<Player> {
  festival.lines.filter(line => not has_withdrawn(line)).map(line => line.tally.player)
}

// Everyone else in a festival's table has a place.
pub fn has_withdrawn(line: Line) -> Bool { line.place is none }
