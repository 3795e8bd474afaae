// What a newcomer, a watcher or a player who sits out is promised. The views only show these
// sentences, and none of them chooses its own.
import ../../share/limits { max_parades, max_players }
import ../../src/town_view { Player, TownView }
import ./town_facts {
  are_you_sitting_out, festival_still_to_play, has_free_seat, is_marching, next_parade_in,
  remaining_in, resting_festival,
}

// What a town has left for someone who isn't in the parade or the festival that's under way.
type Outlook =
  | next_parade
  | parade_after_festival
  | festival_takes_the_rest
  | last_parade_in_festival  // The town's last parade has started, and is a festival's.
  | last_parade              // It has started, and no festival is under way.

fn outlook_of(town: TownView) -> Outlook {
  outlook_given(town.festival_notice?.leaves_a_parade, town.has_parades_left)
}

// The first column is none unless a festival is under way.
table outlook_given(festival_leaves_a_parade: Bool?, has_parades_left: Bool) -> Outlook {
  none        | true  => :next_parade
  none        | false => :last_parade
  some(true)  | _     => :parade_after_festival
  some(false) | true  => :festival_takes_the_rest
  some(false) | false => :last_parade_in_festival
}

const dealt_in_after = "You'll be dealt into the parade after that."
const takes_the_rest = "It's set to take the rest of this town's parades."

// ## A newcomer, who has no seat yet

// The invitation's paragraphs.
pub fn to_newcomer(town: TownView) -> List<Text> {
  outlook = outlook_of(town)
  about_seats: Text = if has_free_seat(town) {
    offer(outlook, town.host.name)
  } else if town.is_locked {
    "The host has locked the seats."
  } else {
    "All {max_players} seats are taken. You can join here if one comes free."
  }

  news(outlook) + [about_seats]
}

const festival_news =
  "A festival is under way, and anyone who sits down now watches until it's over."

const last_parade_news = "Parade {max_parades} is this town's last."

table news(outlook: Outlook) -> List<Text> {
  :next_parade             => []
  :parade_after_festival   => [festival_news]
  :festival_takes_the_rest => [festival_news]
  :last_parade_in_festival => [festival_news, last_parade_news]
  :last_parade             => [last_parade_news]
}

fn offer(outlook: Outlook, host: Str) -> Text {
  match outlook {
    :next_parade => "Take a seat, and you'll be dealt into {host}'s next parade."
    :parade_after_festival => "You can take a seat to watch it. {dealt_in_after}"
    :festival_takes_the_rest | :last_parade_in_festival =>
      "You can take a seat to watch it. {takes_the_rest}"
    :last_parade => "You can still take a seat, to watch it and read the scores."
  }
}

// ## Someone with a seat

// For someone who isn't in the parade or the festival that's under way.
pub fn to_watcher(town: TownView) -> Text? { watching(outlook_of(town), are_you_sitting_out(town)) }

const until_next = "You're watching this parade, and will be dealt into the next."
const until_over = "You're watching until this festival is over."
const watching_last = "You're watching this parade, which is the town's last."

// Someone who is sitting out is promised no parade.
table watching(outlook: Outlook, is_sitting_out: Bool) -> Text? {
  :next_parade             | false => until_next
  :next_parade             | true  => none
  :parade_after_festival   | false => "{until_over} {dealt_in_after}"
  :parade_after_festival   | true  => until_over
  :festival_takes_the_rest | _     => "{until_over} {takes_the_rest}"
  :last_parade_in_festival | _     => watching_last
  :last_parade             | _     => watching_last
}

// For anyone, while no parade is under way. The host has buttons in place of being told to wait.
pub fn between_parades(town: TownView) -> List<Text> {
  is_host = town.role is :host
  if resting_festival(town) is some(festival) {
    var lines = List<Text>()
    if not is_host {
      lines.push("Waiting for {town.host.name} to start {next_parade_in(town)}.")
    }

    is_playing = remaining_in(festival).any(player => player.is_you)
    if not is_playing and to_watcher(town) is some(promise) { lines.push(promise) }
    return lines
  }

  if not town.has_parades_left {
    return ["That was this town's last parade. Open a new town to play on."]
  }

  if is_host or are_you_sitting_out(town) { return [] }
  ["Waiting for {town.host.name} to start {next_parade_in(town)}."]
}

// This goes with the button that deals them in again, as well as anything above.
pub fn to_player_sitting_out(town: TownView, you: Player) -> Str {
  if festival_still_to_play(town, you) is not none {
    "You're sitting out once this festival is over. Until then, you're still in all its parades."
  } else if is_marching(town, you) {
    "You're sitting out once this parade ends. Until then, you still take your turns."
  } else {
    "You're sitting out, so you watch the parades and get no errands."
  }
}
