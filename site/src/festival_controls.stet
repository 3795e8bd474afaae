// Starting a festival, going on with it, leaving it or calling it off, and what a watcher is told.
import icons { Icon }
import widgets/dialog
import ../../share/limits { max_rounds, min_players }
import ../../src/festival_view { FestivalNotice, FestivalView }
import ../../src/festivals { Withdrawal }
import ../../src/town_view { Player, TownView }
import ./sitting_out { are_you_sitting_out, playing_count }

// The festival that the parade with this number is part of, if any.
pub fn festival_of(town: TownView, number: Int) -> read FestivalView? {
  town.festivals.first_where(it => it.first_parade <= number < it.first_parade + it.started)
}

// The festival that has parades yet to start, if this player remains in it.
pub fn open_festival_of(town: TownView, player: Player) -> read FestivalView? {
  town.festivals.first_where(festival => {
    festival.stage is not :called_off
      and festival.started < festival.length
      and festival.lines.any(line => line.tally.player.id == player.id and line.place is not none)
  })
}

pub view FestivalForm(town: TownView) {
  <form
    class="card festival-form"
    on.submit={await Server.festivals.start(town.code, town.parades.size + 1, form)}
  >
    <h2>"Or play a festival"</h2>
    <label>
      "Rounds"
      <select name="rounds" value="1">
        for rounds in 1..=max_rounds {
          <option value="{rounds}">
            "{rounds.with_noun("round", "rounds")}, with {rounds * playing_count(town)} parades"
          </option>
        }
      </select>
      <small>"Everyone goes first once per round, and the top player is champion."</small>
    </label>
    <button><Icon name={icons.trophy}/>"Start a festival"</button>
  </form>
}

// What happens next, between a festival's parades.
pub view NextInFestival(town: TownView, festival: FestivalView) {
  next = "parade {festival.started + 1} of {festival.length}"
  is_playing = festival.lines.any(line => line.tally.player.is_you and line.place is not none)

  if town.role is :host {
    <button
      class="primary"
      on.click={await Server.festivals.start_next(town.code, town.parades.size + 1)}
    >
      <Icon name={icons.drum}/>"Start {next}"
    </button>
    <button class="call-off" on.click={call_off(town.code, festival.first_parade)}>
      "Call off the festival"
    </button>
  } else {
    <p class="waiting">"Waiting for {town.host.name} to start {next}."</p>
  }
  if not is_playing and town.festival_notice is some(notice) {
    <Watching town={town} notice={notice}/>
  }
}

// This is outside the view, which goes as soon as the festival is over.
action call_off(code: Text, first_parade: Int) {
  skip if running

  detail = "It will have no champion. The points so far stay in the standings."
  if await dialog.confirm(
    "Call off the festival?",
    detail,
    accept: "Call it off",
    decline: "Play on",
    is_destructive: true,
  ) {
    await Server.festivals.call_off(code, first_parade)
  }
}

// What giving up this player's seat would cost, as far as the page knows.
pub fn withdrawal_of(town: TownView, player: Player) -> Withdrawal? {
  festival = try open_festival_of(town, player)
  remaining = festival.lines.count(line => line.place is not none)
  Withdrawal { first_parade: festival.first_parade, calls_it_off: remaining <= min_players }
}

// Asks the player who is leaving, or the host who is removing them.
pub fn agrees_to_withdraw(withdrawal: Withdrawal, player: Player) -> Bool {
  (question, who, accept, decline) = if player.is_you {
    ("Leave this town?", "You", "Leave and withdraw", "Stay")
  } else {
    ("Remove {player.name}?", "They", "Remove them", "Keep them")
  }

  var detail = "{who}'d withdraw from the festival for good, and couldn't be champion."
  if withdrawal.calls_it_off {
    detail += " With only one player left, it would be called off."
  }

  await dialog.confirm(question, detail, accept: accept, decline: decline, is_destructive: true)
}

// Someone who is sitting out isn't promised the parade after it.
pub view Watching(town: TownView, notice: FestivalNotice) {
  <p class="waiting">
    "You're watching until this festival is over."
    if not (notice.leaves_a_parade and are_you_sitting_out(town)) { " {afterwards(notice)}" }
  </p>
}

pub fn afterwards(notice: FestivalNotice) -> Str {
  if notice.leaves_a_parade {
    "You'll be dealt into the parade after that."
  } else {
    "It's set to take the rest of this town's parades."
  }
}
