// Tells a town's players that it will soon be deleted.
import ../../src/idle_towns
import ../../src/town_view { TownView }

pub view IdleWarning(town: TownView) {
  live hours_left = Server.idle_towns.hours_left(town.code)

  if @hours_left is some(some(hours)) {
    <p class="alert warning" role="status">
      "This town will be deleted in {time_text(hours)}. "
      if town.has_parades_left or town.parades.last()?.route.has_ended() == false {
        "Playing keeps it, so start a parade or march a block."
      } else {
        "It has had its last parade, so open a new town to play on."
      }
    </p>
  }
}

fn time_text(hours: Int) -> Text {
  if hours < 1 { return "less than an hour" }
  if hours < 48 {
    "about {hours.with_noun("hour", "hours")}"
  } else {
    "about {(hours + 12) / 24} days"
  }
}

expect [0, 1, 47, 48, 143, 168].map(time_text) == [
  "less than an hour", "about 1 hour", "about 47 hours", "about 2 days", "about 6 days",
  "about 7 days",
]
