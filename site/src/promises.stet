// What a newcomer or a watcher is promised.
import ../../src/festival_view { FestivalNotice }
import ../../src/town_view { TownView }
import ./town_facts { are_you_sitting_out }

// Someone who is sitting out isn't promised the parade after it.
pub view Watching(town: TownView, notice: FestivalNotice) {
  <p class="waiting">
    "You're watching until this festival is over."
    if not (notice.leaves_a_parade and are_you_sitting_out(town)) { " {afterwards(notice)}" }
  </p>
}

pub fn afterwards(notice: FestivalNotice) -> Str {
  if notice.leaves_a_parade {
    "You'll be dealt into the parade after that."
  } else {
    "It's set to take the rest of this town's parades."
  }
}
