// Says where a town's latest festival stands, and celebrates its finish.
import icons { Icon }
import ../../src/festival_view { FestivalView }
import ./finale { listed }

pub view FestivalBanner(festival: FestivalView) {
  progress = "Festival: parade {festival.started} of {festival.length}"

  <div class="festival-banner" class.celebration={festival.stage is :finished} role="status">
    <Icon name={icons.trophy} class="trophy"/>
    match festival.stage {
      :marching => <b>{progress}</b>
      :resting(leader) => <p>
        <b>{progress}</b>" has ended. "<span>"{leader.name} goes first next."</span>
      </p>
      :called_off => <p>"The festival was called off, and has no champion."</p>
      :finished => <hgroup>
        <h2>{crowning(festival)}</h2>
        <p>{how_decided(festival)}</p>
      </hgroup>
    }
  </div>
}

pub fn crowning(festival: FestivalView) -> Text {
  names = festival.champions.map(player => player.name)
  match names.size {
    0 => "The festival has finished, with no champion"
    1 => "{listed(names)} is the festival's champion!"
    else => "{listed(names)} are the festival's champions!"
  }
}

pub fn how_decided(festival: FestivalView) -> Text {
  top = festival.lines[0].tally
  points = top.total.with_noun("point", "points")
  match festival.tie_break {
    some(:wins) => "A tie on {points} was broken by parades won."
    some(:parade(number)) => {
      which = if number == festival.started {
        "the latest parade"
      } else {
        "parade {number} of {festival.started}"
      }

      "A tie on {points} and on parades won was broken by points in {which}."
    }
    none if festival.champions.is_empty() => "Nobody who stayed to the end scored a point."
    none if festival.champions.size > 1 => "Level on {points}, and in every parade."
    none => "Won outright, with {points}."
  }
}
