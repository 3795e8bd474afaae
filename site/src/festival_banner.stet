// Says where a town's latest festival stands.
import icons { Icon }
import ../../src/festival_view { FestivalView }

pub view FestivalBanner(festival: FestivalView) {
  progress = "Festival: parade {festival.started} of {festival.length}"

  <div class="festival-banner" role="status">
    <Icon name={icons.trophy}/>
    match festival.stage {
      :marching => <b>{progress}</b>
      :resting(leader) => <p>
        <b>{progress}</b>" has ended. "<span>"{leader.name} goes first next."</span>
      </p>
      :called_off => <p>"The festival was called off, and has no champion."</p>
      :finished => <p>"The festival has finished."</p>
    }
  </div>
}
