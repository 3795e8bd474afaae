// Shows a hand of errands. Each has a letter and a color, which the map repeats on its houses.
import icons { Icon }
import ../../share/errand { Errand, Outcome, Wish }
import ../../share/route { Route }
import ./landmarks { Landmark }

pub fn letter_of(position: Int) -> Str { "ABC"[position..position + 1] }

pub table icon_of(wish: Wish) -> icons.Drawing {
  :together => icons.link
  :apart    => icons.scissors
}

pub view ErrandList(errands: List<Errand>, route: Route) {
  <ul class="errands">
    for i, errand in errands key i {
      <li class="errand-{i}">
        <span class="tag">{letter_of(i)}<Icon name={icon_of(errand.wish)}/></span>
        <Wording errand={errand}/>
        <OutcomeBadge outcome={errand.outcome(route)}/>
      </li>
    }
  </ul>
}

view Wording(errand: Errand) {
  verb = if errand.wish is :together { "Keep" } else { "Cut" }

  <p>
    "{verb} "
    <b>{Landmark.at(errand.first).label}</b>
    " and "
    <b>{Landmark.at(errand.second).label}</b>
    " {errand.wish.name}"
  </p>
}

view OutcomeBadge(outcome: Outcome) {
  match outcome {
    :undecided => <span class="outcome sr-only">"Undecided"</span>
    :came_true => <span class="outcome badge success">"Came true"</span>
    :missed => <span class="outcome badge">"Missed"</span>
  }
}
