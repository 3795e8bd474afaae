// Errands, and how they're scored.
import json { Json }
import ./grid { House }
import ./route { Route }

pub type Wish = together | apart
pub type Outcome = undecided | came_true | missed

pub data Errand { first: House, second: House, wish: Wish } where first != second

pub Errand is Json

pub const errands_per_hand = 3

pub type Hand = List<Errand> where it.size == errands_per_hand

pub fn Errand.names(self, house: House) -> Bool { house == @first or house == @second }

pub fn Errand.outcome(self, route: Route) -> Outcome {
  first_side = route.side_of(@first) else return :undecided
  second_side = route.side_of(@second) else return :undecided
  if (first_side == second_side) == (@wish is :together) { :came_true } else { :missed }
}

pub fn score(errands: [Errand], route: Route) -> Int {
  claim result == errands.count(errand => is_granted(errand, route))

  errands.count(errand => errand.outcome(route) is :came_true)
}

spec fn is_granted(errand: Errand, route: Route) -> Bool {
  sides = (route.side_of(errand.first), route.side_of(errand.second))
  match errand.wish {
    :together => sides is (some(:north), some(:north)) | (some(:south), some(:south))
    :apart => sides is (some(:north), some(:south)) | (some(:south), some(:north))
  }
}
