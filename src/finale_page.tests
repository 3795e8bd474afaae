// The end of a parade, through the page.
import test_tabs { BrowserTab, css }
import server/scenarios { wait }
import ./friends { Friends, set_off }
import ./main { play }
import ./screens { comes_true, north_of_it, points_due, winding_route }

with scenarios, test_tabs

const village = """
  Bakery Library Florist Barber   School
  Bank   Clinic  Forge   Gallery  Theater
  Chapel Mill    Garage  Tailor   Grocer
  Vet    Museum  Post    Pizzeria Jeweler
  """

fn expect_marked(tab: BrowserTab, errands: [Text]) {
  for i, errand in errands {
    words = errand.words().list()
    for name in [words[1], words[3]] {
      at = village.words().list().find(name) else panic("that isn't in the village")
      place = "translate({at % 5 * 100} {at / 5 * 100})"
      expect tab.texts(css(".mark[transform='{place}']")) == ["ABC"[i..i + 1]]
    }
  }
}

test "the two halves are colored when the parade ends, and not before" {
  play(() => {
    friends = set_off()
    [ann, _, _] = friends.open_tabs() else never
    friends.steer("nesseen")
    wait(1s)
    expect ann.count(css(".lot.north, .lot.south, .result")) == 0
    friends.steer("e")
    wait(1s)
    expect ann.texts(css(".lot.north")).join(" ") == north_of_it
    expect ann.count(css(".lot.south")) == 9
    expect ann.texts(css(".halves span")) == ["11 houses north", "9 houses south"]
  })
}

// This plays several parades, since the players may all tie in any one of them.
test "the end reveals the errands that each player held, and scores them" {
  play(() => {
    friends = set_off()
    [ann, bo, cy] = friends.open_tabs() else never
    for _ in 0..4 {
      expect_fair_ending(friends, ann, bo, cy)
      ann.click("Start the next parade")
      wait(2s)
    }
  })
}

fn expect_fair_ending(friends: Friends, ann: BrowserTab, bo: BrowserTab, cy: BrowserTab) {
  hands = [ann, bo, cy].map(tab => tab.texts(css(".errands p")))
  points = [ann, bo, cy].map(points_due)
  expect_marked(bo, hands[1])
  friends.steer(winding_route)
  wait(2s)

  expect_marked(bo, hands[1])
  expect bo.texts(css(".points"))
    == points.sorted().reversed().map(it => it.with_noun("point", "points"))
  for i, name in ["Ann", "Bo", "Cy"] {
    bo.click("Map {name}'s errands")
    outcomes = hands[i].map(it => Text(if comes_true(it) { "Came true" } else { "Missed" }))
    expect bo.texts(css(".chosen .errands p")) == hands[i]
    expect bo.texts(css(".chosen .outcome")) == outcomes
    expect bo.has_text(css(".chosen .points"), "{points[i]} point")
    expect bo.has_text(css(".headline h2"), name) == (points[i] > 0 and points.max() == points[i])
    expect_marked(bo, hands[i])
  }
}
