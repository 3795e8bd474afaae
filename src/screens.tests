// Reads back what a town's page shows.
import test_tabs { BrowserTab, css }
import server/scenarios { wait }

// ## Parts of the page
// Each of these first gives the page time to catch up.

// Where the festival stands, or "" if the page doesn't say.
pub fn banner(tab: BrowserTab) -> Text {
  wait(2s)
  tab.texts(css(".festival-banner")).join(" ")
}

// Each row of the tables that match `selector`, with a space between its cells.
pub fn rows(tab: BrowserTab, selector: Str = ".festival-table") -> List<Text> {
  wait(2s)
  List.filled_by(tab.count(css("{selector} tbody tr")), i => {
    row = "{selector} tbody tr:nth-child({i + 1})"
    tab.texts(css("{row} .entrant > *, {row} > :not(:has(.entrant))")).join(" ").trim()
  })
}

// The list of players, such as "Ann, Bo (you)".
pub fn seated(tab: BrowserTab) -> Text {
  wait(2s)
  tab.texts(css(".seats .player-name")).join(", ")
}

// What a player is told beside the map.
pub fn notices(tab: BrowserTab) -> List<Text> {
  wait(2s)
  tab.texts(css(".waiting"))
}

// ## Errands
// Hands are dealt at random. So these read each errand's words from the page, and score it against
// a map of the village that was worked out by hand.

pub const winding_route = "nesseene"

pub const north_of_it =
  "Bakery Library Florist Barber School Bank Forge Gallery Theater Garage Tailor"

pub fn comes_true(errand: Str) -> Bool {
  match errand.words().list() {
    ["Keep", a, "and", b, "together"] => north_of_it.contains(a) == north_of_it.contains(b)
    ["Cut", a, "and", b, "apart"] => north_of_it.contains(a) != north_of_it.contains(b)
    else => panic("that isn't an errand")
  }
}

// What the errands on a player's screen will score, if the parade takes the winding route.
pub fn points_due(tab: BrowserTab) -> Int {
  tab.texts(css(".errands p")).count(it => comes_true(it))
}
