import test_tabs { css }
import server/scenarios { wait }
import ../share/route { route_of }
import ./friends { gather, set_off }
import ./main { play }
import ./parade_view { Marcher }
import ./screens { points_due, winding_route }
import ./seats
import ./users { guest, joined }

with scenarios, test_tabs

test "the standings add up the parades that have ended, even for someone who has left" {
  play(() => {
    friends = set_off()
    [ann, bo, cy] = friends.open_tabs() else never
    var rounds = List<List<Int>>()
    for number in 1..=3 {
      rounds.push([ann, bo, cy].map(points_due))
      friends.steer(winding_route)
      if number == 3 { friends.person("Cy").send(Server.seats.leave(friends.code)) }
      wait(2s)
      ann.click("Start the next parade")
      wait(2s)
    }

    friends.steer("eee")
    bo.click("Scores")
    columns = List.filled_by(4, i => bo.texts(css(".standings tbody tr > :nth-child({i + 1})")))
    expect columns[1] == ["3", "3", "3"] and columns[3] == columns[3].sorted().reversed()
    for i, name in ["Ann", "Bo", "Cy"] {
      row = columns[0].find(name) else panic("they aren't listed")
      expect columns[2][row]
        == "{rounds.count(points => points[i] > 0 and points.max() == points[i])}"
      expect columns[3][row] == "{rounds.sum(points => points[i])}"
    }

    expect bo.texts(css(".tile h3")) == ["Parade 1", "Parade 2", "Parade 3"]
  })
}

test "everyone's standing can be read, in a town that many have passed through" {
  set_time_limit(120s)
  play(() => {
    var friends = gather("Ann")
    for number in 1..=5 {
      guests = List.filled_by(5, i => guest("Guest{number}{i}"))
      for visitor in guests { friends.seat(visitor) }
      friends.start()
      friends.steer("eeee")
      for visitor in guests { visitor.send(Server.seats.leave(friends.code)) }
    }

    tab = friends.person("Ann").open_tab("{friends.address()}?section=scores")
    name_cells = css(".standings tbody tr > :first-child")
    var names = tab.texts(name_cells)
    tab.click("Next page")
    names += tab.texts(name_cells)
    expect Set.of(names).size == 26
  })
}

test "a player can look back at a parade once it has ended, and a stranger can't" {
  play(() => {
    friends = set_off()
    [ann, _, _] = friends.open_tabs() else never
    ann.click("Scores")
    expect ann.is_visible("Scores will be here once a parade has reached the eastern edge.")
    friends.steer("neeee")
    wait(2s)
    expect ann.attribute(css(".tile polyline"), "points")
      == "0,20 10,20 10,10 20,10 30,10 40,10 50,10"
    expect ann.count(css(".tile .north")) == 6
    ann.click(css(".tile"))
    expect ann.is_visible("6 houses north") and ann.count(css(".errands li")) == 9
    expect joined("Mal").open_tab(ann.address()).count(css(".errands li")) == 0
  })
}

test "points come first, and wins break a tie" {
  player = Player { id: "ann", name: "Ann", is_you: false }
  standings = [(4, 3), (5, 1), (5, 2)].map(((points, wins)) => Standing { player, points, wins })
  expect best_first(standings).map(it => (it.points, it.wins)) == [(5, 2), (5, 1), (4, 3)]
}

type Friend = ann | bo | cy | di
type Points = Int where 0 <= it <= 3
data Played { points: Map<Friend, Points>, has_ended: Bool }

// They all go by one name, so only their ids tell them apart.
fn Friend.player(self) -> Player { Player { id: @name, name: "Sam", is_you: false } }

fn Played.is_won_by(self, friend: Friend) -> Bool {
  own = @points.get(friend) else return false
  @has_ended and own > 0 and @points.all((_, points) => points <= own)
}

fn Played.shown(self) -> ParadeView {
  ParadeView {
    number: 1,
    route: route_of(:village, if @has_ended { "eeee" } else { "e" }),
    marchers: @points.keys().map(friend => Marcher {
      player: friend.player(),
      hand: none,
      points: if @has_ended { @points.get(friend) else 0 } else { none },
    }),
    turn_count: 0,
    turns: [],
    current_player: none,
    turn_began: Moment.epoch(),
    winners: Friend.all.filter(friend => @is_won_by(friend)).map(friend => friend.player()),
  }
}

test "the standings agree with adding up each friend's results" (
  history: List<Played>,
  champions: List<Friend>,
) {
  standings =
    standings_after(history.map(played => played.shown()), champions.map(friend => friend.player()))
  for friend in Friend.all {
    finished = history.filter(played => played.has_ended and played.points.has(friend))
    lines = standings.filter(standing => standing.player == friend.player())
    expect lines.size == min(finished.size, 1)
    for line in lines {
      expect line.parades == finished.size
      expect line.points == finished.sum(played => played.points.get(friend) else 0)
      expect line.wins == finished.count(played => played.is_won_by(friend))
      expect line.titles == champions.count(champion => champion == friend)
    }
  }

  for i in 1..standings.size {
    (above, below) = (standings[i - 1], standings[i])
    expect (above.points, above.wins) >= (below.points, below.wins)
  }
}
