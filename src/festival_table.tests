import ../share/route { route_of }
import ./parade_view { Marcher }

const names: List<Text> = ["Ann", "Bo", "Cy", "Di"]

fn player_at(seat: Int) -> Player { Player { id: names[seat], name: names[seat], is_you: false } }

// A parade that ended with these points, in the order of `names`.
fn scored(points: [Int]) -> ParadeView {
  seats = List.filled_by(points.size, seat => seat)
  ParadeView {
    number: 1,
    route: route_of(:village, "eeee"),
    marchers: seats.map(at => Marcher { player: player_at(at), hand: none, points: points[at] }),
    turn_count: 0,
    turns: [],
    current_player: none,
    turn_began: Moment.epoch(),
    winners: seats.filter(at => points[at] > 0 and points.max() == points[at]).map(player_at),
  }
}

// The last `withdrawn` players have withdrawn.
fn table_after(scores: List<List<Int>>, withdrawn: Int = 0) -> List<Line> {
  parades = scores.map(points => scored(points))
  tallies = List.filled_by(scores[0].size, seat => Tally(player_at(seat), parades))
  lines_of(tallies[..tallies.size - withdrawn], tallies[tallies.size - withdrawn..])
}

// Each line's place, name, points and wins.
fn summary(lines: [Line]) -> List<Text> {
  lines.map(
    line => "{line.place else 0} {line.tally.player.name} {line.tally.total} {line.tally.wins}"
  )
}

fn outcome_of(scores: List<List<Int>>) -> (Text, TieBreak?) {
  lines = table_after(scores)
  (champions_of(lines).map(player => player.name).join(" "), tie_break_in(lines))
}

test "points come first, and a tie further down decides no title" {
  scores: List<List<Int>> = [[3, 2, 1], [0, 2, 1], [2, 2, 3]]
  expect summary(table_after(scores)) == ["1 Bo 6 1", "2 Cy 5 1", "3 Ann 5 1"]
  expect outcome_of(scores) == ("Bo", none)
}

test "a tie goes to wins, and then to the latest parade that differs" {
  expect outcome_of([[2, 1], [2, 1], [0, 2], [1, 1]]) == ("Ann", some(:wins))
  expect outcome_of([[2, 1], [1, 2]]) == ("Bo", some(:parade(2)))
  expect outcome_of([[3, 0], [1, 3], [0, 1], [2, 2]]) == ("Bo", some(:wins))
  expect outcome_of([[1, 1], [0, 3], [3, 0], [2, 2]]) == ("Ann", some(:parade(3)))
}

test "players who are still level share their place, and the title if they have a point" {
  expect outcome_of([[2, 2], [1, 1]]) == ("Ann Bo", none)
  expect outcome_of([[0, 0], [0, 0]]) == ("", none)
  scores: List<List<Int>> = [[1, 1, 3], [1, 1, 0], [1, 1, 0]]
  expect summary(table_after(scores)) == ["1 Ann 3 2", "1 Bo 3 2", "3 Cy 3 1"]
  expect outcome_of(scores) == ("Ann Bo", some(:wins))
}

test "someone who withdrew is at the foot, and takes no part in a tie" {
  lines = table_after([[1, 2, 3], [1, 1, 3]], withdrawn: 1)
  expect summary(lines) == ["1 Bo 3 0", "2 Ann 2 0", "0 Cy 6 2"]
  expect champions_of(lines) == [player_at(1)]
  expect tie_break_in(table_after([[1, 1, 2], [1, 1, 0]], withdrawn: 1)) is none
}

type Points = Int where 0 <= it <= 3
type Withdrawn = Int where 0 <= it <= 2
type History = List<(Points, Points, Points, Points)> where 1 <= it.size <= 6

test "the table agrees with sorting by each test in turn" (history: History, withdrawn: Withdrawn) {
  scores: List<List<Int>> = history.map(((a, b, c, d)) => List<Int>() + [a, b, c, d])
  merits = List.filled_by(4 - withdrawn, seat => {
    own = scores.map(points => points[seat])
    wins = scores.count(points => points[seat] > 0 and points.max() == points[seat])
    [own.sum(), wins] + own.reversed()
  })

  (lines, best_first) = (table_after(scores, withdrawn), merits.sorted().reversed())
  for i, line in lines {
    seat = names.find(line.tally.player.name) else never
    expect line.tally.points == scores.map(points => points[seat])
    expect (line.place is none) == (i >= merits.size)
    if i >= merits.size { continue }
    expect merits[seat] == best_first[i]
      and line.place == 1 + (best_first.find(merits[seat]) else never)
    expect champions_of(lines).has(line.tally.player)
      == (merits[seat] == best_first[0] and merits[seat][0] > 0)
  }

  expect Set.of(lines.map(line => line.tally.player.id)).size == 4
}
