// The players are named after their positions.
fn winners_with(points: [Int?]) -> List<Text> {
  marchers = List.filled_by(points.size, i => {
    Marcher {
      player: Player { id: "{i}", name: "{i}", is_you: false },
      hand: none,
      points: points[i],
    }
  })

  winners_among(marchers).map(player => player.name)
}

test "those with the most points win, if they have any" {
  expect winners_with([1, 3, 2]) == ["1"]
  expect winners_with([2, 0, 2]) == ["0", "2"]
  expect winners_with([0, 0]).is_empty()
  expect winners_with([none, none]).is_empty()
}
