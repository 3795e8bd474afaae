const everyone: List<Text> = ["ann", "bo", "cy", "di", "ed", "flo"]

test "a withdrawal drops the parades that the player had yet to lead" {
  var festival = Festival(everyone[..3], 2).advanced()
  expect festival.length() == 6
  festival = festival.without("bo")
  expect festival.length() == 5
  while festival.has_parades_to_start() { festival = festival.advanced() }
  expect festival.leaders == ["ann", "bo", "cy", "ann", "cy"] and not festival.is_called_off
}

test "a withdrawal can finish it, unless that leaves just one player" {
  of_three = Festival(everyone[..3], 1).advanced().without("cy")
  expect not of_three.has_parades_to_start() and not of_three.is_called_off
  of_two = Festival(everyone[..2], 1).without("bo")
  expect not of_two.has_parades_to_start() and of_two.is_called_off
}

test "its parades are numbered on from its first" {
  festival = Festival(everyone[..3], 2).advanced()
  expect (festival.latest_parade(5), festival.next_parade(5), festival.final_parade(5))
    == (6, 7, 10)
  expect festival.without("bo").final_parade(5) == 9
}

type Count = Int where 2 <= it <= 6
type Position = Int where 0 <= it < 6

// Each item of `gaps` has those who leave before the next parade.
test "it agrees with a list of the parades to come" (
  count: Count,
  rounds: Rounds,
  gaps: List<List<Position>>,
) {
  players = everyone[..count]
  var festival = Festival(players, rounds)
  var to_lead = List.filled_by(count * rounds - 1, i => copy players[(i + 1) % count])
  var staying: List<Text> = players, started = 1
  while not to_lead.is_empty() {
    for position in gaps.get(started - 1) else [] {
      festival = festival.without(everyone[position])
      to_lead.retain(id => id != everyone[position])
      staying.retain(id => id != everyone[position])
    }

    expect festival.is_called_off == (staying.size < 2)
    if staying.size < 2 { break }
    expect festival.length() == started + to_lead.size
    if to_lead.is_empty() { break }
    leader = to_lead.remove(0)
    first = staying.find(leader) else never
    expect festival.next_leader() == leader
    expect festival.remaining == staying[first..] + staying[..first]
    festival = festival.advanced()
    started += 1
  }

  expect festival.next_leader() is none
}
