// Sitting out, through the server's calls.
import tasks
import server/scenarios { TestClient, kill }
import ./account { joined }
import ./friends { Friends, gather, refusal, seen_by }
import ./main { play }
import ./seats

with scenarios

// The names of those who are sitting out, as far as this person is told.
fn sitters(viewer: TestClient, code: Str) -> List<Text> {
  town = seen_by(viewer, code)
  town.players.filter(player => town.sitting_out.has(player.id)).map(player => player.name)
}

test "sitting out is a player's own choice, which outlasts a restart and goes with their seat" {
  play(() => {
    (friends, di) = (gather(), joined("Di"))
    Friends { ann, bo, cy, code } = friends
    ann.send(Server.seats.set_locked(code, true))
    invitation = seen_by(di, code)
    for _ in 0..2 { friends.sit_out(bo) }
    for player in friends.all() { expect sitters(player, code) == ["Bo"] }

    // The call names nobody, so the host's is only about the host.
    friends.deal_in(ann)
    expect sitters(cy, code) == ["Bo"]
    friends.sit_out(ann)
    expect sitters(cy, code) == ["Ann", "Bo"]
    friends.deal_in(ann)

    expect refusal(di, Server.seats.set_sitting_out(code, true))
      == "You aren't playing in this town."
    expect seen_by(di, code) == invitation

    kill()
    scenarios.start([])
    expect sitters(ann, code) == ["Bo"]
    ann.send(Server.seats.set_locked(code, false))
    if each(true, false) {
      bo.send(Server.seats.leave(code))
    } else {
      ann.send(Server.seats.remove(code, seen_by(ann, code).players[1].id))
    }

    bo.send(Server.seats.join(code))
    expect sitters(ann, code).is_empty()
  })
}

test "one request deals a player in, however often they asked to sit out" {
  play(() => {
    friends = gather()
    for _ in 0..7 { friends.sit_out(friends.bo) }
    friends.deal_in(friends.bo)
    expect sitters(friends.ann, friends.code).is_empty()
  })
}

test "players who choose at the same time each get their own way" {
  play(() => {
    friends = gather()
    (players, code) = (friends.all(), friends.code)
    friends.sit_out(friends.ann)
    answers = simulate(only: [], () => {
      tasks.map_index(3, i => refusal(players[i], Server.seats.set_sitting_out(code, i > 0)))
    })

    expect answers == ["", "", ""] and sitters(friends.ann, code) == ["Bo", "Cy"]
  })
}

test "those who sit out still fill their seats" {
  play(() => {
    friends = gather()
    for name in ["Di", "Ed", "Flo"] { joined(name).send(Server.seats.join(friends.code)) }
    for player in [friends.bo, friends.cy] { friends.sit_out(player) }
    expect refusal(joined("Gus"), Server.seats.join(friends.code))
      == "Every seat in this town is taken."
  })
}
