import tasks
import server/scenarios { anonymous, kill }
import ../share/errand { Hand }
import ../share/pace { Pace }
import ../share/route { route_of }
import ./friends { Friends, gather, latest, next_turn, open_village, refusal, seen_by, set_off }
import ./main { play }
import ./seats
import ./towns
import ./users { joined }

with scenarios

test "only the host starts a parade, with a friend, and one at a time" {
  play(() => {
    Friends { people: [ann, bo, ..], code } = gather() else never
    expect refusal(ann, Server.parades.start(open_village(ann), 1))
      == "Invite at least one friend first."
    expect refusal(bo, Server.parades.start(code, 1)) == "Only the host can do that."
    ann.send(Server.parades.start(code, 1))
    expect refusal(ann, Server.parades.start(code, 2)) == "Let this parade finish first."
    for number in [1, 3, 0, Int.min_value(), Int.max_value()] {
      expect refusal(ann, Server.parades.start(code, number)).starts_with("That isn't the next")
    }
  })
}

test "only the current player can extend the parade" {
  play(() => {
    Friends { people: players, code } = set_off()
    (ann, bo, stranger) = (players[0], players[1], joined("Mal"))
    for current in [0, 1, 2, 0] {
      east = Server.parades.march(next_turn(ann, code), :east)
      expect refusal(players[(current + 1) % 3], east) == "It isn't your turn."
      expect refusal(players[(current + 2) % 3], east) == "It isn't your turn."
      expect refusal(stranger, east) == "You aren't playing in this town."
      expect anonymous().send(east) fails e and e.kind is :signed_out
      players[current].send(east)
    }

    expect refusal(bo, Server.parades.march(next_turn(bo, code), :north))
      == "This parade has ended."
  })
}

test "in a city, even the shortest parade gives each of six players a turn" {
  play(() => {
    names: List<Text> = ["Ann", "Bo", "Cy", "Di", "Ed", "Flo"]
    friends = Friends(names.map(name => joined(name)), "Borchester", :city)
    friends.start()
    friends.steer("eeeeee")
    parade = latest(friends.person("Flo"), friends.code)
    expect parade.route == route_of(:city, "eeeeee") and parade.current_player is none
    expect parade.turns.map(turn => turn.player.name) == names
  })
}

test "a move onto the boundary or a used corner is refused, and doesn't cost the turn" {
  play(() => {
    friends = set_off()
    friends.steer("n")
    (bo, turn) = (friends.person("Bo"), next_turn(friends.person("Bo"), friends.code))
    expect refusal(bo, Server.parades.march(turn, :north))
      == "The parade has to stay off the town's boundary."
    expect refusal(bo, Server.parades.march(turn, :south))
      == "The parade has already passed that corner."
    bo.send(Server.parades.march(turn, :east))
  })
}

test "a move from a stale screen is refused, even when the turn has come round again" {
  play(() => {
    friends = set_off()
    stale = Server.parades.march(next_turn(friends.person("Ann"), friends.code), :east)
    friends.steer("nes")
    expect refusal(friends.person("Ann"), stale)
      == "The parade has moved on since then. Take another look."
  })
}

test "of several moves that are sent at once, just one of the current player's is made" {
  play(() => {
    Friends { people: [ann, bo, ..], code } = set_off() else never
    (turn, senders) = (next_turn(ann, code), [ann, bo])
    answers = simulate(only: [], () => {
      tasks.map_index(
        6,
        i => refusal(senders[i / 3], Server.parades.march(turn, Direction.all[i % 3])),
      )
    })

    expect answers.count(answer => answer == "") == 1
    expect latest(ann, code).turns.size == 1 and answers[..3].has("")
  })
}

test "a move is made once, even if the server crashes or its disk fails" {
  play(() => {
    Friends { people: [ann, ..], code } = set_off() else never
    (same_call, north) = (
      ann.with_header("idempotency-key", "first-move"),
      Server.parades.march(next_turn(ann, code), :north),
    )
    _ = simulate(() => same_call.post_call(north))
    same_call.send(north)
    expect latest(ann, code).route == route_of(:village, "n")
  })
}

test "a parade and its errands outlast a restart" {
  play(() => {
    friends = set_off()
    friends.steer("ne")
    before = latest(friends.person("Cy"), friends.code)
    kill()
    scenarios.start([])
    expect latest(friends.person("Cy"), friends.code) == before
  })
}

test "each player sees only their own errands, until the end shows everyone's" {
  play(() => {
    friends = set_off()
    friends.steer("eee")
    var dealt = List<Hand?>()
    for i, player in friends.people {
      marchers = latest(player, friends.code).marchers
      for j, marcher in marchers {
        expect (marcher.hand is not none) == (i == j) and marcher.points is none
      }

      dealt.push(marchers[i].hand)
    }

    expect Set.of(dealt).size == 3
    friends.steer("e")
    for player in friends.people {
      expect latest(player, friends.code).marchers.map(marcher => marcher.hand) == dealt
    }

    expect seen_by(joined("Mal"), friends.code).parades.is_empty()
  })
}

test "someone who joins partway watches, and is in the next parade" {
  play(() => {
    friends = set_off()
    (di, code) = (joined("Di"), friends.code)
    di.send(Server.seats.join(code))
    expect latest(di, code).marchers.all(marcher => marcher.hand is none)
    expect refusal(di, Server.parades.march(next_turn(di, code), :east)) == "It isn't your turn."
    friends.steer("eeee")
    friends.person("Ann").send(Server.parades.start(code, 2))
    expect latest(di, code).marchers.map(marcher => marcher.player.name)
      == ["Bo", "Cy", "Di", "Ann"]
  })
}

test "the first turn still moves one seat on after someone has joined or left" {
  play(() => {
    var friends = gather("Ann Bo")
    var leaders = List<Text>()
    for number in 1..=6 {
      if number == 4 { friends.seat(joined("Cy")) }
      if number == 6 { friends.person("Cy").send(Server.seats.leave(friends.code)) }
      friends.start()
      leaders.push(friends.latest().marchers[0].player.name)
      friends.steer("eeee")
    }

    expect leaders == ["Ann", "Bo", "Ann", "Bo", "Cy", "Ann"]
  })
}

test "leaving and sitting down again can pass over the next player's first turn" {
  play(() => {
    friends = gather()
    friends.play_until(2)
    friends.steer("eeee")
    friends.person("Bo").send(Server.seats.leave(friends.code))
    friends.person("Bo").send(Server.seats.join(friends.code))
    friends.start()
    expect friends.orders() == ["Ann Bo Cy", "Bo Cy Ann", "Ann Cy Bo"]
  })
}

test "nobody leaves or is removed while they're marching" {
  play(() => {
    friends = set_off()
    Friends { people: [ann, bo, ..], code } = friends else never
    bo_id = seen_by(ann, code).players[1].id
    too_soon = "Nobody in a parade can leave until it has ended."
    expect refusal(bo, Server.seats.leave(code)) == too_soon
    expect refusal(ann, Server.seats.remove(code, bo_id)) == too_soon
    friends.steer("eeee")
    bo.send(Server.seats.leave(code))
  })
}

test "a turn can be skipped by another player, once its time is up" {
  (pace, time) = each((Pace.brisk, 1m), (Pace.leisurely, 24h))
  play(() => {
    Friends { people: [ann, _, cy], code } = set_off(pace) else never
    skipping = Server.parades.skip_turn(next_turn(ann, code))
    scenarios.wait(time - 2s)
    expect refusal(cy, skipping) == "Their time isn't up yet."
    scenarios.wait(2s)
    expect refusal(ann, skipping) == "You can't skip your own turn."
    expect refusal(joined("Mal"), skipping) == "You aren't playing in this town."
    cy.send(skipping)

    parade = latest(cy, code)
    expect parade.route == Route(:village) and parade.current_player?.name == "Bo"
    expect refusal(cy, Server.parades.skip_turn(next_turn(cy, code))) == "Their time isn't up yet."
  })
}

test "someone whom the host has removed can't come back and skip a turn" {
  play(() => {
    Friends { people: [ann, ..], code } = set_off() else never
    mal = joined("Mal")
    mal.send(Server.seats.join(code))
    ann.send(Server.seats.remove(code, seen_by(ann, code).players[3].id))
    scenarios.wait(1m)
    mal.send(Server.seats.join(code))
    expect refusal(mal, Server.parades.skip_turn(next_turn(mal, code)))
      == "Only those in this parade can skip a turn."
    expect latest(ann, code).current_player?.name == "Ann"
  })
}

test "when a late move and a skip are sent at once, only one of them counts" {
  play(() => {
    Friends { people: [ann, _, cy], code } = set_off() else never
    turn = next_turn(ann, code)
    scenarios.wait(5m)
    attempts = [(copy ann, Server.parades.march(turn, :east)), (cy, Server.parades.skip_turn(turn))]
    answers =
      simulate(only: [], () => tasks.map_index(2, i => refusal(attempts[i].0, attempts[i].1)))
    expect answers.sorted() == ["", "The parade has moved on since then. Take another look."]
    expect latest(ann, code).current_player?.name == "Bo"
  })
}

test "skipping turn after turn doesn't make a town's screen ever larger" {
  set_time_limit(120s)
  play(() => {
    friends = set_off()
    var sizes = List<Int>()
    for _ in 0..2 {
      friends.skip_turns(300)
      sizes.push(friends.person("Ann").post_call(Server.towns.show(friends.code)).body.size)
    }

    expect sizes[1] == sizes[0]
    friends.steer("eeee")
    expect friends.latest().route.has_ended()
  })
}

test "a town has no more than 20 parades" {
  play(() => {
    friends = gather()
    for number in 1..=20 {
      friends.person("Ann").send(Server.parades.start(friends.code, number))
      friends.steer("eeee")
    }

    expect refusal(friends.person("Ann"), Server.parades.start(friends.code, 21))
      == "This town has had all 20 of its parades. Open a new one."
  })
}
