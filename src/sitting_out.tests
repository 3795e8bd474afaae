// Sitting out, through the server's calls.
import tasks
import server/scenarios { TestClient, kill }
import ./festivals
import ./friends { Friends, gather, latest, next_turn, refusal, seen_by, set_off, six_names }
import ./main { play }
import ./parades
import ./rigged { play_rigged }
import ./seats
import ./users { joined }

with scenarios

// The names of those who are sitting out, as far as this person is told.
fn sitters(viewer: TestClient, code: Str) -> List<Text> {
  town = seen_by(viewer, code)
  town.players.filter(player => town.sitting_out.has(player.id)).map(player => player.name)
}

test "sitting out is a player's own choice, which outlasts a restart and goes with their seat" {
  play(() => {
    (friends, di) = (gather(), joined("Di"))
    Friends { people: [ann, bo, cy], code } = friends else never
    ann.send(Server.seats.set_locked(code, true))
    invitation = seen_by(di, code)
    for _ in 0..2 { friends.sit_out("Bo") }
    for player in friends.people { expect sitters(player, code) == ["Bo"] }

    // The call names nobody, so the host's is only about the host.
    friends.deal_in("Ann")
    expect sitters(cy, code) == ["Bo"]
    friends.sit_out("Ann")
    expect sitters(cy, code) == ["Ann", "Bo"]
    friends.deal_in("Ann")

    expect refusal(di, Server.seats.set_sitting_out(code, true))
      == "You aren't playing in this town."
    expect seen_by(di, code) == invitation

    kill()
    scenarios.start([])
    expect sitters(ann, code) == ["Bo"]
    ann.send(Server.seats.set_locked(code, false))
    if each(true, false) {
      bo.send(Server.seats.leave(code))
    } else {
      ann.send(Server.seats.remove(code, seen_by(ann, code).players[1].id))
    }

    bo.send(Server.seats.join(code))
    expect sitters(ann, code).is_empty()
  })
}

test "one request deals a player in, however often they asked to sit out" {
  play(() => {
    friends = gather()
    for _ in 0..7 { friends.sit_out("Bo") }
    friends.deal_in("Bo")
    expect sitters(friends.person("Ann"), friends.code).is_empty()
  })
}

test "players who choose at the same time each get their own way" {
  play(() => {
    friends = gather()
    (players, code) = (friends.people, friends.code)
    friends.sit_out("Ann")
    answers = simulate(only: [], () => {
      tasks.map_index(3, i => refusal(players[i], Server.seats.set_sitting_out(code, i > 0)))
    })

    expect answers == ["", "", ""] and sitters(friends.person("Ann"), code) == ["Bo", "Cy"]
  })
}

test "those who sit out still fill their seats" {
  play(() => {
    friends = gather(six_names)
    for name in ["Bo", "Cy"] { friends.sit_out(name) }
    expect refusal(joined("Gus"), Server.seats.join(friends.code))
      == "Every seat in this town is taken."
  })
}

test "someone who sits out watches, and comes back to their place in the order" {
  play(() => {
    friends = gather()
    Friends { people: [ann, bo, ..], code } = friends else never
    friends.sit_out("Bo")
    for _ in 0..2 {
      friends.start()
      friends.steer("eee")
      expect latest(bo, code).marchers.all(marcher => marcher.hand is none)
      scenarios.wait(1m)
      turn = next_turn(bo, code)
      expect refusal(bo, Server.parades.march(turn, :east)) == "It isn't your turn."
      expect refusal(bo, Server.parades.skip_turn(turn))
        == "Only those in this parade can skip a turn."
      friends.steer("e")
      expect latest(bo, code).marchers.all(marcher => marcher.hand is not none)
    }

    friends.deal_in("Bo")
    for _ in 0..2 {
      friends.start()
      friends.steer("eeee")
    }

    expect friends.orders() == ["Ann Cy", "Cy Ann", "Ann Bo Cy", "Bo Cy Ann"]
    expect seen_by(ann, code).standings.map(it => "{it.player.name} {it.parades}").sorted()
      == ["Ann 4", "Bo 2", "Cy 4"]
  })
}

test "neither choice changes a parade that has started" {
  play_rigged("132 00 000", () => {
    friends = set_off()
    Friends { people: [_, bo, ..], code } = friends else never
    before = latest(bo, code)
    friends.sit_out("Bo")
    expect latest(bo, code) == before
    expect refusal(bo, Server.seats.leave(code))
      == "Nobody in a parade can leave until it has ended."
    friends.steer("eeee")
    expect latest(bo, code).turns.map(turn => turn.player.name) == ["Ann", "Bo", "Cy", "Ann"]

    friends.start()
    watched = latest(bo, code)
    friends.deal_in("Bo")
    expect latest(bo, code) == watched
    friends.steer("eeee")
    friends.start()
    expect friends.orders() == ["Ann Bo Cy", "Cy Ann", "Ann Bo Cy"]
    expect seen_by(bo, code).standings.map(it => "{it.player.name} {it.points}")
      == ["Bo 3", "Cy 2", "Ann 1"]
  })
}

test "a host who sits out is still the host, even once the last parade's players have all left" {
  play(() => {
    friends = gather()
    Friends { people: [ann, bo, cy], code } = friends else never
    friends.sit_out("Ann")
    friends.start()
    friends.steer("eee")
    expect latest(ann, code).marchers.all(marcher => marcher.hand is none)
    for is_locked in [true, false] { ann.send(Server.seats.set_locked(code, is_locked)) }
    friends.steer("e")
    expect latest(ann, code).marchers.all(marcher => marcher.hand is not none)
    for player in [bo, cy] { player.send(Server.seats.leave(code)) }
    for name in ["Di", "Ed"] { joined(name).send(Server.seats.join(code)) }
    is_back = each(false, true)
    if is_back { friends.deal_in("Ann") }
    friends.start()
    expect friends.orders() == ["Bo Cy", if is_back { "Ann Di Ed" } else { "Di Ed" }]
  })
}

test "the first turn passes over a leaver's successor who is sitting out" {
  play(() => {
    friends = gather("Ann Bo Cy Di")
    friends.play_until(2)
    friends.steer("eeee")
    friends.person("Bo").send(Server.seats.leave(friends.code))
    friends.sit_out("Cy")
    friends.start()
    expect friends.orders() == ["Ann Bo Cy Di", "Bo Cy Di Ann", "Di Ann"]
  })
}

test "a parade or a festival needs two players who aren't sitting out" {
  play(() => {
    friends = gather("Ann Bo")
    Friends { people: [ann, ..], code } = friends else never
    for name in ["Bo", "Ann"] {
      friends.sit_out(name)
      for call in [Server.parades.start(code, 1), Server.festivals.start(code, 1, 1)] {
        expect refusal(ann, call) == "Two players who aren't sitting out are needed."
      }
    }
  })
}

test "a choice that races the start is either in time for that parade, or leaves it alone" {
  play(() => {
    friends = gather()
    Friends { people: [ann, ..], code } = friends else never
    seen = simulate(only: [], () => {
      tasks.map_index(2, i => {
        if i == 0 { ann.send(Server.parades.start(code, 1)) } else { friends.sit_out("Bo") }
        seen_by(ann, code)
      })
    })

    expect sitters(ann, code) == ["Bo"]
    order = friends.orders()[0]
    expect order == "Ann Cy" or order == "Ann Bo Cy"
    if seen[0].sitting_out.is_empty() { expect order == "Ann Bo Cy" }
    if seen[1].parades.is_empty() { expect order == "Ann Cy" }
  })
}

test "a festival's player who sits out plays the rest of it, and is left out afterwards" {
  play_rigged("131 311 113 00", () => {
    friends = gather()
    friends.start_festival(1)
    friends.sit_out("Bo")
    for _ in 0..2 {
      friends.steer("eeee")
      friends.start_next()
    }

    friends.steer("eeee")
    friends.start()
    expect friends.orders() == ["Ann Bo Cy", "Bo Cy Ann", "Cy Ann Bo", "Ann Cy"]
    expect friends.shown().festivals[0].champions.map(it => it.name) == ["Bo"]
  })
}

test "a host who sits out runs a festival, and isn't dealt into it by coming back" {
  play(() => {
    friends = gather()
    friends.sit_out("Ann")
    friends.start_festival(1)
    friends.steer("eeee")
    friends.deal_in("Ann")
    friends.start_next()
    friends.steer("eeee")
    friends.start()
    expect friends.orders() == ["Bo Cy", "Cy Bo", "Ann Bo Cy"]
    festival = friends.shown().festivals[0]
    expect festival.stage is :finished
    expect festival.lines.map(line => line.tally.player.name).sorted() == ["Bo", "Cy"]
  })
}
