import tasks
import server/scenarios { kill, stored_rows }
import ./friends { Friends, gather, latest, next_turn, open_village, refusal, seen_by, withdrawal }
import ./main { play }
import ./seats
import ./towns
import ./users { joined }

with scenarios

const under_way = "A festival is under way. Finish it or call it off first."

test "only the host starts a festival, with a friend, and of one to three rounds" {
  play(() => {
    Friends { people: [ann, bo, ..], code } = gather() else never
    expect refusal(bo, Server.festivals.start(code, 1, 1)) == "Only the host can do that."
    expect refusal(ann, Server.festivals.start(open_village(ann), 1, 1))
      == "Invite at least one friend first."
    for rounds in [0, 4, -1, Int.max_value()] {
      expect refusal(ann, Server.festivals.start(code, 1, rounds))
        == "A festival has from 1 to 3 rounds."
    }

    expect refusal(ann, Server.festivals.start_next(code, 1)) == "No festival is under way."
    ann.send(Server.parades.start(code, 1))
    expect refusal(ann, Server.festivals.start(code, 2, 1)) == "Let this parade finish first."
  })
}

test "a festival has to fit in the town's 20 parades" {
  set_time_limit(120s)
  play(() => {
    (friends, had) = (gather(), each(14, 15))
    friends.play_until(had)
    friends.steer("eeee")
    if had == 15 {
      expect refusal(friends.person("Ann"), Server.festivals.start(friends.code, 16, 2))
        == "That festival needs 6 parades, and this town has only 5 left."
    }

    friends.start_festival(if had == 15 { 1 } else { 2 })
  })
}

test "nothing else starts until a festival is over, and only the host goes on with it" {
  play(() => {
    friends = gather("Ann Bo")
    Friends { people: [ann, bo, ..], code } = friends else never
    friends.start_festival(1)
    for call in [Server.festivals.start(code, 2, 1), Server.festivals.start_next(code, 2)] {
      expect refusal(ann, call) == "Let this parade finish first."
    }

    friends.steer("eeee")
    expect refusal(ann, Server.parades.start(code, 2)) == under_way
    expect refusal(ann, Server.festivals.start(code, 2, 1)) == under_way
    expect refusal(bo, Server.festivals.start_next(code, 2)) == "Only the host can do that."
    friends.start_next()
    expect refusal(ann, Server.parades.start(code, 3)) == "Let this parade finish first."
    friends.steer("eeee")
    expect refusal(ann, Server.festivals.start_next(code, 3)) == "No festival is under way."
    friends.start_festival(1)
  })
}

test "someone who sits down during a festival watches until it's over" {
  play(() => {
    (friends, di) = (gather("Ann Bo"), joined("Di"))
    code = friends.code
    friends.start_festival(1)
    di.send(Server.seats.join(code))
    friends.steer("eeee")
    friends.start_next()
    expect latest(di, code).marchers.all(marcher => marcher.hand is none)
    scenarios.wait(1m)
    expect refusal(di, Server.parades.skip_turn(next_turn(di, code)))
      == "Only those in this parade can skip a turn."
    friends.steer("eeee")
    friends.person("Ann").send(Server.parades.start(code, 3))
    expect friends.orders() == ["Ann Bo", "Bo Ann", "Di Ann Bo"]
  })
}

test "a festival starts once, counts a skipped first turn, outlasts a restart and goes with its town" {
  play(() => {
    friends = gather("Ann Bo")
    Friends { people: [ann, bo, ..], code } = friends else never
    answers = simulate(only: [], () => {
      tasks.map_index(2, _ => refusal(ann, Server.festivals.start(code, 1, 1)))
    })

    expect answers.sorted() == ["", "That isn't the next parade. It may have started already."]
    expect stored_rows("festivals").size == 1 and stored_rows("parades").size == 1
    scenarios.wait(1m)
    bo.send(Server.parades.skip_turn(next_turn(bo, code)))
    friends.steer("eeee")
    kill()
    scenarios.start([])
    friends.start_next()
    expect friends.orders() == ["Ann Bo", "Bo Ann"]
    ann.send(Server.towns.close(code))
    for table in ["festivals", "parades", "hands"] { expect stored_rows(table).is_empty() }
  })
}

test "a festival and its first parade start together, even if the server crashes" {
  play(() => {
    Friends { people: [ann, ..], code } = gather() else never
    same_call = ann.with_header("idempotency-key", "festival")
    _ = simulate(() => same_call.post_call(Server.festivals.start(code, 1, 2)))
    expect stored_rows("festivals").size == stored_rows("parades").size
    same_call.send(Server.festivals.start(code, 1, 2))
    expect stored_rows("festivals").size == 1 and stored_rows("parades").size == 1
  })
}

test "someone who leaves between parades has withdrawn, even if they sit down again" {
  play(() => {
    friends = gather()
    Friends { people: [ann, bo, ..], code } = friends else never
    friends.start_festival(2)
    friends.steer("eeee")
    friends.start_next()
    expect refusal(bo, Server.seats.leave(code))
      == "Nobody in a parade can leave until it has ended."
    friends.steer("eeee")
    bo.send(Server.seats.leave(code, agreed: withdrawal))
    bo.send(Server.seats.join(code))
    for _ in 0..3 {
      friends.start_next()
      friends.steer("eeee")
    }

    ann.send(Server.parades.start(code, 6))
    expect friends.orders() == ["Ann Bo Cy", "Bo Cy Ann", "Cy Ann", "Ann Cy", "Cy Ann", "Bo Ann Cy"]
  })
}

test "only the host calls a festival off, between its parades" {
  play(() => {
    friends = gather("Ann Bo")
    Friends { people: [ann, bo, ..], code } = friends else never
    calling_off = Server.festivals.call_off(code, 1)
    expect refusal(ann, calling_off) == "There's no such festival."
    friends.start_festival(1)
    expect refusal(ann, calling_off) == "Let this parade finish first."
    friends.steer("eeee")
    expect refusal(bo, calling_off) == "Only the host can do that."
    ann.send(calling_off)
    expect refusal(ann, Server.festivals.start_next(code, 2)) == "No festival is under way."

    // A late request doesn't end the next festival, and one that has finished stays so.
    friends.start_festival(1)
    friends.steer("eeee")
    expect refusal(ann, calling_off) == "That festival is already over."
    friends.start_next()
    expect refusal(ann, Server.festivals.call_off(code, 2)) == "Let this parade finish first."
    friends.steer("eeee")
    expect refusal(ann, Server.festivals.call_off(code, 2)) == "That festival is already over."
    ann.send(Server.parades.start(code, 4))
  })
}

test "when the next parade, a withdrawal and a call-off are sent at once, they take turns" {
  play(() => {
    friends = gather()
    Friends { people: [ann, bo, ..], code } = friends else never
    friends.start_festival(1)
    friends.steer("eeee")
    attempts = [
      (copy ann, Server.festivals.start_next(code, 2)),
      (ann, Server.festivals.call_off(code, 1)),
      (bo, Server.seats.leave(code, agreed: withdrawal)),
    ]

    [is_started, is_called_off, has_left] = simulate(only: [], () => {
      tasks.map_index(3, i => refusal(attempts[i].0, attempts[i].1) == "")
    }) else never

    expect is_started != is_called_off and (has_left or is_started)
    expect friends.orders().get(1)
      == if is_called_off { none } else if has_left { "Cy Ann" } else { "Bo Cy Ann" }
  })
}

test "when a withdrawal and a removal race in a festival of three, the second is refused" {
  play(() => {
    friends = gather()
    Friends { people: [ann, bo, ..], code } = friends else never
    friends.start_festival(1)
    friends.steer("eeee")
    cy_id = seen_by(ann, code).players[2].id
    attempts = [
      (bo, Server.seats.leave(code, agreed: withdrawal)),
      (copy ann, Server.seats.remove(code, cy_id, agreed: withdrawal)),
    ]

    answers =
      simulate(only: [], () => tasks.map_index(2, i => refusal(attempts[i].0, attempts[i].1)))
    expect answers.count(answer => answer == "") == 1
    expect answers.any(answer => answer.contains("would now be called off"))
    friends.start_next()
    expect friends.orders()[1] == if answers[0] == "" { "Cy Ann" } else { "Bo Ann" }
  })
}
