import tasks
import server/scenarios
import ./friends { Friends, gather, latest, open_village, refusal, seen_by, set_off }
import ./main { play }
import ./parades
import ./town_list
import ./towns
import ./users { guest, joined }

with scenarios

test "friends sit in the order that they joined, and only once" {
  play(() => {
    Friends { people: [_, bo, ..], code } = gather() else never
    bo.send(Server.seats.join(code))
    expect seen_by(bo, code).players.map(player => player.name) == ["Ann", "Bo", "Cy"]
  })
}

test "the seats keep their order when someone leaves, and the parade follows it" {
  play(() => {
    Friends { people: [ann, bo, ..], code } = gather("Ann Bo Cy Di") else never
    bo.send(Server.seats.leave(code))
    expect seen_by(ann, code).players.map(player => player.name) == ["Ann", "Cy", "Di"]
    ann.send(Server.parades.start(code, 1))
    expect latest(ann, code).marchers.map(marcher => marcher.player.name) == ["Ann", "Cy", "Di"]
  })
}

test "five people race for the last three seats, and three get one" {
  play(() => {
    Friends { people: [ann, ..], code } = gather() else never
    late = ["Di", "Ed", "Flo", "Gus", "Hal"].map(name => joined(name))
    answers = simulate(only: [], () => {
      tasks.map_index(late.size, i => refusal(late[i], Server.seats.join(code)))
    })

    expect answers.count(answer => answer == "Every seat in this town is taken.") == 2
    expect seen_by(ann, code).players.size == 6
  })
}

test "a player can leave, but only the host can remove someone" {
  play(() => {
    Friends { people: [ann, bo, cy], code } = gather() else never
    remove_cy = Server.seats.remove(code, seen_by(ann, code).players[2].id)
    expect refusal(bo, remove_cy) == "Only the host can do that."
    ann.send(remove_cy)
    bo.send(Server.seats.leave(code))
    expect seen_by(ann, code).players.map(player => player.name) == ["Ann"]
    expect refusal(cy, Server.seats.leave(code)) == "You aren't playing in this town."
    expect refusal(ann, Server.seats.leave(code)) == "The host can't leave, but can close the town."
  })
}

test "only the host locks the seats, and those who have one still play and leave" {
  play(() => {
    friends = set_off()
    Friends { people: [ann, bo, cy], code } = friends else never
    expect refusal(bo, Server.seats.set_locked(code, true)) == "Only the host can do that."
    ann.send(Server.seats.set_locked(code, true))
    expect refusal(bo, Server.seats.set_locked(code, false)) == "Only the host can do that."
    bo.send(Server.seats.join(code))
    friends.steer("eeee")
    cy.send(Server.seats.leave(code))
    expect refusal(cy, Server.seats.join(code)) == "The host has locked the seats."
  })
}

test "of those who race the lock, just the ones who were told so have a seat" {
  play(() => {
    Friends { people: [ann, ..], code } = gather() else never
    late = ["Di", "Ed"].map(name => guest(name))
    answers = simulate(only: [], () => {
      tasks.map_index(3, i => {
        if i < 2 { return refusal(late[i], Server.seats.join(code)) }
        ann.send(Server.seats.set_locked(code, true))
        "{seen_by(ann, code).players.size} were seated"
      })
    })

    seated = 3 + answers.count(answer => answer == "")
    expect answers[2] == "{seated} were seated" and seen_by(ann, code).players.size == seated
  })
}

test "only the host can close a town" {
  play(() => {
    Friends { people: [ann, bo, ..], code } = gather() else never
    expect refusal(bo, Server.towns.close(code)) == "Only the host can do that."
    ann.send(Server.towns.close(code))
    expect bo.send(Server.town_list.mine()).is_empty()
    expect refusal(bo, Server.seats.join(code)) == "No town has that code. It may have been closed."
  })
}

test "nobody is in more than 50 towns" {
  play(() => {
    (ann, code) = (joined("Ann"), open_village(joined("Bo")))
    for _ in 0..5 {
      host = guest("Cy")
      for _ in 0..10 { ann.send(Server.seats.join(open_village(host))) }
    }

    too_many = "You're already in 50 towns. Leave or close one first."
    expect open_village(ann) fails e and e.message == too_many
    expect refusal(ann, Server.seats.join(code)) == too_many
  })
}
