// The proofs name each export, but this finds them by itself, so it covers one that's added later.
import server/scenarios { anonymous }
import server/two_worlds
import ./friends { Friends, gather, open_village, refusal }
import ./main { play }
import ./reset
import ./users { joined, link_code }

test "a watcher, a stranger and a visitor can't tell which errands were dealt" with scenarios {
  set_time_limit(10m)
  two_worlds.run(play, worlds => {
    Friends { people: [ann, bo, ..], code } = gather() else never
    (di, mal, _) = (joined("Di"), joined("Mal"), joined("flo"))

    // Opening a town uses up some random numbers, so the hands depend on which comes first.
    start = Server.parades.start(code, 1)
    _ = worlds.secretly_either(
      owner: ann,
      outsiders: [di, mal, anonymous()],
      () => {
        reply = ann.post_call(start)
        ann.send(Server.towns.close(open_village(ann)))
        reply
      },
      () => {
        ann.send(Server.towns.close(open_village(ann)))
        ann.post_call(start)
      },
    )

    anonymous().send(Server.reset.set_password(link_code("flo"), "another-password"))
    di.send(Server.seats.join(code))
    scenarios.wait(2m)
    skipping = Server.parades.skip_turn(TurnId { code, parade: 1, turn: 0 })
    expect refusal(di, skipping) == "Only those in this parade can skip a turn."

    // The worlds' parades began a moment apart, which is no secret. A new turn evens that out.
    bo.send(skipping)
  })
}
