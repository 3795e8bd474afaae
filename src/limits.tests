// One stranger can only store so much.
import tasks
import server/scenarios { anonymous, wait }
import ./account
import ./friends { open_village }
import ./main { play }
import ./seats
import ./towns
import ./users { guest, joined }

with scenarios

test "nobody opens a town while hosting ten" {
  play(() => {
    (ann, bos_town) = (joined("Ann"), open_village(joined("Bo")))
    codes = List.filled_by(10, _ => open_village(ann))
    too_many = "You can't open a town while you host 10 or more. Close one first."
    expect open_village(ann) fails e and e.message == too_many
    ann.send(Server.seats.join(bos_town))
    ann.send(Server.towns.close(codes[0]))
    _ = open_village(ann)
    expect open_village(ann) fails e and e.message == too_many
  })
}

test "of several towns that are opened at once, just one is the tenth" {
  play(() => {
    ann = guest("Ann")
    for _ in 0..9 { _ = open_village(ann) }
    statuses = simulate(only: [], () => {
      tasks.map_index(
        3,
        _ => ann.post_call(Server.towns.open("Ambridge", :village, :brisk)).status(),
      )
    })

    expect statuses.count(status => status == 200) == 1 and statuses.all(status => status < 500)
  })
}

// Makes guests until one is refused, or there are a hundred.
fn guests_let_in() -> Int {
  for count in 0..100 {
    status = anonymous().post_call(Server.account.become_guest("Mal")).status()
    if status == 429 { return count }
    expect status == 200
  }

  100
}

test "one address gets 60 sign-ups at once, of either kind, and 60 more each hour" {
  set_time_limit(120s)
  play(() => {
    _ = joined("Ann")
    expect guests_let_in() == 59
    expect anonymous()
        .send(Server.account.join("Bo", "bo@example.com", "a-password", "123456")) fails e
      and e.status == 429
    wait(30m)
    expect guests_let_in() == 30
    wait(5h)
    expect guests_let_in() == 60
  })
}
