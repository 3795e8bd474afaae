import test_tabs { css }
import server/scenarios { day, kill, stored_rows, wait }
import ./friends { Friends, gather_guests, open_village, seen_by }
import ./main { play }
import ./seats
import ./towns
import ./account
import ./users { guest, is_signed_in, joined }

with scenarios, test_tabs

test "a guest goes 30 days after leaving their last seat, but their name stays in its scores" {
  play(() => {
    friends = gather_guests()
    Friends { people: [ann, bo, cy], code } = friends else never
    friends.play_until(1)
    friends.steer("eeee")
    cy.send(Server.seats.leave(code))
    wait(day * 29)
    expect is_signed_in(cy)
    wait(day * 2)
    expect cy.open_tab("/").is_visible("Play as a guest") and is_signed_in(bo)

    tab = ann.open_tab("/towns/{code}?section=scores")
    expect tab.texts(css(".standings tbody tr > :first-child")).sorted() == ["Ann", "Bo", "Cy"]
    tab.click(css(".tile"))
    expect tab.texts(css(".result .player-name")).sorted() == ["Ann (you)", "Bo", "Cy"]
  })
}

type Loss = never_sat | leaves | is_removed | town_closes | town_expires

test "however a guest came to have no seat, they go 30 days later and leave nothing behind" {
  play(() => {
    (ann, bo, loss) = (guest("Ann"), guest("Bo"), each(Loss.all))
    code = open_village(ann)
    if loss is not :never_sat {
      bo.send(Server.seats.join(code))
      wait(day * 10)
    }

    match loss {
      :never_sat => {}
      :leaves => bo.send(Server.seats.leave(code))
      :is_removed => ann.send(Server.seats.remove(code, seen_by(ann, code).players[1].id))
      :town_closes => ann.send(Server.towns.close(code))
      :town_expires => wait(day * 4)
    }

    kill()
    scenarios.start([])
    wait(day * 30 - 1m)
    expect is_signed_in(bo)
    wait(2m)
    expect not is_signed_in(bo)
    wait(day * 14)
    expect not is_signed_in(ann)
    for table in ["names", "guest_checks", "towns"] { expect stored_rows(table).is_empty() }
  })
}

test "a seat anywhere keeps a guest, and their 30 days run from the last that they had" {
  play(() => {
    friends = gather_guests()
    Friends { people: [_, bo, cy], code } = friends else never
    friends.play_until(1)
    di = guest("Di")
    for town in [copy code, open_village(cy)] { di.send(Server.seats.join(town)) }
    wait(day * 50)  // Cy's town goes on day 14.
    di.send(Server.seats.leave(code))
    wait(day * 20)
    di.send(Server.seats.join(code))
    di.send(Server.seats.leave(code))
    wait(day * 29)
    expect is_signed_in(di) and is_signed_in(bo)
    wait(day * 2)
    expect not is_signed_in(di)
  })
}

test "a removed guest's name goes after the last parade that shows it" {
  play(() => {
    friends = gather_guests()
    friends.play_until(1)
    friends.steer("eeee")
    friends.person("Cy").send(Server.seats.leave(friends.code))
    wait(day * 89)
    expect friends.shown().standings.any(it => it.player.name == "Cy")
    wait(day * 32)
    expect stored_rows("names").is_empty() and stored_rows("guest_checks").is_empty()
  })
}

test "an account is never removed" {
  play(() => {
    _ = open_village(joined("Ann"))
    wait(day * 400)
    reply = scenarios.anonymous().post_call(Server.account.sign_in("Ann@example.com", "a-password"))
    expect scenarios.as_user("Ann").with_login(reply).send(Server.account.my_name()) == "Ann"
  })
}

test "a guest who is looking on as they're removed can start again" {
  play(() => {
    di = guest("Di")
    wait(day * 30 - 10s)
    (tab, since) = (di.open_tab("/"), scenarios.checkpoint())
    wait(1m)
    tab.click("Continue as a visitor")
    tab.type("Your name", "Di")
    tab.click("Play as a guest")
    expect tab.is_visible("Your towns") and not since.was_logged("panic")
  })
}

test "a guest who sits down as their time runs out is either kept or has no seat" {
  play(() => {
    (di, made) = (guest("Di"), scenarios.checkpoint().at)
    wait(day * 29)
    ann = guest("Ann")
    code = open_village(ann)
    wait(day * 30 - Duration.from_ms(scenarios.checkpoint().at - made + each(-5, 0, 5, 20)))
    is_seated = simulate(only: [], () => di.post_call(Server.seats.join(code)).status() < 300)
    wait(1m)
    expect is_signed_in(di) == is_seated and (seen_by(ann, code).players.size == 2) == is_seated
  })
}
