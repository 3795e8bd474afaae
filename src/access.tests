import server/access_test { Customer }
import server/request_search
import server/scenarios
import ./festivals
import ./friends { Friends }
import ./main { play }
import ./reset
import ./seats
import ./users { joined, link_code }

// This fails if a user can see or change what's another's. It finds each export by itself.
test "each route keeps users apart" with scenarios {
  set_time_limit(5m)
  access_test.run(play, set_up_users, [
    :shared("/_calls/account/join"),
    :shared("/_calls/reset/*"),
    // A town's code is an invitation, which works for whoever has it.
    :shared_input("/_calls/towns/show", "code"),
    :shared_input("/_calls/towns/find", "code"),
    :shared_input("/_calls/seats/join", "code"),
  ])
}

test "no request breaks a rule or panics" (seed: request_search.Seed) with scenarios {
  set_time_limit(15m)
  request_search.run(play, seed, set_up_users, requests: 300)
}

// This is called for each of two users, on one server. It sends each call that the tests above
// couldn't get to work by chance.
fn set_up_users(name: Str) -> Customer {
  (user, signed_out) = (joined(name), joined("old-{name}"))
  expect signed_out.post("/_calls/sign_out", "").status() == 204
  user.send(Server.reset.set_password(link_code("old-{name}"), "another-password"))
  friend = joined("friend-{name}")
  single = Friends([user, friend], name)
  code = single.code
  friend.send(Server.seats.leave(code))
  friend.send(Server.seats.join(code))
  user.send(Server.seats.remove(code, single.shown().players[1].id))
  friend.send(Server.seats.join(code))
  single.start()
  single.steer("e")
  single.skip_turns(1)

  festive = Friends([user, friend], name)
  festive.start_festival(2)
  festive.steer("eeee")
  festive.start_next()
  festive.steer("eeee")
  user.send(Server.festivals.call_off(festive.code, 1))
  Customer { people: [user, friend], refused: [(signed_out, "/_calls/account/my_name")] }
}
