import server/access_test { Customer }
import server/request_search
import server/scenarios { TestClient }
import ./festivals
import ./friends { next_turn, open_village, seen_by }
import ./main { play }
import ./parades
import ./reset
import ./seats
import ./users { joined, link_code }

// This fails if a user can see or change what's another's. It finds each export by itself.
test "each route keeps users apart" with scenarios {
  set_time_limit(5m)
  access_test.run(play, set_up_users, [
    :shared("/_calls/account/join"),
    :shared("/_calls/reset/*"),
    // A town's code is an invitation, which works for whoever has it.
    :shared_input("/_calls/towns/show", "code"),
    :shared_input("/_calls/towns/find", "code"),
    :shared_input("/_calls/seats/join", "code"),
  ])
}

test "no request breaks a rule or panics" (seed: request_search.Seed) with scenarios {
  set_time_limit(15m)
  request_search.run(play, seed, set_up_users, requests: 300)
}

// This is called for each of two users, on one server. It sends each call that the tests above
// couldn't get to work by chance.
fn set_up_users(name: Str) -> Customer {
  (user, signed_out) = (joined(name), joined("old-{name}"))
  expect signed_out.post("/_calls/sign_out", "").status() == 204
  user.send(Server.reset.set_password(link_code("old-{name}"), "another-password"))
  (friend, code) = (joined("friend-{name}"), open_village(user, name))
  friend.send(Server.seats.join(code))
  friend.send(Server.seats.leave(code))
  friend.send(Server.seats.join(code))
  user.send(Server.seats.remove(code, seen_by(user, code).players[1].id))
  friend.send(Server.seats.join(code))
  user.send(Server.parades.start(code, 1))
  user.send(Server.parades.march(next_turn(user, code), :east))
  scenarios.wait(1m)
  user.send(Server.parades.skip_turn(next_turn(user, code)))
  festive = open_village(user, name)
  friend.send(Server.seats.join(festive))
  user.send(Server.festivals.start(festive, 1, 2))
  march_across(festive, user, friend)
  user.send(Server.festivals.start_next(festive, 2))
  march_across(festive, friend, user)
  user.send(Server.festivals.call_off(festive, 1))
  Customer { people: [user, friend], refused: [(signed_out, "/_calls/account/my_name")] }
}

fn march_across(code: Str, first: TestClient, second: TestClient) {
  for player in [first, second, first, second] {
    player.send(Server.parades.march(next_turn(player, code), :east))
  }
}
