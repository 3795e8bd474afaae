import server/backend
import server/http
import server/members
import server/saved_state
import server/scenarios { TestClient, anonymous, as_user, day, kill, stored_rows, wait }
import server/store
import server/verbs { Verbs }
import ../share/grid { Grid }
import ../share/pace { Pace }
import ../share/route { Route }
import ./festivals
import ./friends { seen_by }
import ./main
import ./parade { Parade }
import ./seats
import ./state { Names, ParadeKey }
import ./users { guest, is_signed_in }

// This stands in for the release before, and saves what it would have.
data EarlierTown { name: Text, grid: Grid, pace: Pace, host: Text, players: List<Text> }

type EarlierState {
  names: Names = store.Table(),
  towns: store.Table<Text, EarlierTown> = store.Table(),
  parades: store.Table<ParadeKey, Parade> = store.Table(),
}

EarlierState is store.Tables

EarlierState is saved_state.Stored {
  keeps_members = true
  keeps_jobs = true

  fn rules(_before: EarlierState, _after: EarlierState, edit _tx: saved_state.Tx) {}
}

const earlier = saved_state.Database<EarlierState>.new()

// Ann has 1,200 towns, one of which has had a parade. Anyone else has no seat.
fn add_guest(_: http.Anyone<http.NoLimit>, request: http.Request) -> http.Response {
  members.sign_up_as_guest(request, members.allow_guests(), earlier, (draft, guest) => {
    edit db = draft.state
    db.names.insert(guest.id, "Guest")
    if db.towns.size() == 0 {
      town = EarlierTown {
        name: "Old",
        grid: :village,
        pace: :brisk,
        host: guest.id,
        players: [guest.id],
      }

      for i in 0..1_200 { db.towns.insert("T{i}", town) }
      parade = Parade {
        players: [guest.id, "bo"],
        pace: :brisk,
        route: Route(:village),
        turn_began: draft.tx.now,
      }

      db.parades.insert(("T0", 1), parade)
    }

    backend.signed_in(guest.id)
  })
}

fn run_earlier_release() {
  with saved_state.Store = earlier.open(state.store_options) {
    http.serve(
      "127.0.0.1",
      scenarios.port,
      http.Config {},
      request => backend.identify(request, earlier.members()),
      backend.error_response,
      store: earlier.upkeep(),
      router => router.write("POST /guests", add_guest),
    )
  }
}

fn either_release() -> u8 {
  if Env.get("RELEASE") != "earlier" { return main.main() }
  run_earlier_release() catch _ { return 1 }
  0
}

test "saved towns and guests have their time from the first start of this release" with scenarios {
  set_time_limit(120s)
  scenarios.run(either_release, settings: ["RELEASE=earlier"], () => {
    [ann, di] = ["Ann", "Di"].map(name => as_user(name).with_login(anonymous().post("/guests", "")))
      else never
    wait(day * 100)
    for days in [10, 3] {
      kill()
      scenarios.start(["RELEASE=this"])
      wait(day * days)
    }

    expect stored_rows("towns").size == 1_200
    wait(day * 2)
    expect stored_rows("towns").size == 1
    wait(day * 14)
    expect is_signed_in(di)
    wait(day * 2)
    expect not is_signed_in(di)
    wait(day * 58)
    expect stored_rows("towns").size == 1 and is_signed_in(ann)
    wait(day * 2)
    expect stored_rows("towns").is_empty()
  })
}

test "a saved town can hold a festival, which goes with the town when that's idle" with scenarios {
  set_time_limit(120s)
  scenarios.run(either_release, settings: ["RELEASE=earlier"], () => {
    ann = as_user("Ann").with_login(anonymous().post("/guests", ""))
    kill()
    scenarios.start(["RELEASE=this"])
    expect seen_by(ann, "T1").sitting_out.is_empty()
    guest("Bo").send(Server.seats.join("T1"))
    ann.send(Server.festivals.start("T1", 1, 2))
    expect seen_by(ann, "T1").festivals.map(festival => festival.length) == [4]
    wait(day * 89)
    expect stored_rows("festivals").size == 1
    wait(day * 2)
    expect stored_rows("festivals").is_empty()
  })
}
