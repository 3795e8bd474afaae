// These tests break each rule in `State.rules` on purpose. The mutations never do, so nothing else
// would notice if a rule were weakened or removed. A title begins with the name that its rule has
// there and in rules.stet.
import ../share/errand { errand_of }
import ../share/route { directions, route_of }
import ./parade { Turn }

// ## States to start from, and edits to try

// Time starts at the epoch here, and this town was last played in then.
fn town_of(players: List<Text>) -> Town {
  expires = Moment.epoch() + 24h * 90
  Town { name: "Ambridge", grid: :village, pace: :brisk, host: players[0], players, expires }
}

fn opened_by(host: Text) -> Town {
  Town { ..town_of([host]), expires: Moment.epoch() + 24h * 14 }
}

fn set_expiry(edit db: State, after: Duration) {
  _ = db.towns.update("A", town => { town.expires = Moment.epoch() + after })
}

// Ann is the host of town A, where Bo and Cy have seats.
fn lobby() -> State {
  var db = State {}
  db.towns.put("A", town_of(["ann", "bo", "cy"]))
  db
}

fn parade_after(steps: Str) -> Parade {
  Parade {
    players: ["ann", "bo", "cy"],
    pace: :brisk,
    route: route_of(:village, steps),
    turns: directions(steps).map(direction => Turn.marched(direction)),
    turn_began: Moment.epoch(),
  }
}

fn parade_of(players: List<Text>) -> Parade { Parade { ..parade_after(""), players } }

fn hand_for(owner: Str, row: Int = 1) -> Private<Hand> {
  Private(owner, List.filled_by(3, i => errand_of(:apart, (i + 1, row), (i + 1, row + 1))))
}

fn put_parade(edit db: State, number: Int, steps: Str) {
  put_dealt(edit db, number, parade_after(steps))
}

fn put_dealt(edit db: State, number: Int, parade: Parade) {
  db.parades.put(("A", number), parade)
  for id in parade.players { db.hands.put(("A", number, id), hand_for(id)) }
}

// The same town, partway through its first parade.
pub fn marching(steps: Str) -> State {
  var db = lobby()
  put_parade(edit db, 1, steps)
  db
}

// The same, where Di has taken a seat since the parade started.
fn watched(steps: Str) -> State {
  var db = marching(steps)
  db.towns.put("A", town_of(["ann", "bo", "cy", "di"]))
  db
}

// The lobby, as an earlier release may have saved it, with two names that match.
pub fn with_namesakes() -> State {
  var db = lobby()
  for (id, name) in [("ann", "Ann"), ("bo", "Bo"), ("cy", "bo "), ("di", "ANN"), ("ed", "Ed")] {
    db.names.put(id, name)
  }

  db
}

fn ids_in(text: Str) -> List<Text> { text.words().list().map(id => Text(id)) }

fn festival_of(players: Str = "ann bo cy", rounds: Int = 1) -> Festival {
  Festival(ids_in(players), rounds)
}

// The first parade is a festival's, and Di has taken a seat since it started.
pub fn festive(steps: Str) -> State {
  var db = watched(steps)
  db.festivals.put(("A", 1), festival_of())
  db
}

// Starts parade `number` with this order of play, and saves the festival that began with `first`.
fn put_with_festival(edit db: State, number: Int, order: Str, first: Int, festival: Festival) {
  put_dealt(edit db, number, parade_of(ids_in(order)))
  db.festivals.put(("A", first), festival)
}

// Returns the name of the rule that stops `user_id` from making this edit, if one does. Anyone whom
// it unseats is given their 30 days, unless `times_unseated` is false.
fn broken_by(
  before: State,
  user_id: Str,
  delay: Duration = 0s,
  times_unseated: Bool = true,
  make_edit: fn(edit State),
) -> Text? {
  var after = copy before, tx = saved_state.fake_tx(user_id, Moment.epoch() + delay)
  make_edit(edit after)
  if times_unseated {
    for id in before.towns.get("A")?.players else [] {
      if after.towns.get("A")?.players.has(id) != true {
        after.guest_checks.put(id, tx.now + 24h * 30)
      }
    }
  }

  saved_state.run_rules(before, after, edit tx)
  tx.broken_rule.map(rule => "{rule}")
}

// ## Names

test "sets_own_name: nobody sets someone else's name" {
  expect broken_by(lobby(), "ann", db => db.names.put("ann", "Ann")) is none
  expect broken_by(lobby(), "bo", db => db.names.put("ann", "Ann"))
    == "nobody sets someone else's name"
}

test "keeps_shown_name: a name lasts as long as any seat or parade that shows it" {
  rule = "a name lasts as long as any seat or parade that shows it"
  var before = with_namesakes()
  put_dealt(edit before, 1, Parade { ..parade_after("eeee"), players: ["ann", "di"] })
  expect broken_by(before, "", db => db.names.remove("ed")) is none
  expect broken_by(before, "", db => db.names.remove(each("bo", "di"))) == rule
}

test "saves_legible_name: a new name is legible" {
  (id, name) = (each("ann", "flo"), each("a\nb", "\u{3164}"))
  expect broken_by(with_namesakes(), id, db => db.names.put(id, name)) == "a new name is legible"
}

test "seats_no_namesake: no new seat makes two players' names match" {
  (with_di, with_ed) = (town_of(ids_in("ann bo cy di")), town_of(ids_in("ann bo cy ed")))
  expect broken_by(with_namesakes(), "ed", db => db.towns.put("A", with_ed)) is none
  expect broken_by(with_namesakes(), "di", db => db.towns.put("A", with_di))
    == "no new seat makes two players' names match"
}

test "renames_to_no_namesake: no rename makes two players' names match" {
  expect broken_by(with_namesakes(), "cy", db => db.names.put("cy", each("BO", "Ed"))) is none
  expect broken_by(with_namesakes(), "ed", db => db.names.put("ed", "Ann")) is none
  expect broken_by(with_namesakes(), "cy", db => db.names.put("cy", " ann"))
    == "no rename makes two players' names match"
}

// ## Towns

test "host_opens_and_closes: only its host opens, hands over or closes a town before its time" {
  rule = "only its host opens, hands over or closes a town before its time"
  expect broken_by(lobby(), "bo", db => db.towns.put("B", opened_by("bo"))) is none
  expect broken_by(lobby(), "bo", db => db.towns.put("B", opened_by("ann"))) == rule
  expect broken_by(lobby(), "bo", db => db.towns.put("A", town_of(["bo", "ann", "cy"]))) == rule
  expect broken_by(lobby(), "ann", db => db.towns.remove("A")) is none
  expect broken_by(lobby(), "bo", db => db.towns.remove("A")) == rule
  expect broken_by(lobby(), "", 24h * 90 - 1ms, db => db.towns.remove("A")) == rule
  expect broken_by(lobby(), "", 24h * 90, db => db.towns.remove("A")) is none
  expect broken_by(lobby(), "bo", 24h * 90, db => db.towns.put("A", town_of(["bo"]))) == rule
}

test "hosts_at_most_ten: nobody opens a town while hosting ten" {
  (hosted, town) = (each(9, 10, 50), opened_by("bo"))
  var before = lobby()
  for i in 0..hosted { before.towns.put("B{i}", town) }
  expect broken_by(before, "bo", db => db.towns.put("C", town))
    == if hosted < 10 { none } else { "nobody opens a town while hosting ten" }

  // Those who already host more keep them, and can play in them.
  expect broken_by(before, "cy", db => db.towns.put("B0", Town { ..town, players: ["bo", "cy"] }))
    is none
}

test "host_sets_up: only its host changes a town's name, grid or pace" {
  town = town_of(["ann", "bo", "cy"])
  changed = each(
    Town { ..town, name: "Botown" },
    Town { ..town, grid: :city },
    Town { ..town, pace: :leisurely },
  )

  expect broken_by(lobby(), "ann", db => db.towns.put("A", changed)) is none
  expect broken_by(lobby(), each("bo", "mal", ""), db => db.towns.put("A", changed))
    == "only its host changes a town's name, grid or pace"
}

test "leaves_nothing: closing a town deletes its parades, festivals and hands" {
  (deletes_parades, deletes_hands) = (each(true, false), each(true, false))
  deletes_festivals = each(true, false)
  broken = broken_by(festive("n"), "ann", db => {
    db.towns.remove("A")
    if deletes_festivals { db.festivals.remove(("A", 1)) }
    if deletes_parades { db.parades.remove(("A", 1)) }
    if deletes_hands { _ = db.hands.remove_range(:under("A")) }
  })

  if deletes_parades and deletes_hands and deletes_festivals {
    expect broken is none
  } else {
    expect broken == "closing a town deletes its parades, festivals and hands"
  }
}

// ## Seats

test "seats_only_self: nobody is given a seat by someone else" {
  with_di = town_of(["ann", "bo", "cy", "di"])
  expect broken_by(lobby(), "di", db => db.towns.put("A", with_di)) is none
  expect broken_by(lobby(), each("ann", "bo"), db => db.towns.put("A", with_di))
    == "nobody is given a seat by someone else"
}

test "host_locks: a town starts unlocked, and only its host changes that" {
  rule = "a town starts unlocked, and only its host changes that"
  (was_locked, town) = (each(true, false), town_of(["ann", "bo", "cy"]))
  var before = lobby()
  before.towns.put("A", Town { ..town, is_locked: was_locked })
  turned = Town { ..town, is_locked: not was_locked }
  expect broken_by(before, "ann", db => db.towns.put("A", turned)) is none
  expect broken_by(before, each("bo", "mal", ""), db => db.towns.put("A", turned)) == rule
  expect broken_by(before, "ann", db => db.towns.put("B", Town {
    ..opened_by("ann"),
    is_locked: true,
  })) == rule
}

test "respects_lock: nobody gains a seat while the town is locked" {
  var before = lobby()
  locked = Town { ..town_of(["ann", "bo", "cy"]), is_locked: true }
  before.towns.put("A", locked)
  (with_di, without_cy) = (ids_in("ann bo cy di"), ids_in("ann bo"))
  expect broken_by(before, "cy", db => db.towns.put("A", Town { ..locked, players: without_cy }))
    is none
  expect broken_by(before, "di", db => db.towns.put("A", Town { ..locked, players: with_di }))
    == "nobody gains a seat while the town is locked"
}

test "unseats_fairly: only a player or their host gives up their seat" {
  without_cy = town_of(["ann", "bo"])
  expect broken_by(lobby(), each("ann", "cy"), db => db.towns.put("A", without_cy)) is none
  expect broken_by(lobby(), "bo", db => db.towns.put("A", without_cy))
    == "only a player or their host gives up their seat"
}

test "keeps_seat_order: seats stay in the order that people sat down" {
  rule = "seats stay in the order that people sat down"
  expect reseated_by("bo", "ann cy di") is none
  expect reseated_by("ed", "ann bo cy di ed") is none
  expect reseated_by("bo", "ann di cy") == rule
  expect reseated_by("ann", "ann cy bo di") == rule
  expect reseated_by("ed", "ann bo cy ed di") == rule
}

fn reseated_by(actor: Str, seats: Str) -> Text? {
  broken_by(watched("eeee"), actor, db => db.towns.put("A", town_of(ids_in(seats))))
}

test "sits_out_only_self: only a player decides whether they sit out" {
  (actor, town) = (each("ann", "bo", "cy", "mal", ""), town_of(["ann", "bo", "cy"]))
  without_bo = Town { ..town, sitting_out: ["bo"] }
  (was, now) = each((copy town, copy without_bo), (copy without_bo, copy town))
  var before = lobby()
  before.towns.put("A", was)
  expect broken_by(before, actor, db => db.towns.put("A", now))
    == if actor == "bo" { none } else { "only a player decides whether they sit out" }

  // Their host can still remove them.
  expect broken_by(before, "ann", db => db.towns.put("A", town_of(["ann", "cy"]))) is none
}

test "keeps_marchers_seated: nobody loses their seat while marching" {
  (actor, without_cy) = (each("ann", "cy"), town_of(["ann", "bo"]))
  expect broken_by(marching("eee"), actor, db => db.towns.put("A", without_cy))
    == "nobody loses their seat while marching"
  expect broken_by(marching("eeee"), actor, db => db.towns.put("A", without_cy)) is none
  expect broken_by(watched("eee"), "di", db => db.towns.put("A", town_of(["ann", "bo", "cy"])))
    is none
}

// ## Parades

test "starts_fairly: only the host starts a parade, once the last has ended" {
  rule = "only the host starts a parade, once the last has ended"
  expect broken_by(lobby(), "ann", db => put_parade(edit db, 1, "")) is none
  expect broken_by(lobby(), "bo", db => put_parade(edit db, 1, "")) == rule
  expect broken_by(lobby(), "ann", db => put_parade(edit db, 1, "ne")) == rule
  expect broken_by(marching("eee"), "ann", db => put_parade(edit db, each(0, 2, 3), "")) == rule
  expect broken_by(marching("eeee"), "ann", db => put_dealt(edit db, 2, parade_of([
    "bo", "cy", "ann",
  ]))) is none
}

test "matches_town: a parade starts with its town's players, grid and pace" {
  fair = parade_of(["bo", "cy", "di", "ann"])
  expect broken_by(watched("eeee"), "ann", db => put_dealt(edit db, 2, fair)) is none
  for cheat in [
    parade_of(["bo", "cy", "ann"]),
    parade_of(["bo", "cy", "mal", "ann"]),
    parade_of(["bo", "cy", "di", "ann", "mal"]),
    parade_of(["bo", "di", "cy", "ann"]),
    Parade { ..fair, route: route_of(:borough, "") },
    Parade { ..fair, pace: :leisurely },
  ] {
    expect broken_by(watched("eeee"), "ann", db => put_dealt(edit db, 2, cheat))
      == "a parade starts with its town's players, grid and pace"
  }
}

test "matches_town: a parade starts with just those who aren't sitting out" {
  var before = watched("eeee")
  _ = before.towns.update("A", town => { town.sitting_out = ["cy"] })
  order = each("bo di ann", "bo cy di ann", "bo cy ann", "bo ann", "cy di ann bo")
  expect broken_by(before, "ann", db => put_dealt(edit db, 2, parade_of(ids_in(order))))
    == if order == "bo di ann" {
      none
    } else {
      "a parade starts with its town's players, grid and pace"
    }
}

test "passes_the_lead: the first turn moves one seat on" {
  // Each case has the order of the parade before, the seats now, who is sitting out, and who should
  // go first.
  (last_order, seated, out, due) = each(
    ("", "ann bo cy", "", "ann"),
    ("ann bo cy", "ann bo cy di", "", "bo"),
    ("cy ann bo", "ann bo cy", "", "ann"),
    ("cy ann bo", "ann bo cy di", "", "di"),
    ("ann bo cy", "ann cy", "", "cy"),
    ("bo cy ann", "ann cy di", "", "cy"),
    ("bo cy di ann", "ann di", "", "di"),
    ("", "ann bo cy", "ann", "bo"),
    ("ann bo cy", "ann bo cy", "bo", "cy"),
    ("ann cy", "ann bo cy", "ann", "bo"),
    ("bo cy ann", "ann cy di", "cy", "di"),
    ("bo cy", "ann di ed", "", "ann"),
    ("bo cy", "ann di ed", "ann", "di"),
  )

  var db = State {}
  db.towns.put("A", Town { ..town_of(ids_in(seated)), sitting_out: ids_in(out) })
  seats = ids_in(seated).filter(id => not ids_in(out).has(id))
  if last_order != "" {
    put_dealt(edit db, 1, Parade { ..parade_after("eeee"), players: ids_in(last_order) })
  }

  number = db.parades.size() + 1
  for first, id in seats {
    parade = parade_of(seats[first..] + seats[..first])
    broken = broken_by(db, "ann", after => put_dealt(edit after, number, parade))
    expect broken == if id == due { none } else { "the first turn moves one seat on" }
  }
}

test "keeps_parade: a parade lasts as long as its town" {
  expect broken_by(marching("n"), "ann", db => db.parades.remove(("A", 1)))
    == "a parade lasts as long as its town"
}

// ## Turns

fn skip_after(delay: Duration, actor: Str = "ann") -> Text? {
  var skipped = parade_after("n")
  skipped.skip_turn(Moment.epoch() + delay)
  broken_by(watched("n"), actor, delay, db => db.parades.put(("A", 1), skipped))
}

test "is_left_to_its_players: only its own players change a parade" {
  (rule, outsider) = ("only its own players change a parade", each("di", "mal", ""))
  expect skip_after(60s, outsider) == rule
  expect broken_by(watched("n"), outsider, db => put_parade(edit db, 1, "ne")) == rule
}

test "extends_in_turn: only the current player extends the parade" {
  expect broken_by(marching("n"), "bo", db => put_parade(edit db, 1, "ne")) is none
  expect broken_by(marching("n"), each("ann", "cy"), db => put_parade(edit db, 1, "ne"))
    == "only the current player extends the parade"
}

test "takes_one_turn: a parade only goes forward, a turn at a time, until it ends" {
  rule = "a parade only goes forward, a turn at a time, until it ends"
  keeps_the_turn = Parade { ..parade_after("ne"), turns: parade_after("n").turns }
  reordered = Parade { ..parade_after("ne"), players: ["ann", "cy", "bo"] }
  for cheat in [
    parade_after(""),
    parade_after("se"),
    parade_after("nee"),
    keeps_the_turn,
    reordered,
  ] {
    expect broken_by(marching("n"), "bo", db => db.parades.put(("A", 1), cheat)) == rule
  }
}

test "waits_for_player: nobody loses their turn before their time is up" {
  rule = "nobody loses their turn before their time is up"
  expect skip_after(59s) == rule
  expect skip_after(60s) is none

  // This move leaves the clock running, which would shorten the next player's turn.
  expect broken_by(marching("n"), "bo", 30s, db => put_parade(edit db, 1, "ne")) == rule
}

test "skips_another: nobody skips their own turn" {
  expect skip_after(60s, each("ann", "cy")) is none
  expect skip_after(60s, "bo") == "nobody skips their own turn"
}

test "records_turn: a turn records the way that the parade went" {
  turns: List<Turn> = [:marched(:north), :marched(:east), :marched(:south), :skipped]
  (went, recorded) = (each(0..4), each(0..4))
  moved = Parade {
    ..parade_after(["n", "e", "s", ""][went]),
    turns: [turns[recorded]],
    turn_began: Moment.epoch() + 1m,
  }

  broken = broken_by(marching(""), if went == 3 { "bo" } else { "ann" }, 1m, db => {
    db.parades.put(("A", 1), moved)
    if went != 3 { set_expiry(edit db, 1m + 24h * 90) }
  })

  if went == recorded {
    expect broken is none
  } else {
    expect broken == "a turn records the way that the parade went"
  }
}

// ## Hands

test "deals_to_all: everyone in a parade is dealt a hand of their own" {
  broken = broken_by(lobby(), "ann", db => {
    put_parade(edit db, 1, "")
    if each(true, false) {
      db.hands.remove(("A", 1, "bo"))
    } else {
      db.hands.put(("A", 1, "bo"), hand_for("ann"))
    }
  })

  expect broken == "everyone in a parade is dealt a hand of their own"
}

test "deals_at_start: hands are only dealt as a parade starts, to those in it" {
  rule = "hands are only dealt as a parade starts, to those in it"
  var undealt = watched("n")
  undealt.hands.remove(("A", 1, "bo"))
  strays: List<HandKey> = [("A", 1, "bo"), ("A", 1, "di"), ("A", 2, "ann"), ("B", 1, "ann")]
  for key in strays {
    expect broken_by(undealt, "ann", db => db.hands.put(key, hand_for(key.2))) == rule
  }

  one_too_many = broken_by(lobby(), "ann", db => {
    put_parade(edit db, 1, "")
    db.hands.put(("A", 1, "mal"), hand_for("mal"))
  })

  expect one_too_many == rule
}

test "keeps_hand: errands never change once they're dealt" {
  rule = "errands never change once they're dealt"
  key: HandKey = ("A", 1, "ann")
  expect broken_by(marching("n"), "ann", db => db.hands.put(key, hand_for("ann", row: 2))) == rule
  expect broken_by(marching("n"), "ann", db => db.hands.remove(key)) == rule
}

// ## Idle towns and guests

test "times_town: a new town has 14 days, and only play changes its time" {
  rule = "a new town has 14 days, and only play changes its time"
  for expires in [none, some(Moment.epoch() + 24h * 13), some(Moment.epoch() + 24h * 90)] {
    expect broken_by(lobby(), "bo", db => db.towns.put("B", Town { ..opened_by("bo"), expires }))
      == rule
  }

  expect broken_by(lobby(), "ann", db => set_expiry(edit db, 0s)) == rule
  var skipped = parade_after("n")
  skipped.skip_turn(Moment.epoch() + 1m)
  postponed_by_skip = broken_by(marching("n"), "ann", 1m, db => {
    db.parades.put(("A", 1), skipped)
    set_expiry(edit db, 1m + 24h * 90)
  })

  expect postponed_by_skip == rule
}

test "times_town: a town that was saved with no time can only be given its time in full" {
  (has_paraded, days) = (each(false, true), each(0, 14, 90))
  var before = if has_paraded { marching("eeee") } else { lobby() }
  _ = before.towns.update("A", town => { town.expires = none })
  expect (broken_by(before, "", db => set_expiry(edit db, 24h * days)) is none)
    == (days == if has_paraded { 90 } else { 14 })
  expect broken_by(before, "", 24h * 999, db => db.towns.remove("A")) is not none
}

test "play_postpones_deletion: a start or a block gives its town 90 days" {
  (steps, is_kept) = (each("", "n"), each(true, false))
  var before = if steps == "" { lobby() } else { marching("") }
  set_expiry(edit before, 1h)
  broken = broken_by(before, "ann", db => {
    put_parade(edit db, 1, steps)
    if is_kept { set_expiry(edit db, 24h * 90) }
  })

  expect broken == if is_kept { none } else { "a start or a block gives its town 90 days" }
}

test "times_unseated: whoever loses a seat has 30 days from then" {
  var before = lobby()
  if each(true, false) { before.guest_checks.put("cy", Moment.epoch() + 1h) }
  broken = broken_by(before, "ann", times_unseated: false, db => {
    if each(true, false) { db.towns.remove("A") } else { db.towns.put("A", town_of(["ann", "bo"])) }
  })

  expect broken == "whoever loses a seat has 30 days from then"
}

test "gives_full_time: a guest's 30 days are never cut short or called off" {
  rule = "a guest's 30 days are never cut short or called off"
  var before = lobby()
  before.guest_checks.put("di", Moment.epoch() + 1h)
  expect broken_by(before, "", db => db.guest_checks.put("di", Moment.epoch() + 24h * 30)) is none
  expect broken_by(before, "", db => db.guest_checks.put("ed", Moment.epoch() + 24h * 29)) == rule
  expect broken_by(before, "", 1h - 1ms, db => db.guest_checks.remove("di")) == rule
  expect broken_by(before, "", 1h, db => db.guest_checks.remove("di")) is none
}

// ## Festivals

test "opens_fairly: a festival starts with its first parade, and fits in its town" {
  (rule, fair) = ("a festival starts with its first parade, and fits in its town", festival_of())
  expect broken_by(lobby(), "ann", db => put_with_festival(edit db, 1, "ann bo cy", 1, fair))
    is none
  for before in [lobby(), marching("")] {
    expect broken_by(before, "ann", db => db.festivals.put(("A", 1), fair)) == rule
  }

  for cheat in [
    festival_of("ann bo"),
    festival_of("bo cy ann"),
    fair.advanced(),
    fair.without("cy"),
    Festival { ..fair, is_called_off: true },
  ] {
    expect broken_by(lobby(), "ann", db => put_with_festival(edit db, 1, "ann bo cy", 1, cheat))
      == rule
  }

  number = each(18, 19)
  var late = lobby()
  put_dealt(edit late, number - 1, Parade { ..parade_after("eeee"), players: ids_in("cy ann bo") })
  expect broken_by(late, "ann", db => put_with_festival(edit db, number, "ann bo cy", number, fair))
    == if number == 18 { none } else { rule }
}

test "follows_festival: a festival's parades follow one another, in its order" {
  rule = "a festival's parades follow one another, in its order"
  (before, next) = (festive("eeee"), festival_of().advanced())
  expect broken_by(before, "ann", db => put_with_festival(edit db, 2, "bo cy ann", 1, next)) is none
  for order in ["bo cy di ann", "bo ann", "bo ann cy", "cy ann bo", "ann bo cy"] {
    expect broken_by(before, "ann", db => put_with_festival(edit db, 2, order, 1, next)) == rule
  }

  expect broken_by(before, "ann", db => put_dealt(edit db, 2, parade_of(ids_in("bo cy ann"))))
    == rule
}

test "counts_its_parades: a festival keeps its rounds and players, and counts each parade" {
  cheat = each(
    festival_of(rounds: 2),
    Festival { ..festival_of(), players: ids_in("ann bo cy di") },
    festival_of().advanced(),
  )

  expect broken_by(festive("eeee"), "ann", db => db.festivals.put(("A", 1), cheat))
    == "a festival keeps its rounds and players, and counts each parade"
}

test "keeps_result: a festival lasts as long as its town, and its result never changes" {
  rule = "a festival lasts as long as its town, and its result never changes"
  expect broken_by(festive("eeee"), "ann", db => db.festivals.remove(("A", 1))) == rule
  finished = festival_of().advanced().advanced()
  (over, changed) = each(
    (finished, finished.without("cy")),
    (finished, Festival { ..finished, is_called_off: true }),
    (Festival { ..festival_of(), is_called_off: true }, festival_of()),
  )

  var before = watched("eeee")
  before.festivals.put(("A", 1), over)
  expect broken_by(before, "ann", db => db.festivals.put(("A", 1), changed)) == rule
}

// Cy leaves between parades, and the festival is saved as this.
fn left_as(festival: Festival) -> Text? {
  broken_by(festive("eeee"), "cy", db => {
    db.towns.put("A", town_of(ids_in("ann bo di")))
    db.festivals.put(("A", 1), festival)
  })
}

test "withdraws_leavers: whoever loses a seat withdraws from an open festival" {
  expect left_as(festival_of().without("cy")) is none
  expect left_as(festival_of()) == "whoever loses a seat withdraws from an open festival"
}

test "withdraws_only_leavers: nobody else withdraws from a festival, and nobody comes back" {
  rule = "nobody else withdraws from a festival, and nobody comes back"
  expect left_as(festival_of().without("cy").without("bo")) == rule
  var before = festive("eeee")
  expect broken_by(before, "ann", db => db.festivals.put(("A", 1), festival_of().without("bo")))
    == rule
  before.festivals.put(("A", 1), festival_of().without("bo"))
  expect broken_by(before, "bo", db => db.festivals.put(("A", 1), festival_of())) == rule
}

test "host_calls_off: only the host calls off a festival that has two players, between parades" {
  rule = "only the host calls off a festival that has two players, between parades"
  (actor, steps) = (each("ann", "bo", "di", ""), each("eee", "eeee"))
  called_off = Festival { ..festival_of(), is_called_off: true }
  expect broken_by(festive(steps), actor, db => db.festivals.put(("A", 1), called_off))
    == if actor == "ann" and steps == "eeee" { none } else { rule }
}
