// These tests break each rule in `State.rules` on purpose. The mutations never do, so nothing else
// would notice if a rule were weakened or removed.

fn town_of(players: List<Text>) -> Town {
  Town { name: "Ambridge", grid: :village, host: players[0], players }
}

// Ann is the host of town A, where Bo and Cy have seats.
fn lobby() -> State {
  var db = State {}
  db.towns.put("A", town_of(["ann", "bo", "cy"]))
  db
}

// Returns the name of the rule that stops `user_id` from making this edit, if one does.
fn broken_by(before: State, user_id: Str, make_edit: fn(edit State)) -> Text? {
  var after = copy before, tx = saved_state.fake_tx(user_id, Moment.epoch())
  make_edit(edit after)
  saved_state.run_rules(before, after, edit tx)
  tx.broken_rule.map(rule => "{rule}")
}

test "nobody sets someone else's name" {
  expect broken_by(lobby(), "ann", db => db.names.put("ann", "Ann")) is none
  expect broken_by(lobby(), "bo", db => db.names.put("ann", "Ann"))
    == "nobody sets someone else's name"
}

test "only its host opens, hands over or closes a town" {
  rule = "only its host opens, hands over or closes a town"
  expect broken_by(lobby(), "bo", db => db.towns.put("B", town_of(["bo"]))) is none
  expect broken_by(lobby(), "bo", db => db.towns.put("B", town_of(["ann"]))) == rule
  expect broken_by(lobby(), "bo", db => db.towns.put("A", town_of(["bo", "ann", "cy"]))) == rule
  expect broken_by(lobby(), "ann", db => db.towns.remove("A")) is none
  expect broken_by(lobby(), "bo", db => db.towns.remove("A")) == rule
}

test "nobody is given a seat by someone else" {
  with_di = town_of(["ann", "bo", "cy", "di"])
  expect broken_by(lobby(), "di", db => db.towns.put("A", with_di)) is none
  expect broken_by(lobby(), each("ann", "bo"), db => db.towns.put("A", with_di))
    == "nobody is given a seat by someone else"
}

test "only a player or their host gives up their seat" {
  without_cy = town_of(["ann", "bo"])
  expect broken_by(lobby(), each("ann", "cy"), db => db.towns.put("A", without_cy)) is none
  expect broken_by(lobby(), "bo", db => db.towns.put("A", without_cy))
    == "only a player or their host gives up their seat"
}
