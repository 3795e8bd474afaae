// Runs a scene in which the hands are rigged, so that a parade which goes straight across the
// village ends with the scores that the test wants.
import ./dealer { seed_that_scores }
import ./main { play_with }

// `deals` has a word for each parade, with a digit for each hand's points, in the order of play.
pub fn play_rigged(deals: Str, scene: fn()) { play_with(rigged_main, ["DEALS={deals}"], scene) }

fn rigged_main() -> u8 {
  town_code: List<Text> = ["00000000"]
  runs = town_code + (Env.get("DEALS") else "").words().list().map(word => Text(word))
  with Random = RiggedRandom { runs } { main.main() }
}

// A deal draws eight bytes for each hand, in one unbroken run. The scene's one town code is a run
// too, which comes first. Each open tab makes a draw now and then, so a run that's cut short starts
// again, and a scene should have just one tab.
shared type RiggedRandom { runs: List<Text>, drawn: Int = 0, drawn_at: Moment? = none }

RiggedRandom is Random {
  forward below

  fn bytes(edit self, n: Int) -> List<u8> {
    now = Clock.now()
    if n != 8 or @drawn_at != now { @drawn = 0 }
    @drawn_at = now
    if n != 8 or @runs.is_empty() { return Random.bytes(n) }

    var seed = List<u8>()
    seed.put_le64(seed_that_scores(Int(@runs[0][@drawn] - '0')))
    @drawn = (@drawn + 1) % @runs[0].size
    if @drawn == 0 { _ = @runs.remove(0) }
    seed
  }
}
