// Runs a scene in which the hands are rigged, so that a parade which goes straight across the
// village ends with the scores that the test wants.
import ./dealer { seed_that_scores }
import ./main { play_with }

// `deals` has a word for each parade, with a digit for each hand's points, in the order of play.
pub fn play_rigged(deals: Str, scene: fn()) {
  play_with(rigged_main, ["DEALS={deals.replace(" ", "")}"], scene)
}

fn rigged_main() -> u8 {
  with Random = RiggedRandom { digits: copy Str(Env.get("DEALS") else "") } { main.main() }
}

shared type RiggedRandom { digits: Text, seeds_drawn: Int = 0 }

// Each hand's seed is eight bytes. So is each character of the scene's one town code, drawn first.
const code_length = 8

RiggedRandom is Random {
  forward below

  fn bytes(edit self, n: Int) -> List<u8> {
    if n != 8 { return Random.bytes(n) }
    @seeds_drawn += 1
    digit = @digits.bytes.get(@seeds_drawn - code_length - 1) else return Random.bytes(n)
    var seed = List<u8>()
    seed.put_le64(seed_that_scores(Int(digit - '0')))
    seed
  }
}
