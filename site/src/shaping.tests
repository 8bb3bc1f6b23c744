import ./chart { Chart }
import ./check

expect crown(Count { per_repeat: 4, extra: 1 }).map(round => round.symbols()).join(" ")
  == "[kk/]k [kkk]k [k/]k [/]k"

test "a shaped crown adds up, and ends with one stitch in each repeat" {
  for per_repeat in 1..=40 {
    for extra in 0..=2 {
      given = Count { per_repeat, extra }
      rounds = [filled(Round {}, given)] + crown(given)
      expect check.flags(Chart { rounds, body_start: 0, body_end: 1 }).is_empty()
      expect rounds[rounds.size - 1].makes() == Count { per_repeat: 1, extra }
    }
  }
}
