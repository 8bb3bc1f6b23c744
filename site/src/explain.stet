// Says in words what the check found.
import ./chart { Chart, Repeats }
import ./check { Flag }
import ./count { Count }

// Such as "8 too many", for a round that uses eight more stitches than it's given.
pub fn difference(surplus: Int) -> Text {
  claim if surplus > 0 { result == signed_decimal(surplus) + " too many" }
  claim if surplus < 0 { result == signed_decimal(-surplus) + " too few" }

  if surplus == 0 { return "just fits" }
  "{surplus.abs()} too {if surplus > 0 { "many" } else { "few" }}"
}

// What a flag comes to in one size.
pub fn in_size(flag: Flag, repeats: Repeats) -> Text {
  if flag.is_body_repeat() and repeats.up == 1 { return "body worked once" }
  difference(flag.surplus.at(repeats.around))
}

// Where in the round the difference is, which is the same for every size.
pub fn cause(surplus: Count) -> Text {
  var parts = List<Text>()
  if surplus.per_repeat != 0 {
    parts.push("{difference(surplus.per_repeat)} in each repeat")
  }

  if surplus.extra != 0 { parts.push("{difference(surplus.extra)} outside the repeat") }
  parts.join(" and ")
}

pub fn comparison(chart: Chart, flag: Flag) -> Text {
  (round, follows) = (flag.round + 1, flag.follows + 1)
  uses = amount(chart.rounds[flag.round].uses())
  makes = amount(chart.rounds[flag.follows].makes())
  sentence = "Round {round} uses {uses}, but round {follows} makes {makes}."
  if not flag.is_body_repeat() { return sentence }
  "When the body repeats, round {round} follows round {follows}. {sentence} Shaping belongs in the brim or the crown."
}

fn amount(count: Count) -> Text {
  if count.extra == 0 { return "{count.per_repeat} per repeat" }
  "{count.per_repeat} per repeat plus {count.extra}"
}

expect cause(Count { per_repeat: -1, extra: 2 })
  == "1 too few in each repeat and 2 too many outside the repeat"
