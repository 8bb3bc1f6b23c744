fn flag(round: Size, follows: Size, per_repeat: Int, extra: Int) -> Flag {
  Flag { round, follows, surplus: Count { per_repeat, extra } }
}

test "increases and decreases that add up aren't flagged" {
  expect flags(Chart.of(brim: "[kp] [vk]", body: "[o/k] [k\\m]", crown: "[a]")).is_empty()
}

test "too many and too few stitches are flagged with their difference" {
  chart = Chart.of(brim: "[kkkk] [kkk/] [kk] k[kk]kk")
  expect flags(chart) == [flag(1, 0, 1, 0), flag(2, 1, -2, 0), flag(3, 2, 0, 3)]
}

test "an edge stitch may move from one end of the round to the other" {
  expect flags(Chart.of(body: "k[kk]k [kk]kk kk[o/]")).is_empty()
}

test "a round that only fits one size is flagged" {
  [found] = flags(Chart.of(brim: "[kkk] kk[kk]kk")) else panic("expected one flag")
  expect (found.surplus.at(3), found.surplus.at(4), found.surplus.at(5)) == (1, 0, -1)
}

test "a body that can't follow itself is flagged" {
  expect flags(Chart.of(brim: "[kkk]", body: "[kkk] [k/]", crown: "[/]")) == [flag(1, 2, 1, 0)]
  expect flags(Chart.of(body: "[v]")) == [flag(0, 0, -1, 0)]
}
