expect Signal.all.map(signal => today.timing(signal).green) == [28, 29, 29, 29]
expect Signal.all.map(signal => today.timing(signal).walk) == [15, 7, 10, 15]
expect Signal.all.map(signal => today.timing(signal).offset) == [0, 24, 52, 16]

test "a longer cycle goes to the avenue, and leaves the crossing alone" {
  timing = Plan { ..today, cycle: 90 }.timing(:orchard)
  expect (timing.green, timing.walk) == (59, 7)
}

test "a setting that a short cycle squeezed comes back with a longer one" {
  var plan = Plan { ..today, cycle: 90 }
  plan.set_green(:orchard, 40)
  plan.set_offset(:orchard, 70)
  plan.cycle = 45
  expect (plan.timing(:orchard).walk, plan.timing(:orchard).offset) == (11, 25)
  plan.cycle = 90
  expect (plan.timing(:orchard).walk, plan.timing(:orchard).offset) == (26, 70)
}

test "an offset wraps around the cycle" {
  var plan = Plan { ..today, cycle: 70 }
  plan.set_offset(:market, -3)
  expect plan.timing(:market).offset == 67
}
