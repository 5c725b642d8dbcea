expect Signal.all.map(signal => today.timing(signal).green) == [28, 29, 29, 29]
expect Signal.all.map(signal => today.timing(signal).walk) == [15, 7, 10, 15]
expect Signal.all.map(signal => today.timing(signal).hand) == [6, 13, 10, 5]
expect Signal.all.map(signal => today.timing(signal).offset) == [0, 24, 52, 16]

test "a longer cycle goes to the avenue, and leaves the crossing alone" {
  timing = Plan { ..today, cycle: 90 }.timing(:orchard)
  expect (timing.green, timing.walk) == (59, 7)
}

test "a setting that a short cycle squeezed comes back with a longer one" {
  var plan = Plan { ..today, cycle: 90 }
  plan.set_green(:orchard, 40)
  plan.set_offset(:orchard, 70)
  plan.cycle = 45
  expect (plan.timing(:orchard).walk, plan.timing(:orchard).offset) == (11, 25)
  plan.cycle = 90
  expect (plan.timing(:orchard).walk, plan.timing(:orchard).offset) == (26, 70)
}

test "an offset wraps around the cycle" {
  var plan = Plan { ..today, cycle: 70 }
  plan.set_offset(:market, -3)
  expect plan.timing(:market).offset == 67
}

// Orchard Lane's green, walk and hand.
fn split(plan: Plan) -> (Int, Int, Int) {
  timing = plan.timing(:orchard)
  (timing.green, timing.walk, timing.hand)
}

fn orchard_with(green: Int, hand: Int) -> Plan {
  var plan = Plan { ..today, cycle: 80 }
  plan.set_green(:orchard, green)
  plan.set_hand(:orchard, hand)
  plan
}

test "the hand trades with the walk, from today's hand to a 7-second walk" {
  expect [0, 12, 13, 14, 25, 26].map(hand => split(orchard_with(37, hand)))
    == [(37, 19, 13), (37, 19, 13), (37, 19, 13), (37, 18, 14), (37, 7, 25), (37, 7, 25)]
}

test "the green takes nothing from a longer hand, and gives it nothing" {
  var plan = orchard_with(37, 20)
  plan.set_green(:orchard, 60)
  expect split(plan) == (42, 7, 20)
  plan.set_green(:orchard, 30)
  expect split(plan) == (30, 19, 20)
}

test "a shrinking cycle takes from the green, then the walk, then the hand" {
  plan = orchard_with(35, 24)
  expect [80, 55, 54, 52, 51, 45].map(cycle => split(Plan { ..plan, cycle }))
    == [(35, 10, 24), (10, 10, 24), (10, 9, 24), (10, 7, 24), (10, 7, 23), (10, 7, 17)]
}

test "a hand that's set in a short cycle stays, and the green comes back as it was" {
  var plan = Plan { ..orchard_with(35, 27), cycle: 50 }
  plan.set_hand(:orchard, 20)
  expect split(plan) == (10, 9, 20)
  plan.cycle = 80
  expect split(plan) == (35, 14, 20)
}
