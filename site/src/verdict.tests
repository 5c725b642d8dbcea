import ./model/helpers { cars_stuck_an_hour, varied_plan }
import ./model/plan { today }

test "the verdict reports a jam just when cars get stuck, either way" (
  seed: u32,
  tight: Direction,
) {
  plan = varied_plan(seed, tight)
  verdict = Verdict(Traffic(today), Traffic(plan), 40)
  keeps_up = Direction.all.all(direction => cars_stuck_an_hour(plan, direction) == 0.0)
  gets_across = verdict.walkers == "A slow walker gets across at all four signals."
  expect verdict.drivers.starts_with("Traffic backs up") == not keeps_up
  expect verdict.advice.starts_with("Every signal keeps up") == (keeps_up and gets_across)
}

test "a longer cycle is advised just when one would clear the jam" (seed: u32, squeezed: Plan) {
  for plan in [varied_plan(seed, :eastbound), squeezed] {
    verdict = Verdict(Traffic(today), Traffic(plan), 40)
    is_only_problem = verdict.drivers.starts_with("Traffic backs up")
      and verdict.walkers == "A slow walker gets across at all four signals."
    var clears = false
    for cycle in plan.cycle + 1..=120 {
      clears = clears or Direction.all.all(it => overloads(Plan { ..plan, cycle }, it).is_empty())
    }

    expect verdict.advice.starts_with("A longer cycle would") == (is_only_problem and clears)
  }
}

// Each of the two shields the other from one direction's traffic.
test "a signal that only jams westbound is named too" {
  var plan = copy today
  plan.set_green(:mill, 10)
  plan.set_green(:quarry, 10)
  expect Verdict(Traffic(today), Traffic(plan), 25).drivers
    == "Traffic backs up at Mill and Quarry."
}
