import ./helpers { varied_plan }
import ./traffic { overloads }

test "the quick fix changes only the two walks that are too short, and overloads the avenue" {
  plan = quick_fix(25)
  expect plan.cycle == 60 and plan.settings.map(it => it.walk) == [15, 19, 17, 15]
  expect overloads(plan, :eastbound).map(it => it.signal) == [Signal.orchard]
}

expect quick_fix(15).cycle == 72

test "at every speed, the full retiming gets walkers across and overloads nothing" {
  set_time_limit(120s)
  for speed in 15..=40 {
    plan = full_retiming(speed)
    expect Signal.all.all(signal => outcome(plan.timing(signal), speed) is :across(_))
    expect Direction.all.all(direction => overloads(plan, direction).is_empty())
  }
}

test "lining up mends a broken wave, and changes only the offsets" {
  var broken = Plan { ..today, cycle: 75 }
  broken.set_green(:orchard, 35)
  broken.set_offset(:market, 15)
  mended = line_up(broken)

  var eastbound_wave = copy broken
  for signal in Signal.all { eastbound_wave.set_offset(signal, signal.drive) }
  expect total_delay(mended) <= total_delay(eastbound_wave) < total_delay(broken)
  expect mended.cycle == 75 and mended.settings.map(it => it.walk) == [15, 16, 10, 15]
}

test "the full retiming isn't beaten by starting Orchard Lane's green five seconds sooner" {
  plan = full_retiming(25)
  var sooner = copy plan
  sooner.set_offset(:orchard, plan.timing(:orchard).offset - 5)
  expect total_delay(plan) <= total_delay(sooner)
}

test "once lined up, no one offset past Mill Street can cut the wait" (seed: u32) {
  set_time_limit(120s)
  plan = line_up(varied_plan(seed, :eastbound))
  least = total_delay(plan)
  for signal in [Signal.orchard, :market, :quarry] {
    var moved = copy plan
    for offset in 0..plan.cycle {
      moved.set_offset(signal, offset)
      expect total_delay(moved) >= least
    }
  }
}

// Otherwise a proposal could hide its cost behind a gain that today's timing could have had too.
expect line_up(today) == today
