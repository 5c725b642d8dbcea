import ./helpers { morning_counts, morning_east, varied_counts, varied_plan }
import ./traffic { overloads }

test "the quick fix changes only the two walks that are too short, and overloads the avenue" {
  plan = quick_fix(25)
  expect plan.cycle == 60 and plan.settings.map(it => it.walk) == [15, 19, 17, 15]
  expect overloads(plan, morning_east).map(it => it.signal) == [Signal.orchard]
}

expect quick_fix(15).cycle == 72

test "at every speed, the full retiming gets walkers across and overloads nothing" {
  set_time_limit(120s)
  for speed in 15..=40 {
    plan = full_retiming(speed, morning_counts)
    expect Signal.all.all(signal => outcome(plan.timing(signal), speed) is :across(_))
    expect Direction.all.all(
      direction => overloads(plan, morning_counts.stream(direction)).is_empty()
    )
  }
}

test "lining up mends a broken wave, and changes only the offsets" {
  var broken = Plan { ..today, cycle: 75 }
  broken.set_green(:orchard, 35)
  broken.set_offset(:market, 15)
  mended = line_up(broken, morning_counts)

  var eastbound_wave = copy broken
  for signal in Signal.all { eastbound_wave.set_offset(signal, signal.drive) }
  expect total_delay(mended, morning_counts)
    <= total_delay(eastbound_wave, morning_counts)
    < total_delay(broken, morning_counts)
  expect mended.cycle == 75 and mended.settings.map(it => it.walk) == [15, 16, 10, 15]
}

test "the full retiming isn't beaten by starting Orchard Lane's green five seconds sooner" {
  plan = full_retiming(25, morning_counts)
  var sooner = copy plan
  sooner.set_offset(:orchard, plan.timing(:orchard).offset - 5)
  expect total_delay(plan, morning_counts) <= total_delay(sooner, morning_counts)
}

test "once lined up, no one offset past Mill Street can cut the wait" (seed: u32) {
  set_time_limit(120s)
  counts = varied_counts(seed)
  plan = line_up(varied_plan(seed, counts.stream(:eastbound)), counts)
  least = total_delay(plan, counts)
  for signal in [Signal.orchard, :market, :quarry] {
    var moved = copy plan
    for offset in 0..plan.cycle {
      moved.set_offset(signal, offset)
      expect total_delay(moved, counts) >= least
    }
  }
}

// Otherwise a proposal could hide its cost behind a gain that today's timing could have had too.
expect line_up(today, morning_counts) == today

// At 80 seconds, Orchard Lane's green passes 855 cars an hour, which is a tenth more than 777.
test "the full retiming's spare tenth is for the busier direction" {
  (busier, cycle) = each((400, 60), (777, 80), (778, 85))
  expect full_retiming(25, Counts { eastbound: busier, westbound: 100 }).cycle == cycle
  expect full_retiming(25, Counts { eastbound: 100, westbound: busier }).cycle == cycle
}

test "lining up keeps the hands, even one that the cycle has no room for" {
  var plan = Plan { ..today, cycle: 80 }
  plan.set_green(:orchard, 35)
  plan.set_hand(:orchard, 27)
  plan.set_hand(:quarry, 9)
  plan.cycle = 50
  lined_up = line_up(plan, morning_counts)
  expect lined_up != plan
  expect Signal.all.map(signal => Plan { ..lined_up, cycle: 80 }.timing(signal).hand)
    == [6, 27, 10, 9]
}

// The summary then says that it has a tenth to spare, which is only proved below the longest cycle.
test "where Quick fix's greens keep up, Full retiming stops short of the longest cycle" {
  for speed in 15..=40 {
    plan = quick_fix(speed)
    for count in 100..=1000 {
      counts = Counts { eastbound: count, westbound: count }
      if overloads(plan, counts.stream(:eastbound)).is_empty() {
        expect has_spare_capacity(Plan { ..plan, cycle: max_cycle - 5 }, counts)
      }
    }
  }
}
