// Works out proposals for the engineer to start from.
import ./counts { Counts, seconds_an_hour }
import ./hour { total_wait }
import ./plan { Plan, today }
import ./stop_line { cars_per_green }
import ./street { Direction, Signal }
import ./timing { todays_clearance, max_cycle, min_green }
import ./walkers { SlowSpeed, outcome, walk_needed }

pub table Preset | title: Str      | summary: Str {
  today          | "Today"         | "The signals as they run now"
  quick_fix      | "Quick fix"     | "Longer walks, taken out of the green"
  full_retiming  | "Full retiming" | "Longer walks, with a cycle and offsets to suit"
}

spec fn gets_across_everywhere(plan: Plan, speed: SlowSpeed) -> Bool {
  every signal: Signal { outcome(plan.timing(signal), speed) is :across(_) }
}

spec fn shortens_no_walk(plan: Plan) -> Bool {
  every signal: Signal { plan.timing(signal).walk >= today.timing(signal).walk }
}

spec fn has_todays_hands(plan: Plan) -> Bool {
  every signal: Signal { plan.timing(signal).hand == today.timing(signal).hand }
}

spec fn differs_only_in_offsets(a: Plan, b: Plan) -> Bool {
  a.cycle == b.cycle and every signal: Signal {
    a.timing(signal).walk == b.timing(signal).walk
      and a.timing(signal).hand == b.timing(signal).hand
  }
}

spec fn leaves_a_tenth(plan: Plan, counts: Counts) -> Bool {
  every signal: Signal {
    passed = cars_per_green(plan.timing(signal)) * 3600
    every way: Direction { 10 * passed >= 11 * counts.stream(way).count * plan.cycle }
  }
}

// Takes the time that a slow walker needs out of the avenue's green. The cycle only grows if it
// has no room for that.
pub fn quick_fix(speed: SlowSpeed) -> Plan {
  claim gets_across_everywhere(result, speed)
  claim shortens_no_walk(result)
  claim has_todays_hands(result)

  var plan = copy today
  for signal in Signal.all {
    walk = max(today.settings[Int(signal)].walk, walk_needed(signal, speed))
    plan.settings[Int(signal)].walk = walk
    plan.cycle = max(plan.cycle, walk + todays_clearance(signal) + min_green)
  }

  plan
}

// Goes on from the quick fix to lengthen the cycle until the traffic fits, and then sets offsets.
pub fn full_retiming(speed: SlowSpeed, counts: Counts) -> Plan {
  claim gets_across_everywhere(result, speed)
  claim shortens_no_walk(result)
  claim has_todays_hands(result)
  claim result.cycle == max_cycle or leaves_a_tenth(result, counts)

  var plan = quick_fix(speed)
  while plan.cycle < max_cycle and not has_spare_capacity(plan, counts) {
    plan.cycle = min(max_cycle, (plan.cycle / 5 + 1) * 5)
  }

  line_up(plan, counts)
}

// Whether every green could pass a tenth more cars than the busier direction sends it.
fn has_spare_capacity(plan: Plan, counts: Counts) -> Bool {
  fewest = Signal.all.map(signal => cars_per_green(plan.timing(signal))).min() else 0
  fewest * seconds_an_hour * 10 >= max(counts.eastbound, counts.westbound) * plan.cycle * 11
}

// Looks for offsets that keep drivers waiting less over the hour, in both directions. It stops
// when no one move helps, so it may miss the very best. Mill Street stays put, since moving it
// would only fit the plan to the model's evenly spaced cars.
pub fn line_up(plan: Plan, counts: Counts) -> Plan {
  claim differs_only_in_offsets(result, plan)
  claim total_delay(result, counts) <= total_delay(plan, counts)

  var best = copy plan
  loop {
    before = copy best

    // A block is tuned by moving all the signals east of it.
    for first in 1..4 { best = shift_together(best, counts, Signal.all[first..]) }
    if best != before { continue }
    for signal in Signal.all[1..3] { best = shift_together(best, counts, [signal]) }
    if best == before { return best }
  }
}

// Tries moving these signals' offsets by each number of seconds, and keeps the best.
fn shift_together(plan: Plan, counts: Counts, signals: [Signal]) -> Plan {
  claim differs_only_in_offsets(result, plan)
  claim total_delay(result, counts) <= total_delay(plan, counts)

  var best = copy plan, least = total_delay(plan, counts)
  for shift in 1..plan.cycle {
    var shifted = copy plan
    for signal in signals {
      shifted.set_offset(signal, plan.timing(signal).offset + shift)
    }

    delay = total_delay(shifted, counts)
    if delay < least { (best, least) = (shifted, delay) }
  }

  best
}

fn total_delay(plan: Plan, counts: Counts) -> Int {
  claim result
    == total_wait(plan, counts.stream(:eastbound)) + total_wait(plan, counts.stream(:westbound))

  Direction.all.sum(direction => total_wait(plan, counts.stream(direction)))
}
