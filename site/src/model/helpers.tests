// What the generated tests share.
import random
import ./lane { Lane }
import ./plan { Plan, today }
import ./street { Direction, Signal }
import ./timing { max_cycle, max_green, min_cycle, min_green }

// A generated Plan often asks for more walk than there's room for, which leaves its greens at their
// shortest. These have any cycle and offsets. In half of them the greens can be anything too, and
// in the rest each is within a few seconds of what this direction's traffic needs.
pub fn varied_plan(seed: u32, direction: Direction) -> Plan {
  var rng = random.new(seed)
  var plan = Plan { ..today, cycle: min_cycle + rng.below(max_cycle - min_cycle + 1) }
  is_tight = rng.below(2) == 0
  for signal in Signal.all {
    green = if is_tight {
      2 * plan.cycle / direction.spacing - 2 + rng.below(8)
    } else {
      min_green + rng.below(max_green(signal, plan.cycle) - min_green + 1)
    }

    plan.set_green(signal, green)
    plan.set_offset(signal, rng.below(plan.cycle))
  }

  plan
}

// Runs the rush for two hours, and compares the cars that come in the second with those that get
// out at the far end. It counts over a time after which both the lights and the arrivals repeat.
pub fn cars_stuck_an_hour(plan: Plan, direction: Direction) -> F64 {
  var lane = Lane(plan, direction)
  while lane.cars * direction.spacing < 7200 { lane.add_car() }

  period = plan.cycle * direction.spacing
  came = lane.lines[0].passages.count(car => 3600 <= car.due < 3600 + period)
  went = lane.lines[3].passages.count(car => 3600 <= car.leaves < 3600 + period)
  F64((came - went) * 3600) / F64(period)
}
