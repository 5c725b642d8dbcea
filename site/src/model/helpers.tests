// Plans for generated tests. A generated Plan mostly asks for more walk than its cycle has room
// for, which leaves its greens at their shortest.
import random
import ./plan { Plan, today }
import ./street { Direction, Signal }
import ./timing { max_cycle, max_green, min_cycle, min_green }

// Any cycle and offsets. In half of these plans the greens can be anything too, and in the rest
// each is within a few seconds of what this direction's traffic needs.
pub fn varied_plan(seed: u32, direction: Direction) -> Plan {
  var rng = random.new(seed)
  var plan = Plan { ..today, cycle: min_cycle + rng.below(max_cycle - min_cycle + 1) }
  is_tight = rng.below(2) == 0
  for signal in Signal.all {
    green = if is_tight {
      2 * plan.cycle / direction.spacing - 2 + rng.below(8)
    } else {
      min_green + rng.below(max_green(signal, plan.cycle) - min_green + 1)
    }

    plan.set_green(signal, green)
    plan.set_offset(signal, rng.below(plan.cycle))
  }

  plan
}
