// What the generated tests share.
import random
import ./counts { Counts, Stream }
import ./day { opening_counts }
import ./lane { Lane }
import ./plan { Plan, today }
import ./street { Direction, Signal, drive_between }
import ./timing { max_cycle, min_cycle, min_green }

pub const morning_counts = opening_counts(:morning)
pub const morning_east = morning_counts.stream(:eastbound)
pub const morning_west = morning_counts.stream(:westbound)

// A quarter of these are the morning's, and the rest are spread over the whole range.
pub fn varied_counts(seed: u32) -> Counts {
  var rng = random.new(Int(seed) + 1)
  if rng.below(4) == 0 { return morning_counts }
  Counts { eastbound: 100 + rng.below(901), westbound: 100 + rng.below(901) }
}

// A generated Plan often asks for more walk than there's room for, which leaves its greens at their
// shortest. These have any cycle and offsets. In half of them the greens can be anything too, and
// in the rest each is within a few seconds of what this stream needs. Half of the hands are
// today's.
pub fn varied_plan(seed: u32, stream: Stream) -> Plan {
  var rng = random.new(seed)
  var plan = Plan { ..today, cycle: min_cycle + rng.below(max_cycle - min_cycle + 1) }
  is_tight = rng.below(2) == 0
  for signal in Signal.all {
    green = if is_tight {
      2 * plan.cycle * stream.count / 3600 - 2 + rng.below(8)
    } else {
      min_green + rng.below(plan.timing(signal).max_green() - min_green + 1)
    }

    plan.set_green(signal, green)
    plan.set_offset(signal, rng.below(plan.cycle))
  }

  for signal in Signal.all {
    if rng.below(2) == 0 { continue }
    plan.set_hand(signal, signal.todays_hand + rng.below(plan.timing(signal).walk))
  }

  plan
}

// A long cycle, with greens that are only just long enough for a count above 720. Half of them end
// at about the time that the platoon arrives, which is what fills a block.
pub fn crowded_street(seed: u32, direction: Direction) -> (Plan, Counts) {
  var rng = random.new(seed)
  var plan = Plan { ..today, cycle: max_cycle - rng.below(10) }
  count = 721 + rng.below(280)
  var previous = direction.route()[0]
  for signal in direction.route() {
    plan.set_green(signal, 2 * (plan.cycle * count).ceil_div(3600) - 1 + rng.below(3))
    arrival = plan.timing(previous).offset + drive_between(previous, signal)
    shift = if rng.below(2) == 0 { rng.below(12) - 4 } else { rng.below(plan.cycle) }
    plan.set_offset(signal, arrival - plan.timing(signal).green + shift)
    previous = signal
  }

  (eastbound, westbound) = if direction == :eastbound { (count, 100) } else { (100, count) }
  (plan, Counts { eastbound, westbound })
}

// Runs the traffic for two hours, and compares the cars that come in the second with those that get
// out at the far end. It counts over a time after which both the lights and the arrivals repeat.
pub fn cars_stuck_an_hour(plan: Plan, stream: Stream) -> F64 {
  var lane = Lane(plan, stream)
  while lane.next_due() < 7200 { lane.add_car() }

  period = repeats_after(plan, stream)
  came = lane.lines[0].passages.count(car => 3600 <= car.due < 3600 + period)
  went = lane.lines[3].passages.count(car => 3600 <= car.leaves < 3600 + period)
  F64((came - went) * 3600) / F64(period)
}

// The seconds in the fewest whole cycles that bring a whole number of cars.
pub fn repeats_after(plan: Plan, stream: Stream) -> Int {
  var seconds: Int = plan.cycle
  while seconds * stream.count % 3600 != 0 { seconds += plan.cycle }
  seconds
}

// Counts whose cars repeat within 30 cycles, so that two hours show exactly how many get stuck.
// None is above 720, where a full block can add to them.
pub const repeating_counts = [
  morning_counts,
  Counts { eastbound: 400, westbound: 675 },
  Counts { eastbound: 540, westbound: 480 },
]
