// The engineer's proposal, and the only ways to change it.
import ./model/plan { today }
import ./model/street { Signal }
import ./model/timing { Cycle, Timing }
import ./model/traffic { Traffic }
import ./model/walkers { SlowSpeed, resident_speed }

pub var plan = today
pub var speed: SlowSpeed = resident_speed

pub fn set_speed(chosen: SlowSpeed) { @speed = chosen }

pub fn set_cycle(cycle: Cycle) { @plan.cycle = cycle }

pub fn set_green(signal: Signal, green: Int) { @plan.set_green(signal, green) }

pub fn set_offset(signal: Signal, offset: Int) { @plan.set_offset(signal, offset) }

// The two plans that every chart compares. Today comes first, so that it's drawn underneath.
pub table Side | title: Str {
  today        | "Today"
  proposal     | "Proposal"
}

pub live traffic_today = Traffic(today)
pub live traffic = Traffic(@plan)

pub fn timing_of(side: Side, signal: Signal) -> Timing {
  if side == :today { today.timing(signal) } else { @plan.timing(signal) }
}
