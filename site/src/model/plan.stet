// A plan times all four signals, on one shared cycle.
import ./street { Signal }
import ./timing { Cycle, Timing, clearance, max_cycle, max_green, min_green, min_walk }

pub type Walk = Int where min_walk <= it <= max_cycle
pub type Offset = Int where 0 <= it < max_cycle

// What the engineer has asked of one signal. A short cycle may not have room for it, but the
// request is kept, so that dragging the cycle down and back up again loses nothing.
pub data Setting { walk: Walk, offset: Offset }

pub data Plan { cycle: Cycle, settings: [Setting; 4] }

// Today's offsets make a green wave for the morning's eastbound traffic.
pub const today = Plan {
  cycle: 60,
  settings: [
    Setting { walk: 15, offset: 0 },
    Setting { walk: 7, offset: 24 },
    Setting { walk: 10, offset: 52 },
    Setting { walk: 15, offset: 16 },
  ],
}

pub fn Plan.timing(self, signal: Signal) -> Timing {
  claim result.cycle == @cycle and result.signal == signal

  setting = @settings[Int(signal)]
  Timing(signal, @cycle, setting.walk, setting.offset)
}

// Trades seconds between the avenue's green and the walk signal.
pub fn Plan.set_green(edit self, signal: Signal, green: Int) {
  claim if min_green <= green <= max_green(signal, @cycle) { @timing(signal).green == green }
  claim @timing(signal).offset == old @timing(signal).offset
  claim every other: Signal {
    other == signal or @timing(other) == (old self).timing(other)
  }

  granted = green.clamp(min_green, max_green(signal, @cycle))
  @settings[Int(signal)].walk = @cycle - clearance(signal) - granted
}

pub fn Plan.set_offset(edit self, signal: Signal, offset: Int) {
  claim if 0 <= offset < @cycle { @timing(signal).offset == offset }
  claim @timing(signal).walk == old @timing(signal).walk
  claim every other: Signal {
    other == signal or @timing(other) == (old self).timing(other)
  }

  @settings[Int(signal)].offset = offset.floor_mod(@cycle)
}

// Each second that walkers gain is one that the avenue's green lost, or that the cycle grew by.
pub proof fn crossing_time_is_paid_for(plan: Plan, signal: Signal) {
  spec before = today.timing(signal)
  spec after = plan.timing(signal)
  spec gained = after.until_release() - before.until_release()
  claim gained == (before.green - after.green) + (plan.cycle - today.cycle)
}
