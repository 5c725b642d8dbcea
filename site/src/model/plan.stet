// A plan times all four signals, on one shared cycle.
import ./street { Signal }
import ./timing { Cycle, Phase, Timing, max_cycle, min_green, min_walk }

pub type Walk = Int where min_walk <= it <= max_cycle
pub type ExtraHand = Int where 0 <= it <= max_cycle - min_walk
pub type Offset = Int where 0 <= it < max_cycle

// What the engineer has asked of one signal. A short cycle may not have room for it, but the
// request is kept, so that dragging the cycle down and back up again loses nothing.
// `walk` is the walk signal, and `extra_hand` is how much longer than today's the hand is.
pub data Setting { walk: Walk, offset: Offset, extra_hand: ExtraHand = 0 }
  where walk + extra_hand <= max_cycle

// The seconds that the engineer divides between the walk and the hand.
fn Setting.shared_time(self) -> Int { @walk + @extra_hand }

pub data Plan { cycle: Cycle, settings: [Setting; 4] }

// Today's offsets make a green wave for the morning's eastbound traffic.
pub const today = Plan {
  cycle: 60,
  settings: [
    Setting { walk: 15, offset: 0 },
    Setting { walk: 7, offset: 24 },
    Setting { walk: 10, offset: 52 },
    Setting { walk: 15, offset: 16 },
  ],
}

pub fn Plan.timing(self, signal: Signal) -> Timing {
  claim result.cycle == @cycle and result.signal == signal

  // The green is settled before the hand takes its share, so it never depends on the hand.
  setting = @settings[Int(signal)]
  Timing(signal, @cycle, setting.shared_time(), setting.offset)
    .with_hand(signal.todays_hand + setting.extra_hand)
}

// Whether drivers meet the same greens under both plans.
pub spec fn Plan.has_greens_of(self, other: Plan) -> Bool {
  @cycle == other.cycle and every signal: Signal {
    (a, b) = (@timing(signal), other.timing(signal))
    a.green == b.green and a.offset == b.offset
  }
}

// Trades seconds between the avenue's green and the walk signal.
pub fn Plan.set_green(edit self, signal: Signal, green: Int) {
  spec before = (old self).timing(signal)
  claim if min_green <= green <= before.max_green() { @timing(signal).green == green }
  claim @timing(signal).offset == before.offset and @timing(signal).hand == before.hand
  claim every other: Signal {
    other == signal or @timing(other) == (old self).timing(other)
  }

  timing = @timing(signal)
  granted = green.clamp(min_green, timing.max_green())
  @settings[Int(signal)] = Setting {
    walk: timing.green + timing.walk - granted,
    offset: @settings[Int(signal)].offset,
    extra_hand: timing.hand - signal.todays_hand,
  }
}

// Trades seconds between the walk signal and the flashing hand.
pub fn Plan.set_hand(edit self, signal: Signal, hand: Int) {
  spec before = (old self).timing(signal)
  claim @timing(signal).hand == hand.clamp(signal.todays_hand, before.hand + before.walk - 7)
  claim @timing(signal).hand - before.hand == before.walk - @timing(signal).walk
  claim @has_greens_of(old self)

  // The walk begins, the light changes and traffic is released when they did before.
  claim every phase: Phase {
    phase == :flashing or @timing(signal).start(phase) == before.start(phase)
  }

  claim @timing(signal).until_release() == before.until_release()
  claim every other: Signal {
    other == signal or @timing(other) == (old self).timing(other)
  }

  // That goes for what a short cycle has squeezed out of them, too.
  claim every at in 0..4 {
    at == Int(signal) or @settings[at] == (old self).settings[at]
  }

  extra_hand = @timing(signal).with_hand(hand).hand - signal.todays_hand
  edit setting = @settings[Int(signal)]
  setting = Setting { ..setting, walk: setting.shared_time() - extra_hand, extra_hand }
}

pub fn Plan.set_offset(edit self, signal: Signal, offset: Int) {
  claim if 0 <= offset < @cycle { @timing(signal).offset == offset }
  claim @timing(signal).walk == old @timing(signal).walk
  claim @timing(signal).hand == old @timing(signal).hand
  claim every other: Signal {
    other == signal or @timing(other) == (old self).timing(other)
  }

  @settings[Int(signal)].offset = offset.floor_mod(@cycle)
}

// Each second that walkers gain is one that the avenue's green lost, or that the cycle grew by.
pub proof fn crossing_time_is_paid_for(plan: Plan, signal: Signal) {
  spec before = today.timing(signal)
  spec after = plan.timing(signal)
  spec gained = after.until_release() - before.until_release()
  claim gained == (before.green - after.green) + (plan.cycle - today.cycle)
}

// A cycle that loses a second takes it from the green, or else the walk, or else the hand. The
// settings are the same for both, so a cycle that gains a second gives it back.
pub proof fn a_shrinking_cycle_takes_in_order(longer: Plan, shorter: Plan, signal: Signal) {
  require shorter.settings == longer.settings and shorter.cycle == longer.cycle - 1

  spec before = longer.timing(signal)
  spec after = shorter.timing(signal)
  claim (before.green - after.green, before.walk - after.walk, before.hand - after.hand)
    == if before.green > 10 { (1, 0, 0) } else if before.walk > 7 { (0, 1, 0) } else { (0, 0, 1) }
}
