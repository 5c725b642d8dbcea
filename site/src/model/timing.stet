// One signal's cycle, and how it's divided. All times are in whole seconds.
import ./street { Signal }

pub const min_cycle = 45
pub const max_cycle = 120
pub const min_green = 10
pub const min_walk = 7

const avenue_yellow = 4
const side_yellow = 3
const all_red = 2

// The yellows and all-reds of one cycle, which no plan changes.
const fixed_clearance = avenue_yellow + all_red + side_yellow + all_red

pub type Cycle = Int where min_cycle <= it <= max_cycle

// The phases, in the order that they run. The side street's green runs with the walk signal and
// the flashing hand.
pub table Phase | is_clearance: Bool {
  green         | false
  yellow        | true
  all_red       | true
  walk          | false
  flashing      | true
  side_yellow   | true
  side_all_red  | true
}

// `offset` is when the avenue's green begins, on the clock that the signals share.
pub type Timing {
  pub readonly signal: Signal,
  pub readonly cycle: Cycle,
  pub readonly green: Int,
  pub readonly walk: Int,
  pub readonly hand: Int,
  pub readonly offset: Int,
}
  claim @green + @walk + @hand + fixed_clearance == @cycle
  claim @green >= min_green and @walk >= min_walk and @hand >= @signal.todays_hand
  claim 0 <= @offset < @cycle

// The seconds of each cycle that go to emptying the junction today. A longer hand adds to them.
pub fn todays_clearance(signal: Signal) -> Int { fixed_clearance + signal.todays_hand }

fn max_walk_with_todays_hand(signal: Signal, cycle: Cycle) -> Int {
  cycle - todays_clearance(signal) - min_green
}

// With today's hand, gives walkers as much of `walk` as the cycle has room for, and the avenue the
// rest.
pub fn Timing.new(signal: Signal, cycle: Cycle, walk: Int, offset: Int) -> Timing {
  claim result.signal == signal and result.cycle == cycle and result.hand == signal.todays_hand
  claim if min_walk <= walk <= max_walk_with_todays_hand(signal, cycle) { result.walk == walk }

  granted = walk.clamp(min_walk, max_walk_with_todays_hand(signal, cycle))
  green = cycle - todays_clearance(signal) - granted
  hand = signal.todays_hand
  Timing { signal, cycle, green, walk: granted, hand, offset: offset.floor_mod(cycle) }
}

// The green and the hand can each grow until the walk signal is at its shortest.
pub fn Timing.max_green(self) -> Int { @green + @walk - min_walk }

pub fn Timing.max_hand(self) -> Int { @hand + @walk - min_walk }

// Trades seconds between the walk signal and the flashing hand, as far as they allow.
pub fn Timing.with_hand(self, hand: Int) -> Timing {
  granted = hand.clamp(@signal.todays_hand, @max_hand())
  Timing { ..self, walk: @walk + @hand - granted, hand: granted }
}

pub fn Timing.length(self, phase: Phase) -> Int {
  match phase {
    :green => @green
    :yellow => avenue_yellow
    :walk => @walk
    :flashing => @hand
    :side_yellow => side_yellow
    :all_red | :side_all_red => all_red
  }
}

// How long after the start of the green a phase begins.
pub fn Timing.start(self, phase: Phase) -> Int {
  walk_start = @green + avenue_yellow + all_red
  match phase {
    :green => 0
    :yellow => @green
    :all_red => @green + avenue_yellow
    :walk => walk_start
    :flashing => walk_start + @walk
    :side_yellow => walk_start + @until_light_changes()
    :side_all_red => walk_start + @until_light_changes() + side_yellow
  }
}

// The time from the start of the walk signal until the hand stops flashing.
pub fn Timing.until_light_changes(self) -> Int { @walk + @hand }

// The time from the start of the walk signal until the avenue's traffic gets its green.
pub fn Timing.until_release(self) -> Int {
  claim @start(:walk) + result == @cycle

  @until_light_changes() + side_yellow + all_red
}

// How long ago the latest green began, at a second on the shared clock.
pub fn Timing.elapsed(self, second: Int) -> Int { (second - @offset).floor_mod(@cycle) }

pub fn Timing.phase_at(self, second: Int) -> Phase {
  claim @start(result) <= @elapsed(second) < @start(result) + @length(result)

  elapsed = @elapsed(second)
  Phase.all.last_where(phase => @start(phase) <= elapsed) else panic("the green starts at 0")
}

// For claims about any second at all, where `is_green` could overflow.
pub spec fn Timing.shows_green(self, second: Int) -> Bool {
  (second - @offset).floor_mod(@cycle) < @green
}

pub fn Timing.is_green(self, second: Int) -> Bool {
  claim result == (@phase_at(second) == :green)
  claim result == @shows_green(second)

  @elapsed(second) < @green
}

// The first second, from this one on, at which the avenue has a green.
pub fn Timing.next_green(self, second: Int) -> Int {
  claim second <= result < second + @cycle and @is_green(result)
  claim every earlier in second..result { not @is_green(earlier) }

  if @is_green(second) { second } else { second + @cycle - @elapsed(second) }
}

// Each second at which a phase begins, from `from` until just before `to`.
pub fn Timing.starts_between(self, phase: Phase, from: Int, to: Int) -> List<Int> {
  first = from + (@offset + @start(phase) - from).floor_mod(@cycle)
  List.filled_by(max(0, (to - first).ceil_div(@cycle)), i => first + i * @cycle)
}

pub proof fn phases_fill_the_cycle(timing: Timing) {
  claim Phase.all.sum(phase => timing.length(phase)) == timing.cycle
  claim every phase: Phase { timing.length(phase) >= 2 }
}

// Each phase starts when those before it have run in full, and shows for all of its length.
pub proof fn no_phase_is_cut_short(timing: Timing, phase: Phase, second: i32) {
  spec start = timing.start(phase)
  claim start == Phase.all.sum(it => if Int(it) < Int(phase) { timing.length(it) } else { 0 })
  claim (timing.phase_at(second) == phase)
    == (start <= timing.elapsed(second) < start + timing.length(phase))
}

// Every phase but the avenue's green and the walk signal is a clearance, and the hand is the only
// clearance that a plan can change.
pub proof fn only_the_hand_can_change(a: Timing, b: Timing, phase: Phase) {
  claim phase.is_clearance == (phase != :green and phase != :walk)
  claim if phase.is_clearance and phase != :flashing { a.length(phase) == b.length(phase) }
}

// The seconds are written out, so that a clearance can't be shortened for both plans at once.
pub proof fn no_clearance_is_shortened(timing: Timing) {
  claim timing.length(:yellow) == 4 and timing.length(:all_red) == 2
  claim timing.length(:side_yellow) == 3 and timing.length(:side_all_red) == 2
  claim timing.length(:flashing) >= match timing.signal {
    :mill => 6
    :orchard => 13
    :market => 10
    :quarry => 5
  }
}

// Nobody is shown the walk signal within six seconds after the avenue's green, and someone who
// obeys it at the last moment still has time to cross at four feet a second.
pub proof fn walkers_and_cars_are_kept_apart(timing: Timing, walking: Int, driving: Int) {
  require timing.phase_at(walking) == :walk and timing.is_green(driving)
  claim walking - driving > 6 or (driving - walking - 1) * 4 >= timing.signal.width
}
