// How far people get across the avenue, and how long they wait to start.
import ./plan { Plan }
import ./street { Signal, home_signal }
import ./timing { Timing, min_walk }

// Speeds are in tenths of a foot per second, which keeps all the arithmetic exact.
pub type Speed = Int where min_speed <= it <= brisk_speed
pub type SlowSpeed = Int where min_speed <= it <= max_slow_speed

pub const min_speed = 15
pub const max_slow_speed = 40
pub const resident_speed = 25
pub const brisk_speed = 50

// The seconds that it takes to see the walk signal, look for cars and step off the curb.
pub const start_up = 3

// `spare` is the number of whole seconds between reaching the curb and the release of traffic.
// A walker who is `late` beats the traffic, but is still in the road when the light changes.
pub type Outcome = across(spare: Int) | late(spare: Int) | stranded(feet_short: Int)

// How far a walker has got, in tenths of a foot, this long after the walk signal began.
pub fn tenths_walked(signal: Signal, speed: Speed, seconds: Int) -> Int {
  ((seconds - start_up) * speed).clamp(0, signal.width * 10)
}

// The time from the start of the walk signal until a walker is on the far curb, rounded up.
pub fn seconds_needed(signal: Signal, speed: Speed) -> Int {
  start_up + (signal.width * 10).ceil_div(speed)
}

// What becomes of someone who was waiting at the curb when the walk signal came on.
pub fn outcome(timing: Timing, speed: Speed) -> Outcome {
  spec width = timing.signal.width * 10
  spec reach = (timing.until_release() - start_up) * speed
  claim (result is :stranded(_)) == (reach < width)
  claim (result is :across(_)) == ((timing.until_light_changes() - start_up) * speed >= width)

  // Rounding never makes a crossing look safer than it is.
  claim match result {
    :stranded(feet) => (feet - 1) * 10 < width - reach <= feet * 10
    :across(spare) | :late(spare) => 0 <= spare * speed <= reach - width < (spare + 1) * speed
  }

  signal = timing.signal
  needed = seconds_needed(signal, speed)
  spare = timing.until_release() - needed
  if needed <= timing.until_light_changes() { return :across(spare) }
  if spare >= 0 { return :late(spare) }
  :stranded(signal.width - tenths_walked(signal, speed, timing.until_release()) / 10)
}

pub spec fn strands(plan: Plan, speed: Speed) -> Bool {
  Signal.all.any(signal => not is_in_time(plan.timing(signal), speed, 0))
}

// Whether traffic can be released on someone who obeys a walk signal, however late in it she comes.
pub spec fn can_catch(plan: Plan, speed: Speed) -> Bool {
  any signal: Signal {
    timing = plan.timing(signal)
    any arrival in 0..=timing.walk { not is_in_time(timing, speed, arrival) }
  }
}

pub fn stranded_at(plan: Plan, speed: Speed) -> List<Signal> {
  claim result.is_empty() == not strands(plan, speed)

  Signal.all.filter(signal => outcome(plan.timing(signal), speed) is :stranded(_))
}

// At how many of the four crossings she beats the traffic.
pub fn crossings_made(plan: Plan, speed: Speed) -> Int {
  Signal.all.size - stranded_at(plan, speed).size
}

// The shortest walk signal that gets someone across before the light changes, with today's hand. It
// doesn't count on the yellow or the all-red, which stay as a margin.
pub fn walk_needed(signal: Signal, speed: Speed) -> Int {
  max(min_walk, seconds_needed(signal, speed) - signal.todays_hand)
}

pub proof fn walk_needed_is_just_enough(timing: Timing, speed: Speed) {
  spec extra_hand = timing.hand - timing.signal.todays_hand
  claim (outcome(timing, speed) is :across(_))
    == (timing.walk + extra_hand >= walk_needed(timing.signal, speed))
}

// How long ago the latest walk signal began.
pub fn since_walk_began(timing: Timing, second: Int) -> Int {
  timing.elapsed(second - timing.start(:walk))
}

// The wait of someone who has just missed the walk signal.
pub fn longest_wait(timing: Timing) -> Int { timing.cycle - timing.walk }

pub fn longest_wait_at_home(plan: Plan) -> Int { longest_wait(plan.timing(home_signal)) }

// The mean wait of people who reach the curb at random, to the nearest second.
pub fn average_wait(timing: Timing) -> Int {
  wait = longest_wait(timing)
  (wait * wait + timing.cycle) / (2 * timing.cycle)
}

// Whether someone who reaches the curb this long into the walk signal beats the traffic.
spec fn is_in_time(timing: Timing, speed: Speed, arrival: Int) -> Bool {
  (timing.until_release() - arrival - start_up) * speed >= timing.signal.width * 10
}

// For how many seconds of the walk signal someone can arrive at the curb and still beat the
// traffic. It's none if they can't beat it at all.
pub fn safe_window(timing: Timing, speed: Speed) -> Int? {
  claim (result is none) == not is_in_time(timing, speed, 0)
  claim if result is some(seconds) {
    0 <= seconds <= timing.walk and every arrival in 0..=timing.walk {
      is_in_time(timing, speed, arrival) == (arrival <= seconds)
    }
  }

  match outcome(timing, speed) {
    :across(spare) | :late(spare) => min(spare, timing.walk)
    :stranded(_) => none
  }
}

// What a longer hand buys: nobody who obeys the walk signal is worse off, and a hand that's long
// enough makes all of it safe. What it costs is a second of waiting for each second that it gains.
pub proof fn a_longer_hand_catches_nobody(before: Timing, hand: Int, speed: Speed) {
  require before.hand <= hand <= before.max_hand()

  spec after = before.with_hand(hand)
  claim outcome(after, speed) == outcome(before, speed)
  claim if is_in_time(before, speed, before.walk) { is_in_time(after, speed, after.walk) }
  claim is_in_time(after, speed, after.walk) == (hand + 5 >= seconds_needed(after.signal, speed))
  claim longest_wait(after) - longest_wait(before) == hand - before.hand
}

// A walker has to be at the curb in the first so many `seconds` of this signal's walk.
pub data Window { signal: Signal, seconds: Int }

spec fn is_only_partly_safe(timing: Timing, speed: Speed) -> Bool {
  is_in_time(timing, speed, 0) and not is_in_time(timing, speed, timing.walk)
}

// Of the walk signals that are safe at their start but not to their end, the one that allows the
// fewest whole seconds. Ties go to the home's crossing, and then to the westmost.
pub fn tightest_window(plan: Plan, speed: Speed) -> Window? {
  claim (result is none) == Signal.all.all(it => not is_only_partly_safe(plan.timing(it), speed))
  claim if result is some(window) {
    timing = plan.timing(window.signal)
    0 <= window.seconds < timing.walk and not is_in_time(timing, speed, window.seconds + 1)
  }

  // If she steps off that early in a walk, she isn't caught anywhere that she can cross at all.
  claim if result is some(window) {
    every signal: Signal {
      timing = plan.timing(signal)
      is_in_time(timing, speed, min(window.seconds, timing.walk)) == is_in_time(timing, speed, 0)
    }
  }

  var windows = List<Window>()
  for signal in Signal.all {
    timing = plan.timing(signal)
    seconds = safe_window(timing, speed) else continue
    if seconds < timing.walk { windows.push(Window { signal, seconds }) }
  }

  windows.min_by(window => (window.seconds, window.signal != home_signal, window.signal.drive))
}

// Whether she's stranded nowhere, but can be caught by setting off late in some walk signal.
pub fn catches_only_latecomers(plan: Plan, speed: Speed) -> Bool {
  claim if strands(plan, speed) { not result and can_catch(plan, speed) }
  claim if not strands(plan, speed) { result == can_catch(plan, speed) }

  stranded_at(plan, speed).is_empty() and tightest_window(plan, speed) is not none
}
