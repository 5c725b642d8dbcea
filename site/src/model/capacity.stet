// What "keeps up" and "can't keep up" mean for the cars. The claims are about a lane with any
// number of cars, so they hold however long the rush lasts.
import ./lane { Lane }
import ./stop_line { StopLine, cars_per_green }
import ./street { Direction, drive_between }
import ./timing { Timing }

// How much longer a cycle is than the arrivals that its green can pass, in seconds. A signal keeps
// up unless that's more than 0.
pub spec fn shortfall(timing: Timing, direction: Direction) -> Int {
  timing.cycle - cars_per_green(timing) * direction.spacing
}

// The seconds that a car has stood still, by the time that it crosses a line.
spec fn time_lost(lane: Lane, stop: Int, car: Int) -> Int {
  lane.lines[stop].passages[car].leaves - lane.lines[0].passages[car].due - drive_to(lane, stop)
}

spec fn drive_to(lane: Lane, stop: Int) -> Int {
  drive_between(lane.direction.route()[0], lane.direction.route()[stop])
}

// When the latest green began.
spec fn green_start(timing: Timing, second: Int) -> Int {
  second - (second - timing.offset).floor_mod(timing.cycle)
}

// At a signal that can't keep up, each greenful of cars adds the shortfall to the wait of all those
// behind it, so the wait grows without limit.
pub proof fn an_overload_keeps_growing(lane: Lane, stop: Size, car: Size) {
  require stop < 4 and car < lane.cars

  spec timing = lane.lines[stop].timing
  spec greenfuls = car / cars_per_green(timing)
  claim time_lost(lane, stop, car) > greenfuls * shortfall(timing, lane.direction) - timing.green

  spec first = car % cars_per_green(timing)
  each_greenful_takes_a_cycle(lane.lines[stop], first, greenfuls)
  prove time_lost(lane, stop, first) >= 0
}

proof fn each_greenful_takes_a_cycle(line: StopLine, first: Int, greenfuls: Int) {
  require first >= 0 and greenfuls >= 0
  require first + greenfuls * cars_per_green(line.timing) < line.passages.size

  spec timing = line.timing
  spec last = first + greenfuls * cars_per_green(timing)
  claim green_start(timing, line.passages[last].leaves)
    >= green_start(timing, line.passages[first].leaves) + greenfuls * timing.cycle

  if greenfuls > 0 {
    spec earlier = last - cars_per_green(timing)
    each_greenful_takes_a_cycle(line, first, greenfuls - 1)
    headways_add_up(line, earlier, last)
    a_later_green_is_a_cycle_on(timing, line.passages[earlier].leaves, line.passages[last].leaves)
  }
}

proof fn headways_add_up(line: StopLine, first: Int, last: Int) {
  require 0 <= first <= last < line.passages.size
  claim line.passages[last].leaves >= line.passages[first].leaves + 2 * (last - first)

  if first < last { headways_add_up(line, first, last - 1) }
}

proof fn a_later_green_is_a_cycle_on(timing: Timing, early: Int, late: Int) {
  require timing.shows_green(late) and late >= early + timing.green
  claim green_start(timing, late) >= green_start(timing, early) + timing.cycle
}
