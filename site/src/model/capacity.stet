// What "keeps up" and "can't keep up" mean for the cars. The claims are about a lane with any
// number of cars, so they hold however long the rush lasts.
import ./lane { Lane, margin }
import ./stop_line { StopLine, cars_per_green }
import ./street { Direction, drive_between }
import ./timing { Cycle, Timing }

// How much longer a cycle is than the arrivals that its green can pass, in seconds. A signal keeps
// up unless that's more than 0.
pub spec fn shortfall(timing: Timing, direction: Direction) -> Int {
  timing.cycle - cars_per_green(timing) * direction.spacing
}

// The seconds that a car has stood still, by the time that it crosses a line.
spec fn time_lost(lane: Lane, stop: Int, car: Int) -> Int {
  lane.lines[stop].passages[car].leaves - lane.lines[0].passages[car].due - drive_to(lane, stop)
}

spec fn drive_to(lane: Lane, stop: Int) -> Int {
  drive_between(lane.direction.route()[0], lane.direction.route()[stop])
}

// When the latest green began.
spec fn green_start(timing: Timing, second: Int) -> Int {
  second - (second - timing.offset).floor_mod(timing.cycle)
}

// At a signal that can't keep up, each greenful of cars adds the shortfall to the wait of all those
// behind it, so the wait grows without limit.
pub proof fn an_overload_keeps_growing(lane: Lane, stop: Size, car: Size) {
  require stop < 4 and car < lane.cars

  spec timing = lane.lines[stop].timing
  spec greenfuls = car / cars_per_green(timing)
  claim time_lost(lane, stop, car) > greenfuls * shortfall(timing, lane.direction) - timing.green

  spec first = car % cars_per_green(timing)
  each_greenful_takes_a_cycle(lane.lines[stop], first, greenfuls)
  prove time_lost(lane, stop, first) >= 0
}

proof fn each_greenful_takes_a_cycle(line: StopLine, first: Int, greenfuls: Int) {
  require first >= 0 and greenfuls >= 0
  require first + greenfuls * cars_per_green(line.timing) < line.passages.size

  spec timing = line.timing
  spec last = first + greenfuls * cars_per_green(timing)
  claim green_start(timing, line.passages[last].leaves)
    >= green_start(timing, line.passages[first].leaves) + greenfuls * timing.cycle

  if greenfuls > 0 {
    spec earlier = last - cars_per_green(timing)
    each_greenful_takes_a_cycle(line, first, greenfuls - 1)
    headways_add_up(line, earlier, last)
  }
}

proof fn headways_add_up(line: StopLine, first: Int, last: Int) {
  require 0 <= first <= last < line.passages.size
  claim line.passages[last].leaves >= line.passages[first].leaves + 2 * (last - first)

  if first < last { headways_add_up(line, first, last - 1) }
}

spec fn keeps_up(lane: Lane) -> Bool {
  every stop in 0..4 { shortfall(lane.lines[stop].timing, lane.direction) <= 0 }
}

// If every signal keeps up, the wait doesn't grow with the rush, whatever the offsets. The bound is
// loose: it allows a cycle for a platoon to gather, and one for each signal.
pub proof fn without_an_overload_the_wait_has_a_limit(lane: Lane, car: Size) {
  require keeps_up(lane) and car < lane.cars
  claim time_lost(lane, 3, car) < 5 * lane.lines[0].timing.cycle

  no_car_misses_its_slot(lane, 3, car)
  prove first_green(lane, 0) < 2 * cycle_of(lane) - margin
  prove first_green(lane, 1) < 3 * cycle_of(lane) - margin + drive_to(lane, 1)
  prove first_green(lane, 2) < 4 * cycle_of(lane) - margin + drive_to(lane, 2)
  prove first_green(lane, 3) < 5 * cycle_of(lane) - margin + drive_to(lane, 3)
}

// The proof draws up a timetable that the cars could keep, in which those that come in one cycle go
// through each signal on one green. No car wastes a green, so none is later than that.
spec fn slot(lane: Lane, stop: Int, car: Int) -> Int {
  first_green(lane, stop) + turn(cycle_of(lane), lane.direction, car)
}

spec fn cycle_of(lane: Lane) -> Cycle { lane.lines[0].timing.cycle }

// The start of the green that the timetable gives the first platoon.
spec fn first_green(lane: Lane, stop: Int) -> Int {
  require 0 <= stop < 4

  ready = if stop == 0 {
    cycle_of(lane) - margin
  } else {
    first_green(lane, stop - 1) + drive_to(lane, stop) - drive_to(lane, stop - 1)
  }

  green_start(lane.lines[stop].timing, ready + cycle_of(lane) - 1)
}

// How long after the first car this one crosses: a cycle for each platoon before its own, and two
// seconds for each car ahead of it in that.
spec fn turn(cycle: Cycle, direction: Direction, car: Int) -> Int {
  comes = car * direction.spacing
  comes - comes % cycle + comes % cycle / direction.spacing * 2
}

proof fn no_car_misses_its_slot(lane: Lane, stop: Int, car: Int) {
  require keeps_up(lane) and 0 <= stop < 4 and 0 <= car < lane.cars
  claim lane.lines[stop].passages[car].leaves <= slot(lane, stop, car)
  decreases 4 * car + stop

  spec passage = lane.lines[stop].passages[car]
  if stop > 0 { no_car_misses_its_slot(lane, stop - 1, car) }
  prove passage.due <= slot(lane, stop, car)
  if car > 0 {
    no_car_misses_its_slot(lane, stop, car - 1)
    turns_are_a_headway_apart(cycle_of(lane), lane.direction, car)
  }

  spec places = if stop == 1 { 56 } else { 48 }
  if stop < 3 and car >= places {
    no_car_misses_its_slot(lane, stop + 1, car - places)
    a_block_outlasts_a_red(cycle_of(lane), lane.direction, car, places)
  }

  prove passage.room_from <= slot(lane, stop, car)
  each_turn_is_green(lane.lines[stop].timing, lane.direction, first_green(lane, stop), car)

  // So at its slot the car has come, the one ahead has gone, there's room, and the light is green.
  prove lane.lines[stop].timing.shows_green(slot(lane, stop, car))
}

proof fn turns_are_a_headway_apart(cycle: Cycle, direction: Direction, car: Int) {
  require car > 0
  claim turn(cycle, direction, car) >= turn(cycle, direction, car - 1) + 2
}

// A block holds two cycles' arrivals, so a platoon that waits a whole cycle in it never fills it.
proof fn a_block_outlasts_a_red(cycle: Cycle, direction: Direction, car: Int, places: Int) {
  require 48 <= places <= car
  claim turn(cycle, direction, car) >= turn(cycle, direction, car - places) + 2 * places + cycle
}

proof fn each_turn_is_green(timing: Timing, direction: Direction, start: Int, car: Int) {
  require shortfall(timing, direction) <= 0 and green_start(timing, start) == start and car >= 0
  claim timing.shows_green(start + turn(timing.cycle, direction, car))
}
