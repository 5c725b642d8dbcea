// What "keeps up" and "can't keep up" mean for the cars. The claims are about a lane with any
// number of cars, so they hold however long the traffic lasts.
import ./counts { Stream, cars_are_evenly_spaced, run_in_time }
import ./lane { Lane, places_beyond }
import ./stop_line { StopLine, cars_per_green }
import ./street { drive_between }
import ./timing { Cycle, Timing, max_cycle }

// How many more cars enter in a cycle than its green can pass, in 3,600ths of a car. A signal keeps
// up unless that's more than 0.
pub spec fn shortfall(timing: Timing, stream: Stream) -> Int {
  timing.cycle * stream.count - cars_per_green(timing) * 3600
}

// The seconds that a car has stood still, by the time that it crosses a line.
spec fn time_lost(lane: Lane, stop: Int, car: Int) -> Int {
  lane.lines[stop].passages[car].leaves - lane.lines[0].passages[car].due - drive_to(lane, stop)
}

spec fn drive_to(lane: Lane, stop: Int) -> Int {
  drive_between(lane.stream.direction.route()[0], lane.stream.direction.route()[stop])
}

// When the latest green began.
spec fn green_start(timing: Timing, second: Int) -> Int {
  second - (second - timing.offset).floor_mod(timing.cycle)
}

// At a signal that can't keep up, each greenful of cars adds to the wait of all those behind it, by
// the shortfall over the count, in seconds. So the wait grows without limit.
pub proof fn an_overload_keeps_growing(lane: Lane, stop: Size, car: Size) {
  require stop < 4 and car < lane.cars

  spec timing = lane.lines[stop].timing
  spec greenfuls = car / cars_per_green(timing)
  claim (time_lost(lane, stop, car) + timing.green) * lane.stream.count
    > greenfuls * shortfall(timing, lane.stream)

  spec first = car % cars_per_green(timing)
  each_greenful_takes_a_cycle(lane.lines[stop], first, greenfuls)
  prove time_lost(lane, stop, first) >= 0

  spec apart = lane.stream.due_time(car) - lane.stream.due_time(first)
  cars_are_evenly_spaced(lane.stream, first, car)
  prove time_lost(lane, stop, car) + timing.green >= greenfuls * timing.cycle - (apart - 1)
  prove (time_lost(lane, stop, car) + timing.green) * lane.stream.count
    >= (greenfuls * timing.cycle - (apart - 1)) * lane.stream.count
  prove car - first == greenfuls * cars_per_green(timing)
}

proof fn each_greenful_takes_a_cycle(line: StopLine, first: Int, greenfuls: Int) {
  require first >= 0 and greenfuls >= 0
  require first + greenfuls * cars_per_green(line.timing) < line.passages.size

  spec timing = line.timing
  spec last = first + greenfuls * cars_per_green(timing)
  claim green_start(timing, line.passages[last].leaves)
    >= green_start(timing, line.passages[first].leaves) + greenfuls * timing.cycle

  if greenfuls > 0 {
    spec earlier = last - cars_per_green(timing)
    each_greenful_takes_a_cycle(line, first, greenfuls - 1)
    headways_add_up(line, earlier, last)
  }
}

proof fn headways_add_up(line: StopLine, first: Int, last: Int) {
  require 0 <= first <= last < line.passages.size
  claim line.passages[last].leaves >= line.passages[first].leaves + 2 * (last - first)

  if first < last { headways_add_up(line, first, last - 1) }
}

spec fn is_never_blocked(line: StopLine) -> Bool {
  every car, passage in line.passages {
    every second in passage.due..passage.leaves {
      not line.timing.shows_green(second)
        or (car > 0 and second < line.passages[car - 1].leaves + 2)
    }
  }
}

// Up to 720 cars an hour, long enough greens are all that it takes. Above that, no full block may
// hold a car on a green either.
spec fn keeps_up(lane: Lane) -> Bool {
  every stop in 0..4 {
    shortfall(lane.lines[stop].timing, lane.stream) <= 0
      and (lane.stream.count <= 720 or is_never_blocked(lane.lines[stop]))
  }
}

// If every signal keeps up, the wait doesn't keep growing, whatever the offsets. The bound is
// loose: it allows a cycle for a platoon to gather, and one for each signal.
pub proof fn without_an_overload_the_wait_has_a_limit(lane: Lane, car: Size) {
  require keeps_up(lane) and car < lane.cars
  claim time_lost(lane, 3, car) < 5 * lane.lines[0].timing.cycle

  no_car_misses_its_slot(lane, 3, car)

  // The first platoon takes under a cycle to gather, and waits under a cycle at each signal.
  prove first_green(lane, 3) < 5 * cycle_of(lane) - run_in_time + drive_to(lane, 3)
  no_turn_is_later_than_its_car(cycle_of(lane), lane.stream, car)
}

// The proof draws up a timetable that the cars could keep, in which those that come in one cycle go
// through each signal on one green. No car wastes a green, so none is later than that.
spec fn slot(lane: Lane, stop: Int, car: Int) -> Int {
  first_green(lane, stop) + turn(cycle_of(lane), lane.stream, car)
}

spec fn cycle_of(lane: Lane) -> Cycle { lane.lines[0].timing.cycle }

// The start of the green that the timetable gives the first platoon.
spec fn first_green(lane: Lane, stop: Int) -> Int {
  require 0 <= stop < 4

  ready = if stop == 0 {
    cycle_of(lane) - run_in_time
  } else {
    first_green(lane, stop - 1) + drive_to(lane, stop) - drive_to(lane, stop - 1)
  }

  green_start(lane.lines[stop].timing, ready + cycle_of(lane) - 1)
}

// When the cycle that a car comes in begins, counting from the start of the run-in.
spec fn platoon_start(cycle: Cycle, stream: Stream, car: Int) -> Int {
  comes = stream.due_time(car) + run_in_time
  comes - comes.floor_mod(cycle)
}

// The first car of this one's platoon.
spec fn leader(cycle: Cycle, stream: Stream, car: Int) -> Int {
  ((platoon_start(cycle, stream, car) - run_in_time) * stream.count).ceil_div(3600)
    + stream.run_in()
}

// How long after the first car this one crosses: a cycle for each platoon before its own, and two
// seconds for each car ahead of it in that.
spec fn turn(cycle: Cycle, stream: Stream, car: Int) -> Int {
  platoon_start(cycle, stream, car) + 2 * (car - leader(cycle, stream, car))
}

proof fn no_car_misses_its_slot(lane: Lane, stop: Int, car: Int) {
  require keeps_up(lane) and 0 <= stop < 4 and 0 <= car < lane.cars
  claim lane.lines[stop].passages[car].leaves <= slot(lane, stop, car)
  decreases 4 * car + stop

  spec passage = lane.lines[stop].passages[car]
  if stop > 0 { no_car_misses_its_slot(lane, stop - 1, car) }
  prove passage.due <= slot(lane, stop, car)
  if car > 0 {
    no_car_misses_its_slot(lane, stop, car - 1)
    turns_are_a_headway_apart(cycle_of(lane), lane.stream, car)
  }

  spec places = places_beyond(stop)
  if lane.stream.count <= 720 and stop < 3 and car >= places {
    no_car_misses_its_slot(lane, stop + 1, car - places)
    a_block_outlasts_a_red(cycle_of(lane), lane.stream, car, places)
  }

  prove if lane.stream.count <= 720 { passage.room_from <= slot(lane, stop, car) }
  each_turn_is_green(lane.lines[stop].timing, lane.stream, first_green(lane, stop), car)

  // So at its slot the car has come, the one ahead has gone, there's room, and the light is green.
  prove lane.lines[stop].timing.shows_green(slot(lane, stop, car))
}

proof fn turns_are_a_headway_apart(cycle: Cycle, stream: Stream, car: Int) {
  require car > 0
  claim turn(cycle, stream, car) >= turn(cycle, stream, car - 1) + 2
}

proof fn no_turn_is_later_than_its_car(cycle: Cycle, stream: Stream, car: Int) {
  claim turn(cycle, stream, car) <= stream.due_time(car) + run_in_time

  a_leader_comes_first(cycle, stream, car)
  cars_are_evenly_spaced(stream, leader(cycle, stream, car), car)
}

// Up to 720 cars an hour, a block holds two cycles' arrivals, so a platoon that waits a whole cycle
// in it never fills it. No block is shorter than the first.
proof fn a_block_outlasts_a_red(cycle: Cycle, stream: Stream, car: Int, places: Int) {
  require stream.count <= 720 and places_beyond(0) <= places <= car
  claim turn(cycle, stream, car) >= turn(cycle, stream, car - places) + 2 * places + cycle

  spec earlier = car - places
  prove stream.due_time(car) - stream.due_time(earlier) >= 2 * max_cycle
  spec between = platoon_start(cycle, stream, car) - platoon_start(cycle, stream, earlier)
  prove between >= 2 * cycle

  spec first = leader(cycle, stream, earlier)
  spec last = leader(cycle, stream, car) - 1
  a_leader_comes_first(cycle, stream, earlier)
  a_leader_comes_first(cycle, stream, car)
  cars_are_evenly_spaced(stream, first, last)

  // Those cycles bring at most a car every five seconds, and each takes only two of green.
  prove (last - first) * 5 < between
}

proof fn each_turn_is_green(timing: Timing, stream: Stream, start: Int, car: Int) {
  require shortfall(timing, stream) <= 0 and green_start(timing, start) == start and car >= 0
  claim timing.shows_green(start + turn(timing.cycle, stream, car))

  spec first = leader(timing.cycle, stream, car)
  a_leader_comes_first(timing.cycle, stream, car)
  cars_are_evenly_spaced(stream, first, car)
  prove stream.due_time(car) - stream.due_time(first) + 1 <= timing.cycle

  // A platoon has no more than a cycle's share of the count, and the green passes that many.
  prove (car - first) * 3600 < timing.cycle * stream.count
  prove 0 <= 2 * (car - first) < timing.green
}

proof fn a_leader_comes_first(cycle: Cycle, stream: Stream, car: Int) {
  spec first = leader(cycle, stream, car)
  claim stream.due_time(first - 1)
    < platoon_start(cycle, stream, car) - run_in_time
    <= stream.due_time(first)
  claim first <= car
}
