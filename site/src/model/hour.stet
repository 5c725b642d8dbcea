// What a whole hour does to drivers. The search for offsets asks that thousands of times, which is
// too often to build so long a Lane, so this only works out when the cars cross.
import ./counts { Stream, run_in_time, the_hour_has_its_count }
import ./lane { Lane, block_before, places_beyond }
import ./plan { Plan }
import ./stop_line { StopLine, headway }
import ./street { drive_between }
import ./timing { Timing }

// When a car is due at a stop on its route. Cars are numbered from the start of the run-in.
spec fn due_at(plan: Plan, stream: Stream, stop: Int, car: Int) -> Int {
  require 0 <= stop < 4 and car >= 0
  decreases 8 * car + 2 * stop

  if stop == 0 { return stream.due_time(car) }
  crosses_at(plan, stream, stop - 1, car) + block_before(stream.direction, stop)
}

// When it crosses there, once the car ahead has gone, there's room beyond, and the light is green.
// In a full block, the gap that a car leaves takes a second and a half to move back each place.
spec fn crosses_at(plan: Plan, stream: Stream, stop: Int, car: Int) -> Int {
  require 0 <= stop < 4 and car >= 0
  decreases 8 * car + 2 * stop + 1

  due = due_at(plan, stream, stop, car)
  turn = if car == 0 { due } else { crosses_at(plan, stream, stop, car - 1) + 2 }
  places = places_beyond(stop)
  room_from = if stop == 3 or car < places {
    due
  } else {
    crosses_at(plan, stream, stop + 1, car - places) + places * 3 / 2
  }

  green_from(plan.timing(stream.direction.route()[stop]), max(max(due, room_from), turn))
}

spec fn green_from(timing: Timing, second: Int) -> Int {
  if timing.shows_green(second) { return second }
  second + timing.cycle - (second - timing.offset).floor_mod(timing.cycle)
}

// Those are the times of the cars in the charts, and of all that would follow them.
pub proof fn a_lane_keeps_these_times(plan: Plan, lane: Lane, stop: Int, car: Int) {
  require every at in 0..4 {
    lane.lines[at].timing == plan.timing(lane.stream.direction.route()[at])
  }

  require 0 <= stop < 4 and 0 <= car < lane.cars
  claim lane.lines[stop].passages[car].due == due_at(plan, lane.stream, stop, car)
  claim lane.lines[stop].passages[car].leaves == crosses_at(plan, lane.stream, stop, car)
  decreases 4 * car + stop

  spec places = places_beyond(stop)
  if stop > 0 { a_lane_keeps_these_times(plan, lane, stop - 1, car) }
  if car > 0 { a_lane_keeps_these_times(plan, lane, stop, car - 1) }
  if stop < 3 and car >= places { a_lane_keeps_these_times(plan, lane, stop + 1, car - places) }

  a_car_takes_the_first_green(lane.lines[stop], car)
}

proof fn a_car_takes_the_first_green(line: StopLine, car: Int) {
  require 0 <= car < line.passages.size

  spec passage = line.passages[car]
  spec turn = if car == 0 { passage.due } else { line.passages[car - 1].leaves + 2 }
  spec first_green = green_from(line.timing, max(max(passage.due, passage.room_from), turn))
  claim passage.leaves == first_green

  prove line.timing.shows_green(first_green) and line.timing.shows_green(passage.leaves)
}

// The whole wait of those among the first so many `cars` that are due from 0:00 until before 60:00.
// Which cars those are doesn't depend on the plan.
spec fn hours_wait(plan: Plan, stream: Stream, cars: Int) -> Int {
  decreases cars

  if cars <= 0 { return 0 }
  due = due_at(plan, stream, 0, cars - 1)
  wait = crosses_at(plan, stream, 3, cars - 1) - due - drive_between(:mill, :quarry)
  hours_wait(plan, stream, cars - 1) + (if 0 <= due < 60 * 60 { wait } else { 0 })
}

// A stop line that keeps track of its current green, which saves a division for each car.
// `free_from` is the first second at which the last car is out of the way.
type LeanStopLine { timing: Timing, green_end: Int, free_from: Int, crossings: List<Int> }
  claim (@green_end - @timing.green - @timing.offset).floor_mod(@timing.cycle) == 0
  claim @green_end - @timing.cycle <= @free_from
  claim @free_from == if @crossings.last() is some(last) { last + headway } else { -run_in_time }
  claim @free_from >= -run_in_time

spec fn LeanStopLine.has_passed(self, plan: Plan, stream: Stream, stop: Int, cars: Int) -> Bool {
  @timing == plan.timing(stream.direction.route()[stop])
    and @crossings.size == cars
    and every car in 0..cars { @crossings[car] == crosses_at(plan, stream, stop, car) }
}

fn LeanStopLine.new(take timing: Timing) -> LeanStopLine {
  green_end = -run_in_time - timing.elapsed(-run_in_time) + timing.green
  LeanStopLine { timing, green_end, free_from: -run_in_time, crossings: [] }
}

// Returns when the next car crosses, if it's `ready` to at this second.
inline fn LeanStopLine.admit(edit self, ready: Int) -> Int {
  claim result == green_from(@timing, max(ready, old @free_from))
  claim @timing == old @timing and @crossings == old @crossings + [result]

  turn = max(ready, @free_from)
  while @green_end <= turn { @green_end += @timing.cycle }
  crosses = max(turn, @green_end - @timing.green)
  @crossings.push(crosses)
  @free_from = crosses + headway
  crosses
}

// Admits the next car once there's room for it, and returns when it's due at the line `beyond`.
inline fn LeanStopLine.send(edit self, due: Int, beyond: LeanStopLine, drive: Int) -> Int {
  holds = drive * 2
  ahead = beyond.crossings.size - holds
  room_from = if ahead < 0 { due } else { beyond.crossings[ahead] + holds * headway - drive }
  @admit(max(due, room_from)) + drive
}

// `lines` are in the order that a driver meets them.
data Hour { lines: [LeanStopLine; 4], total_wait: Int }

spec fn Hour.has_run(self, plan: Plan, stream: Stream) -> Bool {
  every stop in 0..4 {
    @lines[stop].has_passed(plan, stream, stop, stream.run_in() + stream.count)
  }
}

fn run_hour(plan: Plan, stream: Stream) -> Hour {
  claim result.total_wait == hours_wait(plan, stream, stream.run_in() + stream.count)
  claim result.has_run(plan, stream)

  direction = stream.direction
  [a, b, c, d] = direction.route()
  var first = LeanStopLine(plan.timing(a)), second = LeanStopLine(plan.timing(b))
  var third = LeanStopLine(plan.timing(c)), last = LeanStopLine(plan.timing(d))
  drives = [block_before(direction, 1), block_before(direction, 2), block_before(direction, 3)]
  whole_drive = drive_between(a, d)

  var total = 0
  for car in 0..stream.run_in() + stream.count {
    invariant first.has_passed(plan, stream, 0, car)
    invariant second.has_passed(plan, stream, 1, car)
    invariant third.has_passed(plan, stream, 2, car)
    invariant last.has_passed(plan, stream, 3, car)
    invariant total == hours_wait(plan, stream, car)

    due = stream.due(car)
    proof the_hour_has_its_count(stream, car)
    at_second = first.send(due, second, drives[0])
    prove at_second == due_at(plan, stream, 1, car)
    at_third = second.send(at_second, third, drives[1])
    prove at_third == due_at(plan, stream, 2, car)
    at_last = third.send(at_third, last, drives[2])
    prove at_last == due_at(plan, stream, 3, car)
    through = last.admit(at_last)
    prove through == crosses_at(plan, stream, 3, car)
    if due >= 0 { total += through - due - whole_drive }
  }

  Hour { lines: [first, second, third, last], total_wait: total }
}

// The seconds that the hour's cars stand still in all, however long they take to get through.
pub fn total_wait(plan: Plan, stream: Stream) -> Int {
  claim result == hours_wait(plan, stream, stream.run_in() + stream.count)

  run_hour(plan, stream).total_wait
}

// Whether a car waits through a second of green with no car just ahead, as only a full block can
// make it do.
spec fn is_held(plan: Plan, stream: Stream, stop: Int, car: Int) -> Bool {
  require 0 <= stop < 4 and car >= 1

  ready = max(due_at(plan, stream, stop, car), crosses_at(plan, stream, stop, car - 1) + 2)
  green_from(plan.timing(stream.direction.route()[stop]), ready)
    < crosses_at(plan, stream, stop, car)
}

pub spec fn holds_a_car(plan: Plan, stream: Stream, stop: Int) -> Bool {
  require 0 <= stop < 4

  any car in stream.run_in()..stream.run_in() + stream.count { is_held(plan, stream, stop, car) }
}

// Each car crosses each line at the same second under two plans with the same greens, whatever
// their walks and hands.
pub proof fn cars_follow_only_the_greens(a: Plan, b: Plan, stream: Stream, stop: Int, car: Int) {
  require a.has_greens_of(b) and 0 <= stop < 4 and car >= 0
  claim due_at(a, stream, stop, car) == due_at(b, stream, stop, car)
  claim crosses_at(a, stream, stop, car) == crosses_at(b, stream, stop, car)
  decreases 4 * car + stop

  spec places = places_beyond(stop)
  if stop > 0 { cars_follow_only_the_greens(a, b, stream, stop - 1, car) }
  if car > 0 { cars_follow_only_the_greens(a, b, stream, stop, car - 1) }
  if stop < 3 and car >= places {
    cars_follow_only_the_greens(a, b, stream, stop + 1, car - places)
  }
}

proof fn waits_follow_only_the_greens(a: Plan, b: Plan, stream: Stream, cars: Int) {
  require a.has_greens_of(b)
  claim hours_wait(a, stream, cars) == hours_wait(b, stream, cars)
  decreases cars

  if cars > 0 {
    waits_follow_only_the_greens(a, b, stream, cars - 1)
    cars_follow_only_the_greens(a, b, stream, 3, cars - 1)
  }
}

proof fn holds_follow_only_the_greens(a: Plan, b: Plan, stream: Stream, stop: Int, car: Int) {
  require a.has_greens_of(b) and 0 <= stop < 4 and car >= 1
  claim is_held(a, stream, stop, car) == is_held(b, stream, stop, car)

  cars_follow_only_the_greens(a, b, stream, stop, car)
  cars_follow_only_the_greens(a, b, stream, stop, car - 1)
}

pub proof fn the_hour_follows_only_the_greens(a: Plan, b: Plan, stream: Stream) {
  require a.has_greens_of(b)
  claim total_wait(a, stream) == total_wait(b, stream)
  claim every stop in 0..3 { holds_a_car(a, stream, stop) == holds_a_car(b, stream, stop) }

  waits_follow_only_the_greens(a, b, stream, stream.run_in() + stream.count)
  prove every stop in 0..3 {
    every car in stream.run_in()..stream.run_in() + stream.count {
      is_held(a, stream, stop, car) == is_held(b, stream, stop, car)
    }
  } by {
    holds_follow_only_the_greens(a, b, stream, stop, car)
  }
}

// The stops on the route where a full block holds any of the hour's cars on a green.
pub fn blocked_stops(plan: Plan, stream: Stream) -> List<Int> {
  claim every stop in result { 0 <= stop < 3 }
  claim every stop in 0..3 { result.has(stop) == holds_a_car(plan, stream, stop) }

  hour = run_hour(plan, stream)
  [0, 1, 2].filter(stop => hour.is_blocked_at(plan, stream, stop))
}

fn Hour.is_blocked_at(self, plan: Plan, stream: Stream, stop: Int) -> Bool {
  proved require 0 <= stop < 3 and @has_run(plan, stream)
  claim result == holds_a_car(plan, stream, stop)

  line = @lines[stop]
  drive = if stop == 0 { 0 } else { block_before(stream.direction, stop) }
  for car in stream.run_in()..line.crossings.size {
    invariant every earlier in stream.run_in()..car { not is_held(plan, stream, stop, earlier) }

    due = if stop == 0 { stream.due(car) } else { @lines[stop - 1].crossings[car] + drive }
    ready = max(due, line.crossings[car - 1] + headway)
    prove is_held(plan, stream, stop, car) == (green_from(line.timing, ready) < line.crossings[car])

    // Most cars cross at once, and this runs for every period as a slider moves.
    if ready == line.crossings[car] { continue }
    if line.timing.next_green(ready) < line.crossings[car] { return true }
  }

  false
}
