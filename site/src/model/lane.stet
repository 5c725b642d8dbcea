// Drives a steady stream of cars through the four signals, in one lane of one direction.
import ./counts { Stream }
import ./plan { Plan }
import ./stop_line { StopLine, headway }
import ./street { Direction, Signal, drive_between }

// The charts run from second 0 to this one.
pub const horizon = 360

// Cars keep coming for this many seconds more, since the back of a long queue is made of cars that
// aren't due yet.
const run_out_time = 120

// `lines` are in the order that a driver meets them.
pub type Lane {
  pub readonly stream: Stream,
  pub readonly cars: Size,
  pub readonly lines: [StopLine; 4],
}
  claim every stop, signal in @stream.direction.route() { @lines[stop].timing.signal == signal }
  claim every stop in 1..4 { @lines[stop].timing.cycle == @lines[0].timing.cycle }

  // Cars are due at the first signal at a steady pace, whatever is queuing there.
  claim every car, passage in @lines[0].passages { passage.due == @stream.due_time(car) }

  // No car is lost or added along the way, and each takes the whole drive between two signals.
  claim every line in @lines { line.passages.size == @cars }
  claim every stop in 1..4 {
    every car in 0..@cars {
      @lines[stop].passages[car].due
        == @lines[stop - 1].passages[car].leaves + block_before(@stream.direction, stop)
    }
  }

  // A car is only made to wait for room when the block beyond is full. The last has no end.
  claim every stop in 0..3 {
    every car in 0..@cars {
      passage = @lines[stop].passages[car]
      places = places_beyond(stop)
      passage.room_from
        == if car < places { passage.due } else { gap_arrives(@lines[stop + 1], car, places) }
    }
  }
  claim every passage in @lines[3].passages { passage.room_from == passage.due }

// How many standing cars fit in the block beyond a stop, at 22 feet each. Whichever way a car goes,
// its second block is the 1,232 feet between Orchard and Market, and the other two are 1,056.
pub spec fn places_beyond(stop: Int) -> Int {
  claim if 0 <= stop < 3 {
    every direction: Direction {
      route = direction.route()
      result == (route[stop + 1].feet() - route[stop].feet()).abs() / 22
    }
  }

  if stop == 1 { 56 } else { 48 }
}

// When the first car in a full block leaves, its gap takes a second and a half to move back each
// place. This is when it reaches the entrance, for `car` to take.
spec fn gap_arrives(line: StopLine, car: Int, places: Int) -> Int {
  line.passages[car - places].leaves + places * 3 / 2
}

// The seconds that it takes to drive to a stop on the route from the one before it.
pub fn block_before(direction: Direction, stop: Int) -> Int {
  route = direction.route()
  drive_between(route[stop - 1], route[stop])
}

pub fn Lane.new(plan: Plan, stream: Stream) -> Lane {
  claim every stop, signal in stream.direction.route() {
    result.lines[stop].timing == plan.timing(signal)
  }

  claim result.stream == stream

  // Every car that's due enters the street, from two minutes before the charts to two after.
  claim stream.due_time(result.cars - 1) < 8 * 60 <= stream.due_time(result.cars)

  [a, b, c, d] = stream.direction.route()
  lines = [
    StopLine(plan.timing(a)), StopLine(plan.timing(b)),
    StopLine(plan.timing(c)), StopLine(plan.timing(d)),
  ]

  var lane = Lane { stream, cars: 0, lines }
  while lane.next_due() < horizon + run_out_time { lane.add_car() }
  lane
}

pub fn Lane.next_due(self) -> Int { @stream.due(@cars) }

// Lets the traffic go on for one more car.
pub fn Lane.add_car(edit self) {
  claim every stop in 0..4 { @lines[stop].timing == (old @lines)[stop].timing }
  claim @stream == old @stream and @cars == old @cars + 1

  var due = @next_due()
  for stop in 0..3 {
    drive = block_before(@stream.direction, stop + 1)
    room_from = room_in_block(@lines[stop + 1], drive) else due
    due = @lines[stop].admit(due, room_from) + drive
  }

  _ = @lines[3].admit(due, due)
  @cars += 1
}

// When the next car can enter the block that leads to this line, or none if too few cars have come
// to fill it. A block holds two standing cars for each second of its drive.
fn room_in_block(line: StopLine, drive: Int) -> Int? {
  holds = drive * 2
  if line.passages.size < holds { return none }
  line.passages[line.passages.size - holds].leaves + holds * headway - drive
}

pub fn Lane.line_at(self, signal: Signal) -> read StopLine {
  claim result.timing.signal == signal

  @lines[if @stream.direction == :eastbound { Int(signal) } else { 3 - Int(signal) }]
}

// The cars that the count of nonstop ones covers: those due at the first signal during the charts.
pub fn Lane.counted_cars(self) -> List<Int> {
  List.filled_by(@cars, car => car).filter(car => 0 <= @lines[0].passages[car].due < horizon)
}

// The next car to be due at the first signal.
pub fn Lane.next_car(self, second: Int) -> Int {
  @lines[0].passages.partition_point(car => car.due < second)
}

// The seconds that a car spends standing still, over the whole street.
pub fn Lane.delay(self, car: Int) -> Int {
  spec trip = @lines[3].passages[car].leaves - @lines[0].passages[car].due
  claim result == trip - drive_between(:mill, :quarry)

  @lines.sum(line => line.passages[car].leaves - line.passages[car].due)
}

// How many cars never stop again, once they're past the first signal.
pub fn Lane.wave_riders(self) -> Int {
  @counted_cars()
    .count(car => @lines[1..].all(line => line.passages[car].leaves == line.passages[car].due))
}

// Whether, in the charts' six minutes, a full block beyond this stop holds back a car that could
// otherwise have crossed: one that has come, has a green, and has no car just ahead.
pub fn Lane.is_blocked_at(self, stop: Size) -> Bool {
  require stop < 4
  claim result == any car in 0..@cars { is_held_back(@lines[stop], car) }

  line = @lines[stop]
  for car, passage in line.passages {
    turn = if car > 0 { line.passages[car - 1].leaves + headway } else { passage.due }
    chance = line.timing.next_green(max(max(passage.due, turn), 0))
    if chance < min(passage.room_from, horizon) { return true }
  }

  false
}

spec fn is_held_back(line: StopLine, car: Int) -> Bool {
  any second in 0..6 * 60 {
    line.passages[car].due <= second < line.passages[car].leaves
      and line.timing.shows_green(second)
      and (car == 0 or second >= line.passages[car - 1].leaves + 2)
  }
}

// Only three things hold a car at a line: the light, the car ahead, and a full block beyond.
spec fn can_cross(lane: Lane, stop: Int, car: Int, second: Int) -> Bool {
  line = lane.lines[stop]
  if not line.timing.shows_green(second) { return false }
  if car > 0 and second < line.passages[car - 1].leaves + 2 { return false }
  if stop == 3 { return true }
  places = places_beyond(stop)
  car < places or second >= gap_arrives(lane.lines[stop + 1], car, places)
}

// Each car crosses each line at the first second that it can.
pub proof fn no_green_is_wasted(lane: Lane, stop: Size, car: Size) {
  require stop < 4 and car < lane.cars

  spec passage = lane.lines[stop].passages[car]
  claim can_cross(lane, stop, car, passage.leaves)
  claim every second in passage.due..passage.leaves { not can_cross(lane, stop, car, second) }
}

// A car has crossed one line by the time that it joins the next queue, so it's never counted twice.
pub proof fn no_car_is_in_two_queues(lane: Lane, stop: Size, car: Size) {
  require 1 <= stop < 4 and car < lane.cars
  claim lane.lines[stop].passages[car].joins > lane.lines[stop - 1].passages[car].leaves
}
