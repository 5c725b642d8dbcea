// How many cars come, and when each is due. No plan has any say in that.
import ./street { Direction }

pub const min_count = 100
pub const max_count = 1000
pub const seconds_an_hour = 3600

// Cars start this many seconds before the charts do, so that the street isn't empty.
pub const run_in_time = 120

// Cars an hour, in one lane.
pub type Count = Int where min_count <= it <= max_count

pub data Counts { eastbound: Count, westbound: Count }

// The cars that enter one lane. They're numbered from the start of the run-in.
pub data Stream { direction: Direction, count: Count }

// Reads a count as it's typed. The page writes the largest with a comma, so that's taken too.
pub fn parse_count(typed: Str) -> Count? {
  text = typed.trim()
  if text == max_count.with_commas() { return max_count }
  Count.of(try text.parse_digits(10))
}

pub fn Counts.stream(self, direction: Direction) -> Stream {
  Stream { direction, count: if direction == :eastbound { @eastbound } else { @westbound } }
}

// How many cars are due before 0:00.
pub fn Stream.run_in(self) -> Int { run_in_time * @count / seconds_an_hour }

// When a car is due at the first signal.
pub fn Stream.due(self, car: Int) -> Int {
  claim result == @due_time(car)

  ((car - @run_in()) * seconds_an_hour).floor_div(@count)
}

// For claims about any car at all, where `due` could overflow. The run-in's two minutes bring a
// thirtieth of the hour's cars.
pub spec fn Stream.due_time(self, car: Int) -> Int {
  opaque

  ((car - @count / 30) * 3600).floor_div(@count)
}

// The hour has exactly as many cars as its count says, and the run-in has all those due from −2:00.
pub proof fn the_hour_has_its_count(stream: Stream, car: Int) {
  claim (0 <= stream.due_time(car) < 60 * 60) == (0 <= car - stream.run_in() < stream.count)
  claim (stream.due_time(car) >= -2 * 60) == (car >= 0)
  claim stream.due_time(stream.run_in()) == 0
}

// Rounding changes the time between any two cars by less than a second.
pub proof fn cars_are_evenly_spaced(stream: Stream, first: Int, last: Int) {
  spec apart = stream.due_time(last) - stream.due_time(first)
  claim (apart - 1) * stream.count < (last - first) * 3600 < (apart + 1) * stream.count
}
