// Where each car is on the street, from one moment to the next.
import ./lane { Lane }
import ./stop_line { StopLine, headway }
import ./street { Direction, feet_per_second }

// How many seconds a trace runs on before its first corner and after its last.
const run_on = 90.0

// `feet` are measured east from Mill Street.
pub data Point { second: F64, feet: F64 }

// A car moves in a straight line from each corner to the next, at full speed or not at all.
pub data Trace { key car: Int, corners: List<Point> }

pub fn traces(lane: Lane) -> List<Trace> { List.filled_by(lane.cars, car => trace_car(lane, car)) }

fn velocity(direction: Direction) -> F64 {
  F64(if direction == :eastbound { feet_per_second } else { -feet_per_second })
}

fn Point.driven(self, direction: Direction, seconds: F64) -> Point {
  Point { second: @second + seconds, feet: @feet + seconds * velocity(direction) }
}

fn trace_car(lane: Lane, car: Size) -> Trace {
  var corners = lane.lines.flat_map(line => approach(line, lane.stream.direction, car))
  corners.insert(0, corners[0].driven(lane.stream.direction, -run_on))
  corners.push(corners[corners.size - 1].driven(lane.stream.direction, run_on))
  Trace { car, corners }
}

// Where a car stops and starts on its way to one signal, and then where it crosses the line. It's
// held by each car ahead that has to wait, so it moves up a long queue in steps, one to a green.
fn approach(line: StopLine, direction: Direction, car: Size) -> List<Point> {
  var corners = List<Point>()
  var due = line.passages[car].due
  for place in reverse 0..=line.cars_in_the_way(car, due) {
    held_until = line.passages[car - place].leaves + place * headway
    if held_until <= due { continue }

    // Each place in the queue is half a second's drive further back.
    back = -F64(place) / 2.0
    corners.push(on_line(line, due).driven(direction, back))
    corners.push(on_line(line, held_until).driven(direction, back))
    due = held_until
  }

  corners.push(on_line(line, due))
  corners
}

fn on_line(line: StopLine, second: Int) -> Point {
  Point { second: F64(second), feet: F64(line.timing.signal.feet()) }
}

pub fn Trace.stops(self) -> Int {
  var stops = 0
  for i in 1..@corners.size {
    if @corners[i - 1].feet == @corners[i].feet and @corners[i - 1].second < @corners[i].second {
      stops += 1
    }
  }

  stops
}

pub data Sighting { key car: Int, feet: F64, is_stopped: Bool }

// Returns none if the car is far from the street at that second.
pub fn Trace.at(self, second: F64) -> Sighting? {
  next = try @corners.find_where(corner => corner.second > second)
  if next == 0 { return none }
  (from, to) = (@corners[next - 1], @corners[next])
  feet = from.feet + (to.feet - from.feet) * (second - from.second) / (to.second - from.second)
  Sighting { car: @car, feet, is_stopped: from.feet == to.feet }
}
