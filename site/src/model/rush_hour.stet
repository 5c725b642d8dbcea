// How long drivers wait over a whole rush hour. The search for offsets asks that thousands of
// times, which is too often to build so long a Lane, so this only works out when the cars cross.
import ./lane { Lane, block_before, margin }
import ./plan { Plan }
import ./stop_line { headway }
import ./street { Direction, drive_between }
import ./timing { Timing }

const hour = 3600

// The rush hour's cars are those that are due at the first signal in the hour from 0:00.
pub fn cars_an_hour(direction: Direction) -> Int { hour / direction.spacing }

fn first_car(direction: Direction) -> Int { margin / direction.spacing }

// A stop line that keeps track of its current green, which saves a division for each car.
// `free_from` is the first second at which the last car is out of the way.
type Line { timing: Timing, green_end: Int, free_from: Int, crossings: List<Int> }

fn Line.new(take timing: Timing) -> Line {
  green_end = -margin - timing.elapsed(-margin) + timing.green
  Line { timing, green_end, free_from: -margin, crossings: [] }
}

// Returns when the next car crosses, if it's `ready` to at this second.
inline fn Line.admit(edit self, ready: Int) -> Int {
  turn = max(ready, @free_from)
  while @green_end <= turn { @green_end += @timing.cycle }
  crosses = max(turn, @green_end - @timing.green)
  @crossings.push(crosses)
  @free_from = crosses + headway
  crosses
}

// Admits the next car once there's room for it, and returns when it's due at the line `beyond`.
inline fn Line.send(edit self, due: Int, beyond: Line, drive: Int) -> Int {
  holds = drive * 2
  ahead = beyond.crossings.size - holds
  room_from = if ahead < 0 { due } else { beyond.crossings[ahead] + holds * headway - drive }
  @admit(max(due, room_from)) + drive
}

// The seconds that the rush hour's cars stand still in all, however long they take to get through.
pub fn total_wait(plan: Plan, direction: Direction) -> Int {
  [a, b, c, d] = direction.route()
  var first = Line(plan.timing(a)), second = Line(plan.timing(b))
  var third = Line(plan.timing(c)), last = Line(plan.timing(d))
  drives = [block_before(direction, 1), block_before(direction, 2), block_before(direction, 3)]
  (spacing, whole_drive) = (direction.spacing, drive_between(a, d))

  var total = 0
  for car in 0..first_car(direction) + cars_an_hour(direction) {
    due = car * spacing - margin
    at_second = first.send(due, second, drives[0])
    at_third = second.send(at_second, third, drives[1])
    at_last = third.send(at_third, last, drives[2])
    through = last.admit(at_last)
    if due >= 0 { total += through - due - whole_drive }
  }

  total
}
