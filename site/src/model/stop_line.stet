// One lane's queue at one signal.
import ./timing { Timing }

// A queue moves off at one car every two seconds.
pub const headway = 2

// One car's times at a stop line. It `joins` the queue when it first stops, was `due` at the line
// if nothing had stopped it, and `leaves` over it. If it never stops, all three are the same.
// `room_from` is when the block beyond has space for it.
pub data Passage { joins: Int, due: Int, leaves: Int, room_from: Int } where joins <= due <= leaves

pub type StopLine { pub readonly timing: Timing, pub readonly passages: List<Passage> }
  // Cars only leave on a green, in the order that they came, and no faster than a queue can move.
  claim every passage in @passages { @timing.is_green(passage.leaves) }
  claim every car in 1..@passages.size {
    @passages[car].leaves >= @passages[car - 1].leaves + headway
  }

  // A car waits for room, but never sits through a second of green that it could have used.
  claim every passage in @passages { passage.leaves >= passage.room_from }
  claim every car, passage in @passages {
    every second in max(passage.due, passage.room_from)..passage.leaves {
      not @timing.shows_green(second) or (car > 0 and second < @passages[car - 1].leaves + headway)
    }
  }

  // A car joins the queue half a second before it's due for each car in its way, which is the drive
  // past one standing car.
  claim every car, passage in @passages {
    passage.joins == passage.due - in_the_way(@passages[..car], passage.due) / 2
  }

// How many of the cars `ahead` leave too late for one that's `due` to follow them without stopping.
spec fn in_the_way(ahead: [Passage], due: Int) -> Int {
  claim 0 <= result <= ahead.size
  claim every car in ahead.size - result..ahead.size {
    ahead[car].leaves + 2 * (ahead.size - car) > due
  }

  claim result == ahead.size or ahead[ahead.size - result - 1].leaves + 2 * (result + 1) <= due

  last = ahead.last() else return 0
  if last.leaves + 2 <= due { 0 } else { 1 + in_the_way(ahead[..ahead.size - 1], due - 2) }
}

pub fn StopLine.new(take timing: Timing) -> StopLine { StopLine { timing, passages: [] } }

// Adds the next car, and returns when it leaves. However long it waits, it keeps its place.
pub fn StopLine.admit(edit self, due: Int, room_from: Int) -> Int {
  spec earlier = old @passages
  claim @timing == old @timing
  claim @passages.size == earlier.size + 1 and @passages[..earlier.size] == earlier
  claim @passages[earlier.size].due == due and @passages[earlier.size].leaves == result
  claim @passages[earlier.size].room_from == room_from

  turn = if @passages.last() is some(ahead) { ahead.leaves + headway } else { due }
  leaves = @timing.next_green(max(max(due, room_from), turn))

  // It stops short of the line, by half a second's drive for each car in its way.
  joins = due - @cars_in_the_way(@passages.size, due) / 2
  @passages.push(Passage { joins, due, leaves, room_from })
  leaves
}

// How many of the cars before this one leave too late for it to follow them without stopping.
pub fn StopLine.cars_in_the_way(self, car: Size, due: Int) -> Size {
  require car <= @passages.size
  claim result == in_the_way(@passages[..car], due)

  for place in 1..=car {
    if @passages[car - place].leaves + place * headway <= due { return place - 1 }
  }

  car
}

// How many cars have stopped for this signal, and not yet crossed its line.
pub fn StopLine.queue_at(self, second: Int) -> Int {
  @passages.count(car => car.joins <= second < car.leaves)
}

// How many cars queued during the green that ends at this second, and didn't get through.
pub fn StopLine.left_behind(self, green_end: Int) -> Int {
  @passages.count(car => car.joins < green_end <= car.leaves)
}

// The most cars that one green can let through.
pub fn cars_per_green(timing: Timing) -> Int { timing.green.ceil_div(headway) }

// A queue changes only by the cars that join it and those that leave, even as a new cycle starts.
pub proof fn queues_carry_over(line: StopLine, second: Int, next: Int) {
  require next == second + 1

  spec joined = line.passages.count(car => car.joins == next)
  spec left = line.passages.count(car => car.leaves == next)
  claim line.queue_at(next) == line.queue_at(second) + joined - left
  claim if not line.timing.is_green(next) { line.queue_at(next) >= line.queue_at(second) }
}

// A car that's held up is in the queue for all of its wait, and one that isn't is never in it.
pub proof fn only_stopped_cars_queue(line: StopLine, car: Size) {
  require car < line.passages.size

  spec passage = line.passages[car]
  claim (passage.joins < passage.leaves) == (passage.due < passage.leaves)
}

// All the cars that a green leaves behind are still queuing, at each second until the next green.
pub proof fn cars_left_behind_stay_in_the_queue(line: StopLine, green_end: i32, second: i32) {
  require green_end <= second < line.timing.next_green(green_end)

  spec joined = line.passages.count(car => green_end <= car.joins <= second)
  claim line.queue_at(second) == line.left_behind(green_end) + joined
}
