// The green runs from 0 to 10 in each minute, so it lets five cars through.
fn short_green(arrivals: [Int]) -> StopLine {
  var line = StopLine(Timing(:orchard, 60, 26, 0))
  for due in arrivals { _ = line.admit(due, due) }
  line
}

test "a car goes straight through a green, and waits out a yellow" {
  line = short_green([3, 10])
  expect line.passages.map(car => car.leaves) == [3, 60]
  expect [3, 9, 10, 59, 60].map(second => line.queue_at(second)) == [0, 0, 1, 1, 0]
  expect line.left_behind(10) == 0
}

test "cars that miss a green are first in line for the next" {
  line = short_green([20, 25, 30, 35, 40, 45, 50, 80])
  expect cars_per_green(line.timing) == 5
  expect line.passages.map(car => car.leaves) == [60, 62, 64, 66, 68, 120, 122, 124]
  expect line.passages.map(car => car.joins) == [20, 25, 29, 34, 38, 43, 47, 79]
  expect line.left_behind(70) == 2 and line.queue_at(119) == 3
}

test "a car waits at a green until there's room beyond it" {
  var line = short_green([])
  expect line.admit(0, 6) == 6
  expect line.admit(2, 10) == 60
}
