import ./counts { Counts }
import ./helpers { crowded_street, morning_counts, morning_east, varied_counts, varied_plan }
import ./plan { Plan, today }
import ./street { Signal }
import ./traffic { Flow, Traffic, jams_along }

// A second model of the traffic, which knows nothing of queues. Time goes in half seconds, and the
// road in 22-foot cells. At each tick a car moves on one cell, unless it's at a light that isn't
// green, or that would take it to where the car ahead was three ticks ago.
const first_tick = -500
const ticks = 1222
const last_cell = 192

// `cells` has where a car is at each tick, until the charts are over and it has left the street.
data Car { due: Int, cells: List<Int> }

fn tick_of(second: Int) -> Int { 2 * second - first_tick }

fn cell_of(signal: Signal, direction: Direction) -> Int {
  2 * (if direction == :eastbound { signal.drive } else { 76 - signal.drive })
}

fn cells_of_next_car(plan: Plan, direction: Direction, due: Int, ahead: [Int]) -> List<Int> {
  lights = Map.of(Signal.all, signal => (cell_of(signal, direction), plan.timing(signal)))
  var cells: List<Int> = [first_tick - 2 * due]
  while cells.size < ticks or cells[cells.size - 1] <= last_cell {
    tick = cells.size
    cell = cells[tick - 1]
    second = (first_tick + tick - 1).floor_div(2)
    is_held = lights.get(cell) is some(light) and light.phase_at(second) != :green
    is_too_close = ahead.get(tick - 3) is some(was_at) and cell + 1 >= was_at
    cells.push(if is_held or is_too_close { cell } else { cell + 1 })
  }

  cells
}

// Car k is due at k × 3600 / N seconds, rounded down, and the first are those due from −2:00.
fn due_times(counts: Counts, direction: Direction, until: Int) -> List<Int> {
  count = if direction == :eastbound { counts.eastbound } else { counts.westbound }
  var times = List<Int>()
  for k in -2000..2000 {
    due = (F64(k * 3600) / F64(count)).floor().to_int() else panic("not a number")
    if -120 <= due < until { times.push(due) }
  }

  times
}

// These keep coming for a minute longer than a lane's do, to show that the charts miss none.
fn drive_by_ticks(plan: Plan, counts: Counts, direction: Direction) -> List<Car> {
  var cars = List<Car>(), cells = List<Int>()
  for due in due_times(counts, direction, 540) {
    cells = cells_of_next_car(plan, direction, due, cells)
    cars.push(Car { due, cells })
  }

  cars
}

fn Car.is_stopped(self, tick: Int) -> Bool { @cells[tick + 1] == @cells[tick] }

// The cell that it's in, for each tick that it spends standing still.
fn Car.standing(self) -> List<Int> {
  var found = List<Int>()
  for tick in 0..@cells.size - 1 {
    if @is_stopped(tick) { found.push(@cells[tick]) }
  }

  found
}

// As the footnote says, a car counts as queuing from its first stop until it crosses the line.
fn count_queues(cars: [Car], direction: Direction) -> List<List<Int>> {
  var queues = List.filled(4, List.filled(361, 0))
  for car in cars {
    var tick = 0
    for signal in direction.route() {
      line = cell_of(signal, direction)
      var has_stopped = false
      while tick <= tick_of(360) and car.cells[tick + 1] <= line {
        has_stopped = has_stopped or car.is_stopped(tick)
        if has_stopped and tick >= tick_of(0) and tick % 2 == 0 {
          queues[Int(signal)][(tick - tick_of(0)) / 2] += 1
        }

        tick += 1
      }
    }
  }

  queues
}

fn expect_same_positions(flow: Flow, cars: [Car]) {
  for trace in flow.traces {
    car = cars[trace.car]
    for second in 0..=360 {
      cell = car.cells[tick_of(second)]
      if not (-40 <= cell <= last_cell) { continue }
      feet = 22 * (if flow.lane.stream.direction == :eastbound { cell } else { 152 - cell })
      seen = trace.at(F64(second)) else panic("car {trace.car} is missing at {second}")
      expect (seen.feet - F64(feet)).abs() < 0.001
      expect seen.is_stopped == car.is_stopped(tick_of(second))
    }
  }

  expect cars[flow.traces.size..].all(car => car.cells[tick_of(360)] < -40)
}

fn expect_same_queues(flow: Flow, cars: [Car]) {
  queues = count_queues(cars, flow.lane.stream.direction)
  for signal in Signal.all {
    (line, queue) = (flow.lane.line_at(signal), queues[Int(signal)])
    expect flow.queues[Int(signal)] == queue
    expect flow.peak_at(signal).cars == queue.max()

    // The cars that carry over are those still queuing in the last second of a green.
    for end in line.timing.starts_between(:yellow, 1, 361) {
      expect line.left_behind(end) == queue[end - 1]
    }
  }

  expect flow.peak().cars == queues.flat_map(queue => queue).max()
}

fn expect_same_delays(flow: Flow, cars: [Car]) {
  var riders = 0
  for number, car in cars[..flow.traces.size] {
    standing = car.standing()
    expect 2 * flow.lane.delay(number) == standing.size
    expect flow.traces[number].stops() == Set.of(standing).size
    if 0 <= car.due < 360 and standing.all(cell => cell <= 0) { riders += 1 }
  }

  expect flow.lane.wave_riders() == riders
}

fn expect_models_to_agree(plan: Plan, counts: Counts, direction: Direction) {
  traffic = Traffic(plan, counts)
  cars = drive_by_ticks(plan, counts, direction)
  expect_same_positions(traffic.flow(direction), cars)
  expect_same_queues(traffic.flow(direction), cars)
  expect_same_delays(traffic.flow(direction), cars)
}

test "positions, queues and delays match a tick-by-tick model" (
  plan: Plan,
  counts: Counts,
  direction: Direction,
) {
  set_time_limit(120s)
  expect_models_to_agree(plan, counts, direction)
}

test "the models agree on greens of every length" (seed: u32, direction: Direction) {
  set_time_limit(120s)
  counts = varied_counts(seed)
  expect_models_to_agree(varied_plan(seed, counts.stream(direction)), counts, direction)
}

test "the models agree on today's timing" {
  for direction in Direction.all { expect_models_to_agree(today, morning_counts, direction) }
}

test "the models agree on the longest queue that a first signal can have" {
  for direction in Direction.all {
    var plan = Plan { ..today, cycle: 120 }
    plan.set_green(direction.route()[0], 10)
    expect_models_to_agree(plan, morning_counts, direction)
    expect_models_to_agree(plan, Counts { eastbound: 1000, westbound: 1000 }, direction)
  }
}

test "a queue that fills its block holds cars at the signal before" {
  var plan = Plan { ..today, cycle: 120 }
  plan.set_green(:orchard, 10)
  expect_models_to_agree(plan, morning_counts, :eastbound)

  // The block is 1,056 feet long, which is 48 cars.
  lane = Lane(plan, morning_east)
  expect List.filled_by(361, second => lane.line_at(:orchard).queue_at(second)).max() == 48
  expect lane.line_at(:mill).queue_at(360) > 20
}

// The seconds that each car of the hour stands still, however long it takes to get through.
fn hour_by_ticks(plan: Plan, counts: Counts, direction: Direction) -> List<F64> {
  var waits = List<F64>(), cells = List<Int>()
  for due in due_times(counts, direction, 60 * 60) {
    cells = cells_of_next_car(plan, direction, due, cells)
    if due >= 0 { waits.push(F64(Car { due, cells }.standing().size) / 2.0) }
  }

  waits
}

fn rounded_mean(waits: [F64]) -> F64 { (waits.sum() / F64(waits.size)).round() }

test "every average wait matches an hour of the tick-by-tick model" (seed: u32, tight: Direction) {
  set_time_limit(120s)
  counts = varied_counts(seed)
  traffic = Traffic(varied_plan(seed, counts.stream(tight)), counts)
  eastbound = hour_by_ticks(traffic.plan, counts, :eastbound)
  westbound = hour_by_ticks(traffic.plan, counts, :westbound)
  expect eastbound.size == counts.eastbound and westbound.size == counts.westbound
  expect F64(traffic.eastbound.average_delay()) == rounded_mean(eastbound)
  expect F64(traffic.westbound.average_delay()) == rounded_mean(westbound)
  expect F64(traffic.average_delay()) == rounded_mean(eastbound + westbound)
}

// The signals just beyond those where one of the hour's cars stands on the line during a green.
fn full_blocks_by_ticks(plan: Plan, counts: Counts, direction: Direction) -> List<Signal> {
  route = direction.route()
  var found = Set<Signal>(), cells = List<Int>()
  for due in due_times(counts, direction, 60 * 60) {
    cells = cells_of_next_car(plan, direction, due, cells)
    if due < 0 { continue }
    for stop, signal in route {
      (line, timing) = (cell_of(signal, direction), plan.timing(signal))
      for tick in cells.partition_point(it => it < line)
          ..cells.partition_point(it => it <= line) - 1 {
        if timing.phase_at((first_tick + tick).floor_div(2)) == :green {
          _ = found.add(route[stop + 1])
        }
      }
    }
  }

  route.filter(signal => found.has(signal))
}

test "with no short green, the jams are where the tick-by-tick model's blocks fill" (
  seed: u32,
  direction: Direction,
) {
  set_time_limit(120s)
  (plan, counts) = crowded_street(seed, direction)
  expect jams_along(plan, counts.stream(direction)) == full_blocks_by_ticks(plan, counts, direction)
}
