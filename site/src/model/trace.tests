import ./plan { Plan, today }
import ./street { Signal }

// A second model of the traffic, which knows nothing of queues. Time goes in half seconds, and the
// road in 22-foot cells. At each tick a car moves on one cell, unless it's at a light that isn't
// green, or that would take it to where the car ahead was three ticks ago.
const first_tick = -500
const ticks = 1222

fn cell_of(signal: Signal, direction: Direction) -> Int {
  2 * (if direction == :eastbound { signal.drive } else { 76 - signal.drive })
}

fn cells_of_next_car(plan: Plan, direction: Direction, due: Int, ahead: [Int]) -> List<Int> {
  lights = Map.of(Signal.all, signal => (cell_of(signal, direction), plan.timing(signal)))
  var cells: List<Int> = [first_tick - 2 * due]
  for tick in 1..ticks {
    cell = cells[tick - 1]
    second = (first_tick + tick - 1).floor_div(2)
    is_held = lights.get(cell) is some(light) and light.phase_at(second) != :green
    is_too_close = ahead.get(tick - 3) is some(was_at) and cell + 1 >= was_at
    cells.push(if is_held or is_too_close { cell } else { cell + 1 })
  }

  cells
}

fn expect_models_to_agree(plan: Plan, direction: Direction) {
  var cells = List<Int>()
  for trace in traces(Lane(plan, direction)) {
    cells = cells_of_next_car(plan, direction, -120 + trace.car * direction.spacing, cells)
    for second in 0..=360 {
      cell = cells[2 * second - first_tick]
      if not (-40 <= cell <= 192) { continue }
      feet = 22 * (if direction == :eastbound { cell } else { 152 - cell })
      seen = trace.at(F64(second)) else panic("car {trace.car} is missing at {second}")
      expect (seen.feet - F64(feet)).abs() < 0.001
      expect seen.is_stopped == (cells[2 * second - first_tick + 1] == cell)
    }
  }
}

test "every car is where a tick-by-tick model puts it" (plan: Plan, direction: Direction) {
  set_time_limit(120s)
  expect_models_to_agree(plan, direction)
}

test "a queue that fills its block holds cars at the signal before" {
  var plan = Plan { ..today, cycle: 120 }
  plan.set_green(:orchard, 10)
  expect_models_to_agree(plan, :eastbound)

  // The block is 1,056 feet long, which is 48 cars.
  lane = Lane(plan, :eastbound)
  expect List.filled_by(361, second => lane.line_at(:orchard).queue_at(second)).max() == 48
  expect lane.line_at(:mill).queue_at(360) > 20
}
