import ./helpers {
  cars_stuck_an_hour, morning_counts, morning_east, morning_west, repeating_counts, repeats_after,
  varied_plan,
}
import ./plan { today }
import ./stop_line { StopLine }

fn with_greens(orchard: Int, market: Int) -> Plan {
  var plan = copy today
  plan.set_green(:orchard, orchard)
  plan.set_green(:market, market)
  plan
}

test "today, nothing is overloaded and the longest queue is at the first signal" {
  expect Direction.all.all(
    direction => overloads(today, morning_counts.stream(direction)).is_empty()
  )
  eastbound = Traffic(today, morning_counts).eastbound
  expect eastbound.average_delay() == 14  // 165 seconds among 12 cars.
  expect eastbound.peak() == Peak { signal: :mill, cars: 7 }
}

test "a signal behind a tighter one isn't overloaded" {
  expect overloads(with_greens(17, 22), morning_east)
    == [Overload { signal: :orchard, cars_per_green: 9, extra_cars_an_hour: 180 }]
  expect overloads(with_greens(22, 17), morning_east).map(it => it.extra_cars_an_hour) == [60, 120]
  expect overloads(with_greens(23, 23), morning_east).is_empty()
  expect overloads(with_greens(17, 22), morning_west).is_empty()
}

test "the band is what all four greens have in common" {
  expect green_band(today, :eastbound) == Band { start: 0, seconds: 28 }
  var plan = with_greens(17, 29)
  plan.set_offset(:market, 57)
  expect green_band(plan, :eastbound) == Band { start: 5, seconds: 12 }
  plan.set_offset(:market, 10)
  expect green_band(plan, :eastbound).seconds == 0

  // Leaving Quarry Road, the four greens allow 16 to 44, 28 to 56, 32 to 60 and 44 to 71.
  expect green_band(today, :westbound) == Band { start: 44, seconds: 1 }
}

fn meets_only_greens(plan: Plan, direction: Direction, start: Int) -> Bool {
  Signal.all.all(signal => {
    drive = if direction == :eastbound { signal.drive } else { 76 - signal.drive }
    plan.timing(signal).phase_at(start + drive) == :green
  })
}

test "the band is clear, and no wider one is" (seed: u32, direction: Direction) {
  plan = varied_plan(seed, morning_counts.stream(direction))
  band = green_band(plan, direction)
  clear = List.filled_by(2 * plan.cycle, start => meets_only_greens(plan, direction, start))
  expect not clear[band.start..band.start + band.seconds].has(false)
  for start in 0..plan.cycle { expect clear[start..start + band.seconds + 1].has(false) }
}

// The two cars are a whole number of cycles apart, so they meet the same lights.
test "an overload makes later cars wait longer" (orchard: u8, market: u8) {
  plan = with_greens(10 + Int(orchard) % 20, 10 + Int(market) % 20)
  lane = Lane(plan, morning_east)
  expect (lane.delay(119) > lane.delay(47)) == not overloads(plan, morning_east).is_empty()
}

// Counts the cars in and out of each signal, on a street whose blocks never fill, so that none is
// blamed for a queue that has backed up from the next.
fn counted_overloads(plan: Plan, stream: Stream) -> List<Overload> {
  period = repeats_after(plan, stream)
  var found = List<Overload>()
  var arrivals = List.filled_by(2 * stream.count, car => car * 3600 / stream.count)
  var previous = stream.direction.route()[0]
  for signal in stream.direction.route() {
    var line = StopLine(plan.timing(signal))
    for arrival in arrivals { _ = line.admit(arrival + drive_between(previous, signal), 0) }
    (arrivals, previous) = (line.passages.map(car => car.leaves), signal)

    came = line.passages.count(car => 3600 <= car.due < 3600 + period)
    went = line.passages.count(car => 3600 <= car.leaves < 3600 + period)
    if came == went { continue }
    extra = (F64((came - went) * 3600) / F64(period)).round().to_int() else panic("not a number")
    found.push(Overload {
      signal,
      cars_per_green: went * plan.cycle / period,
      extra_cars_an_hour: extra,
    })
  }

  found
}

fn expect_cars_to_bear_out_overloads(plan: Plan, stream: Stream) {
  overloaded = overloads(plan, stream)
  expect overloaded == counted_overloads(plan, stream)

  // Full blocks move a queue back along the street, but don't add to it. Each rate is rounded.
  stuck = cars_stuck_an_hour(plan, stream)
  expect (stuck - F64(overloaded.sum(it => it.extra_cars_an_hour))).abs()
    <= 0.5 * F64(overloaded.size)
}

test "overloads are where the cars fall behind, and by as much" (seed: u32, direction: Direction) {
  set_time_limit(120s)
  for counts in repeating_counts {
    stream = counts.stream(direction)
    expect_cars_to_bear_out_overloads(varied_plan(seed, stream), stream)
  }
}

test "at every cycle and signal, one second of green decides whether it keeps up" {
  set_time_limit(120s)
  (stream, signal) = (each(morning_east, morning_west), Signal.all[each(0..4)])
  for cycle in 45..=120 {
    var plan = Plan { ..today, cycle }
    for other in Signal.all { plan.set_green(other, cycle) }

    // A cycle's last car crosses in the last second of this green.
    needed = 2 * (cycle * stream.count).ceil_div(3600) - 1
    is_only_limit = 10 < needed <= plan.timing(:orchard).max_green()
    for green in [needed - 1, needed] {
      plan.set_green(signal, green)
      expect_cars_to_bear_out_overloads(plan, stream)
      if is_only_limit {
        expect overloads(plan, stream).is_empty() == (green == needed)
      }
    }
  }
}

// Today, Mill Street's green passes 14 cars a minute.
test "one car an hour decides whether a signal keeps up" {
  expect overloads(today, Stream { direction: :eastbound, count: 840 }).is_empty()
  expect overloads(today, Stream { direction: :eastbound, count: 841 })
    == [Overload { signal: :mill, cars_per_green: 14, extra_cars_an_hour: 1 }]
}
