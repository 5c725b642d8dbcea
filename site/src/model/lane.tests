import ./helpers { morning_counts, morning_east }
import ./plan { today }

// Of the twelve cars in each minute, those due at 30 to 55 meet the red and leave at 60 to 70. They
// wait 30, 27, 24, 21, 18 and 15 seconds, and the next four wait 12, 9, 6 and 3 behind them.
test "today, eastbound cars stop only at the first signal" {
  lane = Lane(today, morning_east)
  expect lane.counted_cars().size == 72 and lane.wave_riders() == 72
  expect lane.counted_cars().sum(car => lane.delay(car)) == 6 * 165
}

test "a bad offset breaks the wave" {
  var plan = copy today
  plan.set_offset(:market, 22)
  expect Lane(plan, morning_east).wave_riders() == 0
}

test "a green that passes nine cars of twelve leaves three more behind each time" {
  var plan = copy today
  plan.set_green(:orchard, 17)
  lane = Lane(plan, morning_east)
  line = lane.line_at(:orchard)
  ends = line.timing.starts_between(:yellow, 0, horizon)

  // The first time, an eighth car reaches the back of the queue just as the green ends.
  expect ends.map(end => line.left_behind(end)) == [7, 11, 14, 17, 20, 23]
}

test "each direction finds its own line at a signal" (stream: Stream, signal: Signal) {
  expect Lane(today, stream).line_at(signal).timing.signal == signal
}

test "a jam at the first signal keeps no car from coming" {
  var plan = Plan { ..today, cycle: 120 }
  for signal in Signal.all { plan.set_green(signal, 10) }
  for (direction, last_due, counted) in [(Direction.eastbound, 475, 72), (:westbound, 472, 45)] {
    lane = Lane(plan, morning_counts.stream(direction))
    passages = lane.lines[0].passages
    expect passages.first()?.due == -120 and passages.last()?.due == last_due
    expect lane.counted_cars().size == counted
  }
}
