import ./plan { today }
import ./timing { Cycle }

fn orchard_with_walk(walk: Int) -> Timing { Timing(:orchard, 60, walk, 0) }

test "today strands a resident at two of the crossings, and a brisk walker at none" {
  outcomes = Signal.all.map(signal => outcome(today.timing(signal), resident_speed))
  expect outcomes == [:across(5), :stranded(17), :stranded(5), :across(6)]
  expect Signal.all.all(signal => outcome(today.timing(signal), brisk_speed) is :across(_))
}

// At 2.5 feet a second, Orchard Lane's 72 feet take 28.8 seconds, and stepping off takes 3.
test "the outcome changes at the right second" {
  expect outcome(orchard_with_walk(13), 25) == :stranded(2)
  expect outcome(orchard_with_walk(14), 25) == :late(0)
  expect outcome(orchard_with_walk(18), 25) == :late(4)
  expect outcome(orchard_with_walk(19), 25) == :across(5)
  expect walk_needed(:orchard, 25) == 19
}

expect [0, 3, 4, 31, 32, 50].map(s => tenths_walked(:orchard, 25, s)) == [0, 0, 25, 700, 720, 720]
expect [34, 35, 36, 95].map(s => since_walk_began(orchard_with_walk(7), s)) == [59, 0, 1, 0]

test "waits grow with the cycle, and shrink with the walk signal" {
  timings = [orchard_with_walk(7), orchard_with_walk(19), Timing(:orchard, 90, 19, 0)]
  expect timings.map(longest_wait) == [53, 41, 71]
  expect timings.map(average_wait) == [23, 14, 28]
}

test "a slow walker can only use the start of the walk signal" {
  expect safe_window(orchard_with_walk(7), 25) is none
  expect safe_window(orchard_with_walk(19), 25) == 5
  expect safe_window(orchard_with_walk(19), brisk_speed) == 19
}

// Someone arrives in the middle of each second of a cycle, and waits for the walk signal.
test "the waits match a count at the curb" (
  signal: Signal,
  cycle: Cycle,
  walk: u8,
  hand: u8,
  offset: u8,
) {
  timing = Timing(signal, cycle, walk % 100, offset).with_hand(hand % 50)
  var waits = List<F64>()
  for arrival in 0..cycle {
    var start = arrival
    while timing.phase_at(start) != :walk { start += 1 }
    waits.push(max(0.0, F64(start - arrival) - 0.5))
  }

  expect waits.max() == F64(longest_wait(timing)) - 0.5
  expect (waits.sum() / F64(cycle)).round() == F64(average_wait(timing))
}
