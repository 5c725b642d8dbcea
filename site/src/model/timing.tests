test "a cycle runs through its phases in order, from the offset" {
  timing = Timing(:orchard, 60, 7, 20)
  expect Phase.all.map(phase => timing.length(phase)) == [29, 4, 2, 7, 13, 3, 2]
  expect [20, 49, 53, 55, 62, 75, 78].map(second => timing.phase_at(second)) == Phase.all
  expect [48, 52, 54, 61, 74, 77, 79].map(second => timing.phase_at(second)) == Phase.all
  expect timing.until_light_changes() == 20 and timing.until_release() == 25
}

test "a walk that's too long for the cycle stops at the shortest green" {
  timing = Timing(:orchard, 60, 99, 0)
  expect (timing.walk, timing.green) == (26, 10)
}

test "the signal was already running before the clock's zero" {
  timing = Timing(:orchard, 60, 7, 80)
  expect timing.offset == 20
  expect timing.next_green(-12) == -12 and timing.next_green(-11) == 20
  expect timing.starts_between(:walk, -5, 115) == [-5, 55]
  expect timing.starts_between(:green, 21, 80).is_empty()
}

test "a longer hand starts sooner, and every other phase starts when it did" {
  timing = Timing(:orchard, 80, 19, 8)
  expect Phase.all.map(phase => timing.start(phase)) == [0, 37, 41, 43, 62, 75, 78]
  expect Phase.all.map(phase => timing.with_hand(25).start(phase)) == [0, 37, 41, 43, 50, 75, 78]
}

test "each phase shows for its length" (
  signal: Signal,
  cycle: Cycle,
  walk: u8,
  hand: u8,
  offset: u8,
) {
  timing = Timing(signal, cycle, walk, offset).with_hand(hand % 50)
  shown = List.filled_by(cycle, second => timing.phase_at(second))
  for phase in Phase.all {
    expect shown.count(it => it == phase) == timing.length(phase)
  }
}
