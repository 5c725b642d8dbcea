test "a car's time is rounded down, before 0:00 too" {
  // These are 4½ seconds apart, and the one before the first would be due at −2:01½.
  stream = Stream { direction: :eastbound, count: 800 }
  expect stream.run_in() == 26
  expect [0, 25, 26, 27, 825, 826].map(car => stream.due(car)) == [-117, -5, 0, 4, 3595, 3600]
}
