test "a car's time is rounded down, before 0:00 too" {
  // These are 4½ seconds apart, and the one before the first would be due at −2:01½.
  stream = Stream { direction: :eastbound, count: 800 }
  expect stream.run_in() == 26
  expect [0, 25, 26, 27, 825, 826].map(car => stream.due(car)) == [-117, -5, 0, 4, 3595, 3600]
}

test "a count is a whole number from 100 to 1,000" {
  expect ["100", " 720 ", "1000", "1,000"].filter_map(parse_count) == [100, 720, 1000, 1000]
  for text in ["99", "1001", "450.5", "45,5", "many", "", "-500", "1e3", "99999999999999999999"] {
    expect parse_count(text) is none
  }
}
