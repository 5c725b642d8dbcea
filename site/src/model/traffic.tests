import ./plan { today }

fn with_greens(orchard: Int, market: Int) -> Plan {
  var plan = copy today
  plan.set_green(:orchard, orchard)
  plan.set_green(:market, market)
  plan
}

test "today, nothing is overloaded and the longest queue is at the first signal" {
  expect Direction.all.all(direction => overloads(today, direction).is_empty())
  eastbound = Traffic(today).eastbound
  expect eastbound.average_delay() == 14  // 165 seconds among 12 cars.
  expect eastbound.peak() == Peak { signal: :mill, cars: 7 }
}

test "a signal behind a tighter one isn't overloaded" {
  expect overloads(with_greens(17, 22), :eastbound)
    == [Overload { signal: :orchard, cars_per_green: 9, extra_cars_an_hour: 180 }]
  expect overloads(with_greens(22, 17), :eastbound).map(it => it.extra_cars_an_hour) == [60, 120]
  expect overloads(with_greens(23, 23), :eastbound).is_empty()
  expect overloads(with_greens(17, 22), :westbound).is_empty()
}

test "the band is what all four greens have in common" {
  expect green_band(today, :eastbound) == Band { start: 0, seconds: 28 }
  var plan = with_greens(17, 29)
  plan.set_offset(:market, 57)
  expect green_band(plan, :eastbound) == Band { start: 5, seconds: 12 }
  plan.set_offset(:market, 10)
  expect green_band(plan, :eastbound).seconds == 0

  // Leaving Quarry Road, the four greens allow 16 to 44, 28 to 56, 32 to 60 and 44 to 71.
  expect green_band(today, :westbound) == Band { start: 44, seconds: 1 }
}

// The two cars are a whole number of cycles apart, so they meet the same lights.
test "an overload makes later cars wait longer" (orchard: u8, market: u8) {
  plan = with_greens(10 + Int(orchard) % 20, 10 + Int(market) % 20)
  lane = Lane(plan, :eastbound)
  expect (lane.delay(119) > lane.delay(47)) == not overloads(plan, :eastbound).is_empty()
}
