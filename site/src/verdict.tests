import ./model/day { Setup }
import ./model/helpers {
  cars_stuck_an_hour, crowded_street, morning_counts, morning_east, morning_west, repeating_counts,
  varied_counts, varied_plan,
}
import ./model/plan { Setting }
import ./model/street { Direction }
import ./model/traffic { overloads }

fn verdict_on(plan: Plan, speed: SlowSpeed, counts: Counts = morning_counts) -> Verdict {
  day = Day { setups: [Setup { plan, counts }; 3] }
  Verdict(Traffic(today, counts), Traffic(plan, counts), day, :morning, speed, none)
}

test "the verdict reports a jam just when cars get stuck, either way" (
  seed: u32,
  tight: Direction,
) {
  counts = repeating_counts[Int(seed) % 3]
  plan = varied_plan(seed, counts.stream(tight))
  verdict = verdict_on(plan, 40, counts: counts)
  keeps_up =
    Direction.all.all(direction => cars_stuck_an_hour(plan, counts.stream(direction)) == 0.0)
  gets_across = verdict.walkers == "A slow walker gets across at all four signals."
  expect verdict.drivers.starts_with("Traffic backs up") == not keeps_up
  expect verdict.advice.starts_with("Every signal keeps up") == (keeps_up and gets_across)
}

test "a longer cycle is advised just when one would clear the jam" (seed: u32, squeezed: Plan) {
  for plan in [varied_plan(seed, morning_east), squeezed] {
    verdict = verdict_on(plan, 40)
    is_only_problem = verdict.drivers.starts_with("Traffic backs up")
      and verdict.walkers == "A slow walker gets across at all four signals."
    var clears = false
    for cycle in plan.cycle + 1..=120 {
      clears = clears
        or [morning_east, morning_west].all(it => overloads(Plan { ..plan, cycle }, it).is_empty())
    }

    expect verdict.advice.starts_with("A longer cycle would") == (is_only_problem and clears)
  }
}

// Each of the two shields the other from one direction's traffic.
test "a signal that only jams westbound is named too" {
  var plan = copy today
  plan.set_green(:mill, 10)
  plan.set_green(:quarry, 10)
  expect verdict_on(plan, 25).drivers == "Traffic backs up at Mill and Quarry."
}

// Brings her to the curb at each second of each walk signal, up to its very end, and returns the
// words for the last one before she's first caught. The signals are in the order that wins a tie.
fn last_safe_arrival(plan: Plan, speed: Speed) -> Text? {
  for arrival in 0..=plan.cycle {
    for signal in [Signal.orchard, :mill, :market, :quarry] {
      walk = plan.timing(signal).walk
      walking = walk + plan.timing(signal).hand + 5 - (arrival + 3)
      if arrival > walk or walking * speed >= signal.width * 10 { continue }

      name = "{signal.short}’s {walk}-second walk"
      return match arrival {
        0 => none
        1 => "as {name} comes on"
        2 => "in the first second of {name}"
        else => "in the first {arrival - 1} seconds of {name}"
      }
    }
  }

  none
}

fn expect_time_to_be_at_curb(plan: Plan, speed: SlowSpeed) {
  caveat = verdict_on(plan, speed).caveat
  expect caveat == last_safe_arrival(plan, speed)
    .map(time => "To beat the traffic, she has to be at the curb {time}.")
}

test "the verdict says when to be at the curb, unless she's stranded or never caught" (
  seed: u32,
  squeezed: Plan,
  speed: SlowSpeed,
) {
  expect_time_to_be_at_curb(varied_plan(seed, morning_west), speed)
  expect_time_to_be_at_curb(squeezed, speed)
}

// At 2.5 feet a second, the shorter walk of each pair allows her 5 seconds.
test "a tie goes to Orchard, and then to the westmost" {
  settings = [
    Setting { walk: each(15, 16), offset: 0 },
    Setting { walk: each(19, 20), offset: 0 },
    Setting { walk: each(17, 18), offset: 0 },
    Setting { walk: each(14, 15), offset: 0 },
  ]
  expect_time_to_be_at_curb(Plan { cycle: 60, settings }, 25)
}

// With today's hands, it takes a brisk walker to be safe to the end of a walk. At 5 feet a second
// she can use all of Orchard's 7 seconds and Market's 8.
test "a walk that's safe throughout is left out, however short it is" {
  var plan = Plan { ..today, cycle: 80 }
  for at, walk in [30, 7, 8, 31] { plan.settings[at].walk = walk }
  expect when_to_arrive(plan, 50)
    == "To beat the traffic, she has to be at the curb in the first 29 seconds of Mill’s "
      + "30-second walk."

  // At 4 feet a second, 3 more seconds of hand do the same for both.
  for at in [1, 2] { plan.settings[at].extra_hand = 3 }
  expect verdict_on(plan, 40).caveat
    == "To beat the traffic, she has to be at the curb in the first 27 seconds of Mill’s "
      + "30-second walk."
}

test "a full block is reported as a jam, and no more green is advised for it" (
  seed: u32,
  direction: Direction,
) {
  (plan, counts) = crowded_street(seed, direction)
  verdict = verdict_on(plan, 25, counts: counts)
  jams = jammed_at(plan, counts)
  expect verdict.advice.starts_with("Every signal keeps up") == jams.is_empty()
  expect verdict.advice.starts_with("The greens are long enough") == not jams.is_empty()
  for signal in Signal.all {
    expect verdict.drivers.contains(signal.short) == jams.has(signal)
  }
}

test "each other period is named for just the faults that its own verdict gives" (
  seeds: [u32; 3],
  shown: Period,
  speed: SlowSpeed,
) {
  var day = Day(today)
  for at, seed in seeds {
    counts = varied_counts(seed)
    street = if seed % 3 == 0 {
      crowded_street(seed, :westbound)
    } else {
      (varied_plan(seed, counts.stream(:eastbound)), counts)
    }

    day.setups[at] = Setup { plan: street.0, counts: street.1 }
  }

  sentences = warnings(day, shown, speed)
  for period in Period.all {
    verdict = verdict_on(day.setup(period).plan, speed, counts: day.setup(period).counts)
    naming = sentences.filter(it => it.contains(period.title))
    expect naming.any(it => it.contains("stranded"))
      == (period != shown and verdict.walkers.contains("stranded"))
    expect naming.any(it => it.contains("jams"))
      == (period != shown and verdict.drivers.contains("backs up"))
  }
}

// Each walk lasts 7 seconds. Where it can be, one signal's hand is so many seconds too short for
// all of the walk to be safe, and the others are just long enough.
fn plan_short_by(seconds: Int, at: Signal, speed: Speed) -> Plan {
  var plan = Plan { ..today, cycle: 120 }
  for signal in Signal.all {
    hand = 3 + (signal.width * 10).ceil_div(speed) - 5 - (if signal == at { seconds } else { 0 })
    extra_hand = max(0, hand - signal.todays_hand)
    plan.settings[Int(signal)] = Setting { walk: 7, offset: 0, extra_hand }
  }

  plan
}

// Whether traffic is released on her anywhere, if she reaches the curb by this second of the walk.
fn is_caught_by(second: Int, plan: Plan, speed: Speed) -> Bool {
  for signal in Signal.all {
    timing = plan.timing(signal)
    for arrival in 0..=min(second, timing.walk) {
      walking = timing.walk + timing.hand + 5 - (arrival + 3)
      if walking * speed < signal.width * 10 { return true }
    }
  }

  false
}

test "whichever period is shown, the summary hides none in which she can be caught" (
  faults: [(u8, Signal); 3],
  shown: Period,
  speed: SlowSpeed,
) {
  var day = Day(today)
  for period in Period.all {
    (size, signal) = faults[Int(period)]
    day.set_plan(period, plan_short_by([0, 1, 7, 8][size % 4], signal, speed))
  }

  var stranding = List<Period>(), catching = List<Period>()
  for period in Period.all {
    plan = day.setup(period).plan
    (is_stranded, is_caught) = (is_caught_by(0, plan, speed), is_caught_by(120, plan, speed))
    if period == shown {
      verdict = verdict_on(plan, speed)
      expect (verdict.walkers.contains("stranded") or verdict.caveat is not none) == is_caught
    } else if is_stranded {
      stranding.push(period)
    } else if is_caught {
      catching.push(period)
    }
  }

  for (words, periods) in [("stranded", stranding), ("caught late in the walk", catching)] {
    sentences = warnings(day, shown, speed).filter(it => it.contains(words))
    expect sentences.size == min(1, periods.size)
    expect sentences.all(it => it.ends_with("{words} {wording.during(periods)}."))
  }
}
