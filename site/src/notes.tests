import ./model/counts { Counts }
import ./model/helpers {
  cars_stuck_an_hour, crowded_street, morning_counts, repeating_counts, varied_counts, varied_plan,
}
import ./model/hour { blocked_stops }
import ./model/known_plans { full_block_at_quarry, plan_of, quick_timing }
import ./model/plan { today }
import ./model/traffic { overloads }

test "the queues' headline says “keeps up” just when the cars do" (
  seed: u32,
  direction: Direction,
) {
  counts = repeating_counts[Int(seed) % 3]
  stream = counts.stream(direction)
  plan = varied_plan(seed, stream)
  headline = queue_note(plan, counts, direction).headline
  if cars_stuck_an_hour(plan, stream) == 0.0 {
    expect headline == "Every signal keeps up with {direction.name} traffic"
  } else {
    expect overloads(plan, stream).any(
      overload => headline == "{overload.signal.title} can’t keep up, and its queue keeps growing"
    )
  }
}

fn queue_note(plan: Plan, counts: Counts, direction: Direction) -> Note {
  on_queues(Traffic(today, counts), Traffic(plan, counts), direction)
}

fn queue_sentences(
  plan: Plan,
  direction: Direction,
  counts: Counts = morning_counts,
) -> List<Text> {
  queue_note(plan, counts, direction).sentences
}

// Today's longest westbound queue is 8 cars, though Orchard Lane's own is only 4.
test "a longest queue that has shrunk isn't said to be up" {
  plan = plan_of(76, walks: [12, 11, 10, 23], offsets: [48, 31, 15, 23])
  expect queue_sentences(plan, :westbound)[0].contains("down from 8 today")
}

test "the longest queue is compared with today's longest" (seed: u32, direction: Direction) {
  traffic = Traffic(varied_plan(seed, morning_counts.stream(direction)), morning_counts)
  longest = traffic.flow(direction).queues.flat_map(queue => queue).max() else panic("no queues")
  longest_today = if direction == :eastbound { 7 } else { 8 }
  note = on_queues(Traffic(today, morning_counts), traffic, direction).sentences.join(" ")
  expect note.contains("is {cars(longest)}") and note.contains(versus(longest_today, longest))
}

// In both, the last signal on the route hasn't left a car behind when the chart ends.
test "a note says so if its overload doesn't show in the chart yet" {
  east = plan_of(114, walks: [47, 41, 43, 55], offsets: [5, 79, 46, 42])
  expect queue_sentences(east, :eastbound)[0]
    == "Quarry Road’s green passes 22 cars, so each lane falls behind by 25 cars an hour, though "
      + "it doesn’t show here yet."

  west = plan_of(115, walks: [85, 59, 60, 81], offsets: [2, 0, 16, 30])
  expect queue_sentences(west, :westbound)[..2] == [
    "Quarry Road’s green passes 9 cars, so each lane falls behind by 168 cars an hour.",
    "Mill Street’s green passes 7 cars, so each lane falls behind by 63 cars an hour, though it "
      + "doesn’t show here yet.",
  ]
}

fn expect_overloads_to_show_or_say_so(plan: Plan, counts: Counts, direction: Direction) {
  traffic = Traffic(plan, counts)
  note = on_queues(Traffic(today, counts), traffic, direction)
  for number, overload in overloads(plan, counts.stream(direction)) {
    line = traffic.flow(direction).lane.line_at(overload.signal)
    carried = line.timing.starts_between(:yellow, 1, 360).map(end => line.left_behind(end))
    (sentence, is_slow) = (note.sentences[number], overload.extra_cars_an_hour < 20)
    expect sentence.ends_with("too slowly to show much here.") == is_slow
    expect sentence.ends_with("an hour.")
      == (not is_slow and carried[carried.size - 1] > carried[0])
  }
}

test "an overload visibly gets worse, or its note says that it doesn't" (
  plan: Plan,
  seed: u32,
  direction: Direction,
) {
  counts = varied_counts(seed)
  expect_overloads_to_show_or_say_so(plan, counts, direction)
  expect_overloads_to_show_or_say_so(varied_plan(seed, counts.stream(direction)), counts, direction)
}

// A green passes a car in its first second, and one every two after that.
fn is_too_short(plan: Plan, signal: Signal, stream: Stream) -> Bool {
  F64((plan.timing(signal).green + 1) / 2) < F64(plan.cycle * stream.count) / 3600.0
}

fn expect_headline_to_fit(plan: Plan, counts: Counts, direction: Direction) {
  (before, after) = (Traffic(today, counts), Traffic(plan, counts))
  headline = on_wave(before, after, direction, :morning).headline
  riders = after.flow(direction).lane.wave_riders()
  looks_good = riders > 0 and riders >= before.flow(direction).lane.wave_riders()
  (stream, route) = (counts.stream(direction), direction.route())
  short = route.filter(signal => is_too_short(plan, signal, stream))
  jams = short + blocked_stops(plan, stream).map(stop => route[stop + 1])
  jam = jams.first()

  is_praise = headline.ends_with("holds") or headline.starts_with("More")
  expect is_praise == (looks_good and jam is none)
  (_, named) = headline.cut_text(" drivers are stuck in a jam at ")
  expect named == if looks_good { jam?.title } else { none }
}

// The offsets make a wave, which short greens would otherwise seldom have.
test "in a jam, the drive's headline names its first signal in place of any praise" (
  cuts: [u8; 4],
  seed: u32,
  direction: Direction,
) {
  counts = varied_counts(seed)
  var plan = copy today
  for signal in Signal.all {
    plan.set_offset(signal, if direction == :eastbound { signal.drive } else { -signal.drive })
    plan.set_green(signal, 29 - Int(cuts[Int(signal)]) % 20)
  }

  expect_headline_to_fit(plan, counts, direction)
  plan.set_green(direction.route()[0], 10)
  expect_headline_to_fit(plan, counts, direction)
}

fn expect_short_greens_to_be_named(plan: Plan, counts: Counts, direction: Direction) {
  sentences = queue_note(plan, counts, direction).sentences
  for signal in Signal.all {
    named = sentences.filter(sentence => sentence.starts_with("{signal.title}’s green"))
    expect named.size == Int(is_too_short(plan, signal, counts.stream(direction)))

    falls_behind = overloads(plan, counts.stream(direction)).any(it => it.signal == signal)
    for sentence in named {
      expect sentence.contains("passes {(plan.timing(signal).green + 1) / 2} cars")
      expect sentence.ends_with("would back up next.") == not falls_behind
    }
  }
}

test "the queues' note names each green that's too short, once, and no other" (
  plan: Plan,
  seed: u32,
  direction: Direction,
) {
  counts = varied_counts(seed)
  expect_short_greens_to_be_named(plan, counts, direction)
  expect_short_greens_to_be_named(varied_plan(seed, counts.stream(direction)), counts, direction)
}

// An 81-second cycle brings 10⅛ westbound cars.
test "a green that's short by a fraction of a car isn't said to pass all that enter" {
  plan = plan_of(81, walks: [44, 7, 7, 55])
  expect queue_sentences(plan, :westbound)[1]
    == "Mill Street’s green is too short as well: it passes 10 cars where 10.1 enter each cycle, "
      + "so it would back up next."
}

// Whether the chart of cars shows one standing on this signal's line while the light is green.
fn stands_on_a_green(flow: Flow, timing: Timing) -> Bool {
  line = F64(timing.signal.feet())
  for trace in flow.traces {
    seconds = trace.corners.filter(corner => corner.feet == line).map(corner => corner.second)
    for second in 0..360 {
      is_there = seconds[0] <= F64(second) < seconds[seconds.size - 1]
      if is_there and timing.phase_at(second) == :green { return true }
    }
  }

  false
}

fn expect_full_blocks_to_be_named(plan: Plan, counts: Counts, direction: Direction) {
  (traffic, route) = (Traffic(plan, counts), direction.route())
  var expected = List<Text>()
  for stop, signal in route {
    if stands_on_a_green(traffic.flow(direction), plan.timing(signal)) {
      expected.push("{route[stop + 1].title}’s queue has reached back to {signal.title}")
    }
  }

  sentences = on_queues(Traffic(today, counts), traffic, direction).sentences
  expect sentences.filter(it => it.contains("reached back")).map(it => "{it.cut(',').0}")
    == expected
}

test "the note says whose queue has reached back, just where a car is held on a green" (
  seed: u32,
  direction: Direction,
  choked: Signal,
) {
  counts = varied_counts(seed)
  var plan = varied_plan(seed, counts.stream(direction))
  expect_full_blocks_to_be_named(plan, counts, direction)
  plan.set_green(choked, 10)
  expect_full_blocks_to_be_named(plan, counts, direction)
}

// Mill Street's first car to be held would have crossed at 6:00 exactly.
test "behind a short green, a block that fills only after the six minutes isn't mentioned" {
  plan = plan_of(119, walks: [7, 64, 7, 66], offsets: [32, 68, 93, 37])
  sentences = queue_sentences(plan, :eastbound)
  expect not sentences.any(sentence => sentence.contains("reached back"))
}

test "a green that's short by less than a twentieth of a car isn't said to pass all that enter" {
  counts = Counts { eastbound: 661, westbound: 450 }
  expect queue_sentences(quick_timing, :eastbound, counts: counts)[1]
    .contains("it passes 11 cars where just over 11 enter each cycle")
}

// Fourteen cars in 62 seconds are 812.9 an hour.
test "a signal that barely falls behind isn't said to do so by 0 cars" {
  counts = Counts { eastbound: 813, westbound: 450 }
  plan = plan_of(62, walks: [17, 7, 10, 15], offsets: [0, 24, 52, 14])
  expect queue_sentences(plan, :eastbound, counts: counts)[0]
    == "Mill Street’s green passes 14 cars, so each lane falls behind by less than 1 car an hour, "
      + "too slowly to show much here."
}

// Two cars come in each cycle, 36 seconds apart, and both meet every green.
test "a queue that never forms isn't said to form anywhere" {
  counts = Counts { eastbound: 100, westbound: 450 }
  plan = plan_of(72, walks: [15, 7, 10, 15], offsets: [0, 24, 52, 4])
  expect queue_sentences(plan, :eastbound, counts: counts)
    == ["The longest eastbound queue in these six minutes is 0 cars, down from 1 today."]
}

test "a full block is a jam, though it first holds a car after the six minutes" {
  counts = Counts { eastbound: 780, westbound: 450 }
  note = queue_note(full_block_at_quarry, counts, :eastbound)
  expect note.headline == "Quarry Road’s queue fills its block, and jams eastbound traffic"
  expect note.sentences[..2] == [
    "Every green is long enough.",
    "After these six minutes, Quarry Road’s queue reaches back to Market Street, and holds cars "
      + "there on a green.",
  ]
}

test "a full block's jam is placed, and isn't said to grow, to keep up or to have a wave" (
  seed: u32,
  direction: Direction,
) {
  (plan, counts) = crowded_street(seed, direction)
  (jams, route) = (jams_along(plan, counts.stream(direction)), direction.route())
  note = queue_note(plan, counts, direction)
  expect note.headline.contains("keeps up") == jams.is_empty()
  expect not "{note.headline} {note.sentences.join(" ")}".contains("growing")
  for stop in 1..4 {
    named = note.sentences.filter(it => it.contains("{route[stop].title}’s queue"))
    expect named.size == Int(jams.has(route[stop]))
    expect named.all(it => it.contains("back to {route[stop - 1].title}"))
  }

  expect_headline_to_fit(plan, counts, direction)
}

// Market Street would first hold a car at 65:04. The README gives this as a limit of the rule.
test "a block that fills only after the hour isn't a jam" {
  counts = Counts { eastbound: 917, westbound: 450 }
  plan = plan_of(110, walks: [35, 29, 31, 37], offsets: [77, 69, 4, 93])
  expect queue_note(plan, counts, :eastbound).headline
    == "Every signal keeps up with eastbound traffic"
}

test "every figure in the crossing's note has its unit, and no sentence has more than two" (
  seed: u32,
  signal: Signal,
  speed: Speed,
) {
  plan = varied_plan(seed, morning_counts.stream(:eastbound))
  for sentence in on_crossing(today.timing(signal), plan.timing(signal), speed).sentences {
    words = sentence.words().list()
    expect words.count(word => word[0].is_digit()) <= 2
    for at, word in words {
      if word[0].is_digit() { expect words[at + 1].starts_with("second") }
    }
  }
}
