// The headline and the note over each chart, which rewrite themselves as the proposal changes.
import ./model/counts { Stream, seconds_an_hour }
import ./model/day { Period }
import ./model/driver_hours { Cost, total }
import ./model/plan { Plan }
import ./model/stop_line { cars_per_green }
import ./model/street { Direction, Signal }
import ./model/timing { Timing }
import ./model/traffic {
  Flow, Overload, Traffic, find_jam, green_band, jams_along, next_to_back_up,
}
import ./model/walkers { Speed, brisk_speed, outcome, seconds_needed }
import ./wording { cars, decimal, during, feet, hour_in, ratio, seconds, versus, versus_seconds }

pub data Note { headline: Text, sentences: List<Text> }

pub fn on_crossing(before: Timing, after: Timing, speed: Speed) -> Note {
  signal = after.signal
  verdict = match outcome(after, speed) {
    :across(_) => "a slow walker reaches the far curb before the light changes"
    :late(_) => "a slow walker beats the traffic, but the light changes first"
    :stranded(short) => "traffic is released with a slow walker {feet(short)} from the curb"
  }

  (needed, brisk) = (seconds_needed(signal, speed), seconds_needed(signal, brisk_speed))
  (release, longest) = (after.until_release(), walkers.longest_wait(after))
  sentences: List<Text> = [
    "She needs {seconds(needed)} to cross, and a brisk walker needs {seconds(brisk)}.",
    "Traffic moves {seconds(release)} after the walk signal comes on, "
      + "{versus_seconds(before.until_release(), release)}.",
    "The longest wait for that signal is {seconds(longest)}, "
      + "{versus_seconds(walkers.longest_wait(before), longest)}.",
    "The average wait is {seconds(walkers.average_wait(after))}.",
  ]

  Note {
    headline: "At {signal.title}, {verdict}",
    sentences: sentences + on_arriving(after, speed),
  }
}

fn on_arriving(timing: Timing, speed: Speed) -> List<Text> {
  window = walkers.safe_window(timing, speed) else return []
  if window == timing.walk { return [] }
  start = if window == 0 {
    "as the walk signal comes on"
  } else {
    "within {seconds(window)} of the walk signal’s start"
  }

  [
    "To beat the traffic, she has to be at the curb {start}.",
    "If she misses that, she can wait as long as {seconds(timing.cycle - window)}.",
  ]
}

pub fn on_wave(before: Traffic, after: Traffic, direction: Direction, period: Period) -> Note {
  (old_flow, flow) = (before.flow(direction), after.flow(direction))
  (old_riders, riders) = (old_flow.lane.wave_riders(), flow.lane.wave_riders())
  (old_band, band) = (green_band(before.plan, direction), green_band(after.plan, direction))
  (old_delay, delay) = (old_flow.average_delay(), flow.average_delay())
  sentences: List<Text> = [
    "Once past {direction.route()[0].title}, {riders} of {flow.lane.counted_cars().size} cars go "
      + "the rest of the way nonstop, {versus(old_riders, riders)}.",
    "Over {hour_in(period)}, the average driver stands still for {seconds(delay)}, "
      + "{versus(old_delay, delay)}.",
    "The four greens line up for {seconds(band.seconds)} a cycle, "
      + "{versus(old_band.seconds, band.seconds)}.",
  ]

  first_jam = jams_along(after.plan, flow.lane.stream).first()
  Note { headline: wave_headline(direction, old_riders, riders, first_jam), sentences }
}

fn wave_headline(direction: Direction, before: Int, after: Int, first_jam: Signal?) -> Text {
  wave = "{direction.name} green wave"
  if after == 0 {
    return if before == 0 { "There’s no {wave}, just as today" } else { "The {wave} is broken" }
  }

  if after < before { return "Fewer drivers catch the {wave}" }

  // Cars can go nonstop after standing for minutes at the first signal, or until a queue builds.
  if first_jam is some(signal) {
    return "{direction.title} drivers are stuck in a jam at {signal.title}"
  }

  if after == before { "The {wave} holds" } else { "More drivers catch the {wave}" }
}

pub fn on_queues(before: Traffic, after: Traffic, direction: Direction) -> Note {
  flow = after.flow(direction)
  var note = match find_jam(after.plan, flow.lane.stream) {
    none => Note {
      headline: "Every signal keeps up with {direction.name} traffic",
      sentences: describe_full_blocks(flow, []),
    }
    some(:short_greens(overloaded)) => on_short_greens(overloaded, after.plan, flow)
    some(:full_blocks(signals)) => on_full_blocks(signals, flow)
  }

  note.sentences.push(describe_longest(before.flow(direction), flow))
  note
}

fn on_short_greens(overloaded: [Overload], plan: Plan, flow: Flow) -> Note {
  stream = flow.lane.stream
  worst = overloaded.max_by(it => it.extra_cars_an_hour) else panic("a jam has a signal")
  Note {
    headline: "{worst.signal.title} can’t keep up, and its queue keeps growing",
    sentences: overloaded.map(overload => describe_overload(overload, flow))
      + next_to_back_up(plan, stream)
        .map(signal => describe_short_green(plan.timing(signal), stream))
      + describe_full_blocks(flow, []),
  }
}

fn on_full_blocks(jammed: [Signal], flow: Flow) -> Note {
  direction = flow.lane.stream.direction
  Note {
    headline: "{jammed[0].title}’s queue fills its block, and jams {direction.name} traffic",
    sentences: ["Every green is long enough."] + describe_full_blocks(flow, jammed),
  }
}

fn describe_longest(before: Flow, after: Flow) -> Text {
  peak = after.peak()
  place = if peak.cars == 0 { "" } else { ", and forms at {peak.signal.title}" }
  "The longest {after.lane.stream.direction.name} queue in these six minutes is {cars(peak.cars)}, "
    + "{versus(before.peak().cars, peak.cars)}{place}."
}

fn describe_overload(overload: Overload, flow: Flow) -> Text {
  // At a long cycle, the first full platoon can take most of the chart to reach a far signal.
  pace = if overload.extra_cars_an_hour < 20 {
    ", too slowly to show much here"
  } else if not flow.visibly_worsens(overload.signal) {
    ", though it doesn’t show here yet"
  } else {
    ""
  }

  behind = if overload.extra_cars_an_hour == 0 {
    "less than 1 car"
  } else {
    cars(overload.extra_cars_an_hour)
  }

  "{overload.signal.title}’s green passes {cars(overload.cars_per_green)}, so each lane falls "
    + "behind by {behind} an hour{pace}."
}

fn describe_short_green(timing: Timing, stream: Stream) -> Text {
  passing = cars_per_green(timing)
  rounded = ratio(timing.cycle * stream.count, seconds_an_hour)
  entering = if rounded == "{passing}" { "just over {passing}" } else { rounded }
  "{timing.signal.title}’s green is too short as well: it passes {cars(passing)} where {entering} "
    + "enter each cycle, so it would back up next."
}

// Those that show in the charts, and those that make a jam at any time in the hour.
fn describe_full_blocks(flow: Flow, jammed: [Signal]) -> List<Text> {
  route = flow.lane.stream.direction.route()
  var sentences = List<Text>()
  for stop in 0..3 {
    queue = "{route[stop + 1].title}’s queue"
    reach = "back to {route[stop].title}, and holds cars there on a green"
    if flow.lane.is_blocked_at(stop) {
      sentences.push("{queue} has reached {reach}.")
    } else if jammed.has(route[stop + 1]) {
      sentences.push("After these six minutes, {queue} reaches {reach}.")
    }
  }

  sentences
}

// `costs` has each period's, in order.
pub fn on_day(costs: [Cost]) -> Note {
  var sentences: List<Text> = ["Driver-hours add up the time that drivers stand still, both ways."]
  jammed_today = during(Period.all.filter(period => costs[Int(period)].today.is_jammed))
  jammed = during(Period.all.filter(period => costs[Int(period)].proposal.is_jammed))
  headline = match (jammed_today.is_empty(), jammed.is_empty()) {
    (true, true) => return Note { headline: describe_difference(total(costs)), sentences }
    (true, false) => "The proposal jams {jammed}"
    (false, true) => "Today’s timing jams {jammed_today}"
    (false, false) => "Today’s timing jams {jammed_today}, and the proposal jams {jammed}"
  }

  sentences.push("A jam can cost more than its figure shows, so the totals can’t be compared.")
  Note { headline, sentences }
}

fn describe_difference(cost: Cost) -> Text {
  extra = cost.proposal.tenths - cost.today.tenths
  difference = if extra == 0 {
    "the same driver-hours as today"
  } else {
    "{decimal(extra.abs())} {if extra > 0 { "more" } else { "fewer" }} driver-hours than today"
  }

  "Over the whole day, the proposal costs {difference}"
}
