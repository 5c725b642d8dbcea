// The proposal in a nutshell, for the council.
import ./model/counts { Counts }
import ./model/day { Day, Period }
import ./model/plan { Plan, today }
import ./model/retiming { Preset, quick_fix }
import ./model/street { Signal }
import ./model/timing { max_cycle }
import ./model/traffic { Jams, Traffic, has_jam, jammed_at }
import ./model/walkers { SlowSpeed, Speed, outcome, stranded_at, tightest_window }
import ./wording

// Every sentence of the summary, in the order that it's shown.
pub data Verdict {
  walkers: Text,
  caveat: Text?,  // When a slow walker has to be at the curb, for `walkers` to be true.
  drivers: Text,
  advice: Text,
  why_longer: Text?,
  warnings: List<Text>,
}

// `before` and `after` are the traffic in the period `shown`, and `preset` is the one marked there.
pub fn Verdict.new(
  before: Traffic,
  after: Traffic,
  day: Day,
  shown: Period,
  speed: SlowSpeed,
  preset: Preset?,
) -> Verdict {
  stranded = stranded_at(after.plan, speed)
  late = Signal.all.filter(signal => outcome(after.plan.timing(signal), speed) is :late(_))
  jams = Jams(after.plan, after.counts)

  walkers = if not stranded.is_empty() {
    "A slow walker is stranded at {names(stranded)}."
  } else if not late.is_empty() {
    "A slow walker only just gets across at {names(late)}."
  } else {
    "A slow walker gets across at all four signals."
  }

  drivers = if jams.signals.is_empty() {
    cost(after.average_delay() - before.average_delay())
  } else {
    "Traffic backs up at {names(jams.signals)}."
  }

  Verdict {
    walkers,
    caveat: if stranded.is_empty() { when_to_arrive(after.plan, speed) } else { none },
    drivers,
    advice: advice(after, stranded.is_empty() and late.is_empty(), jams),
    why_longer: why_longer(preset, after.plan, speed, after.counts),
    warnings: warnings(day, shown, speed),
  }
}

// What the verdict on one period would hide: a jam in what it's compared with, and the proposal's
// faults in the other periods.
fn warnings(day: Day, shown: Period, speed: Speed) -> List<Text> {
  var sentences = List<Text>()
  jammed_today = jammed_at(today, day.setup(shown).counts)
  if not jammed_today.is_empty() {
    sentences.push("On these counts, today’s timing jams at {names(jammed_today)}.")
  }

  troubles = day.troubles_outside(shown, speed)
  if not troubles.stranding.is_empty() {
    sentences.push(
      "The proposal leaves a slow walker stranded {wording.during(troubles.stranding)}."
    )
  }

  if not troubles.catching.is_empty() {
    times = wording.during(troubles.catching)
    sentences.push("Under the proposal, she can be caught late in the walk {times}.")
  }

  if not troubles.jamming.is_empty() {
    sentences.push("The proposal jams {wording.during(troubles.jamming)}.")
  }

  sentences
}

// What Full retiming's cycle buys, where Quick fix's shorter one would do.
fn why_longer(preset: Preset?, retimed: Plan, speed: SlowSpeed, counts: Counts) -> Text? {
  spec shorter = quick_fix(speed)
  spec either_jams = has_jam(shorter, counts) or has_jam(retimed, counts)
  claim (result is not none)
    == (preset == :full_retiming and shorter.cycle < retimed.cycle and not either_jams)

  if preset != :full_retiming { return none }
  quick = quick_fix(speed)
  if retimed.cycle <= quick.cycle { return none }
  if not jammed_at(quick, counts).is_empty() { return none }
  if not jammed_at(retimed, counts).is_empty() { return none }
  "Full retiming’s longer cycle leaves every green a tenth to spare, for traffic that comes in "
    + "bunches. Quick fix’s {quick.cycle} seconds also keeps up, and may cost less."
}

fn when_to_arrive(plan: Plan, speed: Speed) -> Text? {
  window = try tightest_window(plan, speed)
  walk = "{window.signal.short}’s {plan.timing(window.signal).walk}-second walk"
  time = match window.seconds {
    0 => "as {walk} comes on"
    1 => "in the first second of {walk}"
    seconds => "in the first {seconds} seconds of {walk}"
  }

  "To beat the traffic, she has to be at the curb {time}."
}

fn cost(extra_delay: Int) -> Text {
  if extra_delay == 0 { return "The average drive is unchanged." }
  change = if extra_delay > 0 { "longer" } else { "shorter" }
  "The average drive is {wording.seconds(extra_delay.abs())} {change}."
}

fn advice(traffic: Traffic, gets_across: Bool, jams: Jams) -> Text {
  if not gets_across {
    "To lengthen a walk signal, drag its green to the left. A longer cycle makes more room."
  } else if jams.signals.is_empty() {
    "Every signal keeps up. The longer the cycle, the more cars fit, and the longer walkers wait."
  } else if not jams.has_short_green {
    "The greens are long enough, but a block fills up. Try lining them up, or a shorter cycle."
  } else if fits_a_longer_cycle(traffic.plan, traffic.counts) {
    "A longer cycle would win back green for the avenue, but walkers would wait longer."
  } else if traffic.plan.cycle < max_cycle {
    "Lengthening the cycle won’t clear it, so {how_to_free_green(traffic.plan, jams.signals)}."
  } else {
    "The cycle is as long as it can be, so {how_to_free_green(traffic.plan, jams.signals)}."
  }
}

// The green can only take time from the walk, so a longer hand has to give its time back first.
fn how_to_free_green(plan: Plan, jammed: [Signal]) -> Text {
  has_longer_hand = jammed.any(signal => plan.timing(signal).hand > signal.todays_hand)
  first = if has_longer_hand { "shorten the hand, and then " } else { "" }
  "{first}give the avenue any walk time that she can spare"
}

fn fits_a_longer_cycle(plan: Plan, counts: Counts) -> Bool {
  for cycle in plan.cycle + 1..=max_cycle {
    if jammed_at(Plan { ..plan, cycle }, counts).is_empty() { return true }
  }

  false
}

fn names(signals: [Signal]) -> Text {
  match signals {
    [only] => only.title
    [a, b] => "{a.short} and {b.short}"
    [a, b, c] => "{a.short}, {b.short} and {c.short}"
    else => "all four signals"
  }
}
