// Writes a proposal as text for the page's address, and reads three kinds of link back.
//
// A link has the walking speed, the three periods and the name of the one shown, with underscores
// between them. A period is its cycle, each signal's walk and offset, the four hands, and its two
// counts, as in "80-15-0-7-8-17-39-15-48-6-25-10-5-720-450".
//
// An older kind is the same without the hands. The oldest has only the speed and one timing, also
// without hands, as in "25-60-15-0-19-24-17-52-15-16".
import ./model/counts { Count, Counts }
import ./model/day { Day, Period, Setup }
import ./model/plan { ExtraHand, Offset, Plan, Setting, Walk, today }
import ./model/street { Signal }
import ./model/timing { Cycle, max_cycle }
import ./model/walkers { SlowSpeed }

pub data Link { day: Day, speed: SlowSpeed, period: Period }

pub fn write(link: Link) -> Text {
  "{link.speed}_{link.day.setups.map(write_setup).join("_")}_{link.period.name}"
}

fn write_setup(setup: Setup) -> Text {
  Setup { plan, counts } = setup
  settings = plan.settings.map(setting => "{setting.walk}-{setting.offset}")
  hands = Signal.all.map(it => "{it.todays_hand + plan.settings[Int(it)].extra_hand}")
  "{plan.cycle}-{settings.join("-")}-{hands.join("-")}-{counts.eastbound}-{counts.westbound}"
}

// Whether a kind of link has its hands written in it, or opens with today's.
type Hands = written | todays

// Each kind has to use up the whole text, so no link can be read as two of them.
pub fn parse(text: Str) -> Link? {
  parse_whole_day(text, :written) else parse_whole_day(text, :todays) else parse_one_timing(text)
}

fn parse_whole_day(text: Str, hands: Hands) -> Link? {
  [speed, morning, midday, evening, shown] = text.split('_').list() else return none
  setups = [
    try parse_setup(morning, hands),
    try parse_setup(midday, hands),
    try parse_setup(evening, hands),
  ]
  Link {
    day: Day { setups },
    speed: try SlowSpeed.of(try speed.to_int()),
    period: try Period.from_name(shown),
  }
}

fn parse_one_timing(text: Str) -> Link? {
  var numbers = try parse_numbers(text)
  speed = try SlowSpeed.of(try numbers.pop_front())
  plan = try take_plan(edit numbers, :todays)
  if numbers.is_empty() { Link { day: Day(plan), speed, period: :morning } } else { none }
}

fn parse_setup(text: Str, hands: Hands) -> Setup? {
  var numbers = try parse_numbers(text)
  plan = try take_plan(edit numbers, hands)
  eastbound = try Count.of(try numbers.pop_front())
  westbound = try Count.of(try numbers.pop_front())
  if numbers.is_empty() { Setup { plan, counts: Counts { eastbound, westbound } } } else { none }
}

fn parse_numbers(text: Str) -> Deque<Int>? {
  var numbers = Deque<Int>()
  for part in text.split('-') { numbers.push_back(try part.to_int()) }
  numbers
}

// Takes a plan's numbers off the front, in the order that they're written.
fn take_plan(edit numbers: Deque<Int>, hands: Hands) -> Plan? {
  var plan = Plan { ..today, cycle: try Cycle.of(try numbers.pop_front()) }
  for edit setting in plan.settings {
    walk = try Walk.of(try numbers.pop_front())
    setting = Setting { walk, offset: try Offset.of(try numbers.pop_front()) }
  }

  if hands == :todays { return plan }

  for signal in Signal.all {
    hand = try numbers.pop_front()
    extra_hand = try ExtraHand.of(try hand.checked_sub(signal.todays_hand))
    edit setting = plan.settings[Int(signal)]
    if setting.walk + extra_hand > max_cycle { return none }
    setting.extra_hand = extra_hand
  }

  plan
}
