// Writes a proposal as text for the page's address. That's the walking speed, the three periods and
// the name of the one shown, with underscores between them. A period is its cycle, each signal's
// walk and offset, the four hands, and its two counts, as in
// "80-15-0-7-8-17-39-15-48-6-25-10-5-720-450". Older links have no hands, and open with today's.
import ./model/counts { Count, Counts }
import ./model/day { Day, Period, Setup }
import ./model/plan { ExtraHand, Offset, Plan, Setting, Walk }
import ./model/street { Signal }
import ./model/timing { Cycle, max_cycle }
import ./model/walkers { SlowSpeed }

const todays_hands = Signal.all.map(signal => signal.todays_hand)

pub data Link { day: Day, speed: SlowSpeed, period: Period }

pub fn write(link: Link) -> Text {
  "{link.speed}_{link.day.setups.map(write_setup).join("_")}_{link.period.name}"
}

fn write_setup(setup: Setup) -> Text {
  Setup { plan, counts } = setup
  settings = plan.settings.map(setting => "{setting.walk}-{setting.offset}")
  hands = Signal.all.map(it => "{it.todays_hand + plan.settings[Int(it)].extra_hand}")
  "{plan.cycle}-{settings.join("-")}-{hands.join("-")}-{counts.eastbound}-{counts.westbound}"
}

pub fn parse(text: Str) -> Link? {
  [speed, morning, midday, evening, shown] = text.split('_').list() else return parse_old(text)
  has_hands = parse_numbers(morning, 15) is not none
  setups = [
    try parse_setup(morning, has_hands),
    try parse_setup(midday, has_hands),
    try parse_setup(evening, has_hands),
  ]
  Link {
    day: Day { setups },
    speed: try SlowSpeed.of(try speed.to_int()),
    period: try Period.from_name(shown),
  }
}

// The oldest kind, such as "25-60-15-0-19-24-17-52-15-16", has only the speed and one timing.
fn parse_old(text: Str) -> Link? {
  numbers = try parse_numbers(text, 10)
  plan = try plan_from(numbers[1..], todays_hands)
  Link { day: Day(plan), speed: try SlowSpeed.of(numbers[0]), period: :morning }
}

fn parse_setup(text: Str, has_hands: Bool) -> Setup? {
  at = if has_hands { 13 } else { 9 }
  numbers = try parse_numbers(text, at + 2)
  counts = Counts { eastbound: try Count.of(numbers[at]), westbound: try Count.of(numbers[at + 1]) }
  hands = if has_hands { numbers[9..13] } else { todays_hands[..] }
  Setup { plan: try plan_from(numbers, hands), counts }
}

fn parse_numbers(text: Str, size: Size) -> List<Int>? {
  var numbers = List<Int>()
  for part in text.split('-') { numbers.push(try part.to_int()) }
  if numbers.size == size { numbers } else { none }
}

fn plan_from(numbers: [Int], hands: [Int]) -> Plan? {
  settings = [
    try setting_for(:mill, numbers, hands),
    try setting_for(:orchard, numbers, hands),
    try setting_for(:market, numbers, hands),
    try setting_for(:quarry, numbers, hands),
  ]
  Plan { cycle: try Cycle.of(numbers[0]), settings }
}

fn setting_for(signal: Signal, numbers: [Int], hands: [Int]) -> Setting? {
  at = Int(signal)
  walk = try Walk.of(numbers[2 * at + 1])
  offset = try Offset.of(numbers[2 * at + 2])
  extra_hand = try ExtraHand.of(try hands[at].checked_sub(signal.todays_hand))
  if walk + extra_hand > max_cycle { return none }
  Setting { walk, offset, extra_hand }
}
