// Writes a proposal as text for the page's address. That's the walking speed, the three periods and
// the name of the one shown, with underscores between them. A period is its cycle, each signal's
// walk and offset, and its two counts, as in "60-15-0-19-24-17-52-15-16-720-450".
import ./model/counts { Count, Counts }
import ./model/day { Day, Period, Setup }
import ./model/plan { Offset, Plan, Setting, Walk }
import ./model/timing { Cycle }
import ./model/walkers { SlowSpeed }

pub data Link { day: Day, speed: SlowSpeed, period: Period }

pub fn write(link: Link) -> Text {
  "{link.speed}_{link.day.setups.map(write_setup).join("_")}_{link.period.name}"
}

fn write_setup(setup: Setup) -> Text {
  settings = setup.plan.settings.map(setting => "{setting.walk}-{setting.offset}")
  "{setup.plan.cycle}-{settings.join("-")}-{setup.counts.eastbound}-{setup.counts.westbound}"
}

pub fn parse(text: Str) -> Link? {
  [speed, morning, midday, evening, shown] = text.split('_').list() else return parse_old(text)
  setups = [try parse_setup(morning), try parse_setup(midday), try parse_setup(evening)]
  Link {
    day: Day { setups },
    speed: try SlowSpeed.of(try speed.to_int()),
    period: try Period.from_name(shown),
  }
}

// An old link, such as "25-60-15-0-19-24-17-52-15-16", has only the speed and one timing.
fn parse_old(text: Str) -> Link? {
  numbers = try parse_numbers(text, 10)
  Link { day: Day(try plan_at(numbers, 1)), speed: try SlowSpeed.of(numbers[0]), period: :morning }
}

fn parse_setup(text: Str) -> Setup? {
  numbers = try parse_numbers(text, 11)
  counts = Counts { eastbound: try Count.of(numbers[9]), westbound: try Count.of(numbers[10]) }
  Setup { plan: try plan_at(numbers, 0), counts }
}

fn parse_numbers(text: Str, size: Size) -> List<Int>? {
  var numbers = List<Int>()
  for part in text.split('-') { numbers.push(try part.to_int()) }
  if numbers.size == size { numbers } else { none }
}

fn plan_at(numbers: [Int], at: Int) -> Plan? {
  settings = [
    try setting_at(numbers, at + 1),
    try setting_at(numbers, at + 3),
    try setting_at(numbers, at + 5),
    try setting_at(numbers, at + 7),
  ]
  Plan { cycle: try Cycle.of(numbers[at]), settings }
}

fn setting_at(numbers: [Int], at: Int) -> Setting? {
  Setting { walk: try Walk.of(numbers[at]), offset: try Offset.of(numbers[at + 1]) }
}
