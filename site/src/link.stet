// Writes a proposal as text for the page's address, such as "25-60-15-0-19-24-17-52-15-16". That's
// the walking speed, the cycle, and then each signal's walk and offset.
import ./model/plan { Offset, Plan, Setting, Walk }
import ./model/timing { Cycle }
import ./model/walkers { SlowSpeed }

pub fn write(plan: Plan, speed: SlowSpeed) -> Text {
  settings = plan.settings.map(setting => "{setting.walk}-{setting.offset}")
  "{speed}-{plan.cycle}-{settings.join("-")}"
}

pub fn parse(text: Str) -> (Plan, SlowSpeed)? {
  var numbers = List<Int>()
  for part in text.split('-') { numbers.push(try part.to_int()) }
  if numbers.size != 10 { return none }

  settings = [
    try setting_at(numbers, 2),
    try setting_at(numbers, 4),
    try setting_at(numbers, 6),
    try setting_at(numbers, 8),
  ]
  (Plan { cycle: try Cycle.of(numbers[1]), settings }, try SlowSpeed.of(numbers[0]))
}

fn setting_at(numbers: [Int], at: Int) -> Setting? {
  Setting { walk: try Walk.of(numbers[at]), offset: try Offset.of(numbers[at + 1]) }
}
