// How the page writes its numbers, and what it calls the periods.
import ./model/day { Period }
import ./model/driver_hours { DriverHours }
import ./model/walkers { Outcome }

pub fn decimal(tenths: Int) -> Text { "{(tenths / 10).with_commas()}.{tenths % 10}" }

pub fn percent(part: Int, whole: Int) -> Text { "{(200 * part + whole) / (2 * whole)}%" }

// To the nearest tenth, which is left off a whole number.
pub fn ratio(total: Int, count: Int) -> Text {
  tenths = (20 * total + count) / (2 * count)
  if tenths % 10 == 0 { "{tenths / 10}" } else { "{tenths / 10}.{tenths % 10}" }
}

pub fn clock(second: Int) -> Text { "{second / 60}:{(second % 60).zero_pad(2)}" }

pub fn seconds(count: Int) -> Text { count.with_noun("second", "seconds") }

pub fn cars(count: Int) -> Text { count.with_noun("car", "cars") }

pub fn feet(count: Int) -> Text { count.with_noun("foot", "feet") }

pub fn driver_hours(hours: DriverHours) -> Text {
  "{if hours.is_jammed { "at least " } else { "" }}{decimal(hours.tenths)}"
}

pub fn margin(outcome: Outcome) -> Text {
  match outcome {
    :across(spare) | :late(spare) => "{spare} s to spare"
    :stranded(short) => "{short} ft short"
  }
}

pub fn versus(before: Int, after: Int) -> Text { compare(before, after, "{before}") }

pub fn versus_seconds(before: Int, after: Int) -> Text { compare(before, after, seconds(before)) }

fn compare(before: Int, after: Int, todays_figure: Str) -> Text {
  if after == before { return "the same as today" }
  "{if after > before { "up" } else { "down" }} from {todays_figure} today"
}

pub fn during(periods: [Period]) -> Text {
  times = periods.map(it => if it == :midday { "at {it.title}" } else { "in the {it.title}" })
  if times is [a, b, c] { "{a}, {b} and {c}" } else { times.join(" and ") }
}

// Nothing calls Midday a rush.
pub table hour_in(period: Period) -> Str {
  :morning or :evening => "the rush hour"
  :midday              => "a midday hour"
}

pub table wait_in(period: Period) -> Str {
  :morning or :evening => "rush hour wait"
  :midday              => "midday wait"
}

pub table traffic_in(period: Period) -> Str {
  :morning => "the morning rush"
  :midday  => "midday traffic"
  :evening => "the evening rush"
}

expect decimal(25) == "2.5" and decimal(12340) == "1,234.0"
expect percent(29, 60) == "48%" and percent(28, 60) == "47%"
expect ratio(60, 5) == "12" and ratio(62, 5) == "12.4" and ratio(63, 8) == "7.9"
expect clock(65) == "1:05"
expect versus(7, 9) == "up from 7 today" and versus(7, 0) == "down from 7 today"
