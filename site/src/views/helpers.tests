// What the page tests share.
import test_tabs { BrowserTab, css, open_blank_tab, open_tab, role }
import ../link { Link }
import ../model/day { Day, Period }
import ../model/helpers as plans { morning_east, varied_plan }
import ../model/plan { Plan }
import ../model/street { Direction, Signal }
import ../model/walkers { SlowSpeed }
import ../proposal { Side }

// Opens the page with the proposal set to today's timing. In a window of this size, a chart draws
// each second 2 pixels wide, starting from 64.
pub fn open_today() -> BrowserTab {
  tab = open_tab("/")
  tab.resize(1180, 900)
  choose_preset(tab, "Today")
  tab
}

pub fn open_on_phone() -> BrowserTab {
  tab = open_blank_tab()
  tab.add_touch_screen()
  tab.resize(390, 800)
  tab.visit("/")
  tab
}

// Plans from the shortest cycle to the longest, each with its own greens and offsets.
pub fn sample_plans() -> List<Plan> {
  [45, 52, 67, 80, 91, 107, 120].map(cycle => Plan {
    ..varied_plan(u32(cycle), morning_east),
    cycle,
  })
}

pub fn link_to_day(day: Day, speed: SlowSpeed = 25) -> Text {
  "/?plan={link.write(Link { day, speed, period: :morning })}"
}

// The address of one timing that runs all day, on the opening counts.
pub fn link_to(plan: Plan, speed: SlowSpeed = 25) -> Text { link_to_day(Day(plan), speed: speed) }

pub fn open_plan(plan: Plan, speed: SlowSpeed = 25) -> BrowserTab {
  tab = open_tab(link_to(plan, speed: speed))
  tab.resize(1180, 900)
  tab
}

// The opening page's address, once the speed and the Morning's cycle have been set to these.
pub fn address_with(speed: Int, cycle: Int) -> Text {
  settings = "15-0-19-24-17-52-15-16-6-13-10-5"
  "/?plan={speed}_{cycle}-{settings}-720-450_60-{settings}-400-400_60-{settings}-500-780_morning"
}

pub fn choose(tab: BrowserTab, period: Period) { tab.click(role(:tab, period.title)) }

// "Today" is also the label of a checkbox, so this looks only among the presets.
pub fn choose_preset(tab: BrowserTab, title: Str) { tab.click(css(".presets button", text: title)) }

pub fn marked_preset(tab: BrowserTab) -> Text { text_of(tab, ".presets [aria-pressed=true]") }

pub fn enter_count(tab: BrowserTab, direction: Direction, count: Str) {
  tab.type("{direction.title} count", count)
  tab.press("enter")
}

pub fn sliders() -> List<Text> {
  var labels: List<Text> = ["Slow walker’s speed", "Cycle length"]
  for signal in Signal.all {
    labels.push("Green share at {signal.title}")
    labels.push(hand_at(signal))
    labels.push("Offset at {signal.title}")
  }

  labels
}

pub fn hand_at(signal: Signal) -> Text { "Flashing hand at {signal.title}" }

pub fn hands(tab: BrowserTab) -> List<Text> { Signal.all.map(signal => tab.value(hand_at(signal))) }

pub fn period_shown(tab: BrowserTab) -> Text { text_of(tab, ".periods [aria-selected=true]") }

pub fn drivers_wait(tab: BrowserTab) -> Text { tab.texts(css("#summary dd"))[2] }

// The ten cells of a row of the timing sheet. The screen has one `sheet`, and paper has three.
pub fn sheet_row(tab: BrowserTab, signal: Signal, side: Side, sheet: Int = 0) -> List<Text> {
  cells = tab.texts(css("#sheet tbody tr:nth-child({2 * Int(signal) + Int(side) + 1}) td"))
  expect cells.size == 10 * tab.texts(css("#sheet h3")).size
  cells[10 * sheet..10 * sheet + 10]
}

pub fn attribute_of(tab: BrowserTab, selector: Str, name: Str) -> Text {
  tab.attribute(css(selector), name) else panic("{selector} has no {name}")
}

pub fn number_of(tab: BrowserTab, selector: Str, name: Str) -> F64 {
  attribute_of(tab, selector, name).to_float() else panic("{selector}'s {name} isn't a number")
}

pub fn text_of(tab: BrowserTab, selector: Str) -> Text { tab.texts(css(selector)).join(" | ") }

// Each number in a path or a sentence, in order.
pub fn numbers_in(text: Str) -> List<F64> {
  spaced = text.bytes.map(c => if c is '0'..='9' | '.' | '-' { c } else { ' ' }).utf8_lossy()
  spaced.words().list().filter_map(word => word.to_float())
}

pub fn second_at(x: F64) -> F64 { (x - 64.0) / 2.0 }

// The seconds of the charts at which something is so.
pub fn seconds_when(is_so: fn(Int) -> Bool) -> List<Int> {
  List.filled_by(360, second => second).filter(is_so)
}

// The seconds that a path of level bars covers.
pub fn seconds_under(tab: BrowserTab, selector: Str) -> List<Int> {
  numbers = numbers_in(attribute_of(tab, selector, "d"))
  bars = numbers.chunks(3).list()
  seconds_when(it => bars.any(bar => second_at(bar[0]) <= F64(it) < second_at(bar[2])))
}

// How many pixels tall a queue is drawn, at each second.
pub fn queue_heights(tab: BrowserTab, selector: Str) -> List<F64> {
  numbers = numbers_in(attribute_of(tab, "{selector} .queue", "d"))
  (base, first_y, steps) = (numbers[1], numbers[2], numbers[3..].chunks(2).list())
  List.filled_by(361, second => {
    base
      - (steps.last_where(step => second_at(step[0]) <= F64(second)).map(step => step[1])
        else first_y)
  })
}

// The height of one car in the chart of queues, going by the tallest blue peak and its label.
pub fn pixels_per_car(tab: BrowserTab) -> F64 {
  heights = Signal.all.flat_map(signal => queue_heights(tab, "#queue-proposal-{signal.name}"))
  cars = numbers_in(text_of(tab, "#queues .peak")).max() else panic("no peak is labeled")
  (heights.max() else panic("no queue is drawn")) / cars
}

fn number_from(text: Str?) -> F64 { text?.to_float() else panic("a slider has numbers") }

// How far along a slider its thumb is, in pixels.
pub fn thumb_x(tab: BrowserTab, slider: Str) -> F64 {
  low = number_from(tab.attribute(slider, "min"))
  high = number_from(tab.attribute(slider, "max"))
  thumb = if slider.starts_with("Green") { 10.0 } else { 16.0 }
  travel = tab.bounding_box(slider).width - thumb
  thumb / 2.0 + travel * (number_from(tab.value(slider)) - low) / (high - low)
}
