import test_tabs { BrowserTab, css, open_tab }
import ../model/helpers as plans { morning_counts }
import ../model/known_plans { full_block_at_quarry, jam_at_mill, quick_timing, retimed }
import ../model/traffic { Traffic }
import ./helpers {
  attribute_of, enter_count, link_to, number_of, numbers_in, open_plan, open_today, sample_plans,
  second_at, seconds_under, seconds_when, text_of,
}

with test_tabs

fn morning_spacing(direction: Direction) -> Int {
  if direction == :eastbound { 5 } else { 8 }
}

// Each platoon reaches Market Street a second into its red, and its first car waits 30 seconds.
// The platoon's last car was running 3 seconds further behind, so it waits 27.
test "an offset that's half a cycle out breaks the wave" {
  tab = open_today()
  expect text_of(tab, "#cars h2") == "The eastbound green wave holds"
  tab.type("Offset at Market Street", "22")
  tab.type("Offset at Quarry Road", "46")
  expect text_of(tab, "#cars h2") == "The eastbound green wave is broken"
  expect text_of(tab, "#cars .note")
    == "Once past Mill Street, 0 of 72 cars go the rest of the way nonstop, down from 72 today. "
      + "Over the rush hour, the average driver stands still for 44 seconds, up from 14 today. The "
      + "four greens line up for 0 seconds a cycle, down from 28 today."

  // The car due at 0:30 waits at Mill Street until 1:00, and at Market Street from 1:52 to 2:22.
  tab.point_at(css("#cars-chart"), 124.0, 170.0)
  expect attribute_of(tab, "#cars-proposal .followed", "d")
    .contains("184.0,309.3 232.0,221.3 288.0,118.7 348.0,118.7")
  expect attribute_of(tab, "#cars-proposal .cars", "d").contains("168.0,118.7 228.0,118.7")
  expect attribute_of(tab, "#cars-today .cars", "d").contains("168.0,118.7 216.0,30.7")
  expect attribute_of(tab, "#cars-proposal .at-market .red", "d").contains("H228M286,")
  expect attribute_of(tab, "#cars-today .band", "d").contains("M64,309.3H120L272,30.7H216Z")
  expect tab.texts(css("#cars dd")) == [
    "The next car due at Mill, in bold, stops once, for 30 seconds",
    "The next car due at Mill, in bold, stops 2 times, for 60 seconds",
  ]
}

test "pointing at a second in any chart marks it in all three" {
  tab = open_today()
  for (chart, x, time) in [
    ("walkers", 100.0, "0:18"), ("cars", 500.0, "3:38"), ("queues", 784.0, "6:00"),
  ] {
    tab.point_at(css("#{chart}-chart"), x, 70.0)
    expect text_of(tab, ".mark text") == "{time} | {time} | {time}"
    expect ["walkers", "cars", "queues"].all(it => number_of(tab, "#{it} .mark line", "x1") == x)
  }
}

test "one direction switch turns both charts, and either plan's cars can be hidden" {
  tab = open_today()
  tab.click(css("#cars button", text: "Westbound"))
  expect text_of(tab, "#cars h2") == "There’s no westbound green wave, just as today"
  expect text_of(tab, "#queues [aria-pressed=true]") == "Westbound"
  tab.click(css("#cars .today input"))
  expect tab.count(css("#cars-today")) == 0 and tab.count(css("#cars-proposal")) == 1
}

test "offsets that suit westbound drivers move the wave to them" {
  tab = open_today()

  // A green that ends ten seconds early cuts off the tail of each platoon.
  tab.type("Offset at Quarry Road", "6")
  expect text_of(tab, "#cars h2") == "Fewer drivers catch the eastbound green wave"

  tab.type("Offset at Quarry Road", "44")
  tab.type("Offset at Market Street", "8")
  tab.type("Offset at Orchard Lane", "36")
  tab.click(css("#cars button", text: "Westbound"))
  expect text_of(tab, "#cars h2") == "More drivers catch the westbound green wave"
  expect tab.texts(css("#cars dd")).count(it => it.starts_with("The next car due at Quarry")) == 2
}

// Mill Street is drawn at 309⅓, and each pixel above that is 12 feet east.
fn expect_corners(tab: BrowserTab, selector: Str, traces: [Trace]) {
  drawn = numbers_in(attribute_of(tab, selector, "d"))
  corners = traces.flat_map(trace => trace.corners)
  expect drawn.size == 2 * corners.size
  for at, corner in corners {
    expect second_at(drawn[2 * at]) == corner.second
    expect (3712.0 - 12.0 * drawn[2 * at + 1] - corner.feet).abs() < 0.61
  }
}

// Every band that reaches into the chart is drawn, including those that set out before it starts.
fn expect_bands(tab: BrowserTab, selector: Str, plan: Plan, direction: Direction) {
  band = green_band(plan, direction)
  numbers = numbers_in(attribute_of(tab, selector, "d"))
  drawn = numbers.chunks(6).list().map(it => [it[0], it[2], it[3], it[5]].map(second_at))
  for start in -76 - band.seconds..360 {
    end = start + band.seconds
    is_drawn = drawn.has([start, end, end + 76, start + 76].map(it => F64(it)))
    expect is_drawn == ((start - band.start) % plan.cycle == 0)
  }
}

test "at any cycle, each plan's cars, red lights and bands are drawn where they are" {
  set_time_limit(120s)
  (proposed, direction) = (each(sample_plans()), each(Direction.all))
  tab = open_plan(proposed)
  tab.click(css("#cars button", text: direction.title))
  tab.type("Marked second", "200")

  for (cars, plan) in [("#cars-today", today), ("#cars-proposal", proposed)] {
    traffic = Traffic(plan, morning_counts)
    traces = traffic.flow(direction).traces
    expect_corners(tab, "{cars} .cars", traces)
    expect_corners(tab, "{cars} .followed", [traces[(120 + 200) / morning_spacing(direction)]])
    expect_bands(tab, "{cars} .band", plan, direction)
    for signal in Signal.all {
      expect seconds_under(tab, "{cars} .at-{signal.name} .red")
        == seconds_when(it => not plan.timing(signal).is_green(it))
    }
  }
}

test "the note's wait covers a rush hour in the direction shown" {
  for (plan, eastbound, westbound) in [
    (quick_timing, "654", "35 seconds, the same as today"),
    (retimed, "22", "36 seconds, up from 35 today"),
    (jam_at_mill, "2,701", "982 seconds, up from 35 today"),
  ] {
    tab = open_tab(link_to(plan))
    expect text_of(tab, "#cars .note").contains("for {eastbound} seconds, up from 14 today.")
    tab.click(css("#cars button", text: "Westbound"))
    expect text_of(tab, "#cars .note").contains("for {westbound}.")
  }
}

test "the note's nonstop cars cover six minutes" {
  tab = open_tab(link_to(retimed))
  expect text_of(tab, "#cars .note").starts_with("Once past Mill Street, 49 of 72 cars")
}

test "the note's wait includes what a full block costs" {
  tab = open_tab(link_to(full_block_at_quarry))
  enter_count(tab, :eastbound, "780")
  expect text_of(tab, "#cars .note").contains("stands still for 178 seconds")
}

test "the wave isn't said to hold while Mill Street is jammed" {
  expect text_of(open_tab(link_to(jam_at_mill)), "#cars h2")
    == "Eastbound drivers are stuck in a jam at Mill Street"
}

// The car is due at 3:25. Five go on each green, so it crosses at 11:06.
test "the readout says when the bold car is too far back to show" {
  tab = open_tab(link_to(jam_at_mill))
  expect text_of(tab, "#cars dt") == "Today at 3:24 | Proposal at 3:24"
  expect tab.texts(css("#cars dd")) == [
    "The next car due at Mill, in bold, never stops",
    "The next car due at Mill, too far back to show, stops 10 times, for 461 seconds",
  ]
}

// Whether any of a line is inside the plot, which runs from 64 to 784 and is 340 pixels tall.
fn is_in_plot(path: Str) -> Bool {
  numbers = numbers_in(path)
  for at in 2..numbers.size by 2 {
    (x1, y1, x2, y2) = (numbers[at - 2], numbers[at - 1], numbers[at], numbers[at + 1])
    (from, to) = (max(x1, 64.0), min(x2, 784.0))
    if from >= to { continue }
    ends = [from, to].map(x => y1 + (y2 - y1) * (x - x1) / (x2 - x1))
    if ends.any(y => y < 340.0) and ends.any(y => y > 0.0) { return true }
  }

  false
}

test "in any jam, a readout calls its car bold just when some of it is in the chart" {
  set_time_limit(120s)
  (direction, stop, cycle) = (each(Direction.all), each(0, 1), each(60, 120))
  var plan = Plan { ..today, cycle }
  plan.set_green(direction.route()[stop], 10)
  tab = open_plan(plan)
  tab.click(css("#cars button", text: direction.title))
  for second in 0..=360 by morning_spacing(direction) {
    tab.type("Marked second", "{second}")
    for side in Side.all {
      shows = is_in_plot(attribute_of(tab, "#cars-{side.name} .followed", "d"))
      expect text_of(tab, "#cars .{side.name} dd")
        .contains(if shows { ", in bold," } else { ", too far back to show," })
    }
  }
}
