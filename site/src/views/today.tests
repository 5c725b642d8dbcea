// Today's timing stays fixed for comparison, everywhere that the page shows it.
import test_tabs { BrowserTab, css }
import ../model/day { Day, Period }
import ../model/plan { today }
import ../model/street { Direction, Signal }
import ./helpers {
  attribute_of, choose, enter_count, number_of, numbers_in, open_plan, open_today, pixels_per_car,
  queue_heights, sample_plans, seconds_under, text_of,
}

with test_tabs

// All that today's marks may depend on, apart from the counts.
data Viewpoint { speed: Int, second: Int, crossing: Signal, direction: Direction }

const viewpoints = [
  Viewpoint { speed: 25, second: 204, crossing: :orchard, direction: :eastbound },
  Viewpoint { speed: 18, second: 107, crossing: :market, direction: :westbound },
]

fn look_from(tab: BrowserTab, viewpoint: Viewpoint) {
  choose(tab, :morning)
  tab.type("Slow walker’s speed", "{viewpoint.speed}")
  tab.click(css("#crosswalk-{viewpoint.crossing.name}"))
  tab.click(css("#cars button", text: viewpoint.direction.title))
  if not tab.is_checked(css("#cars .today input")) { tab.click(css("#cars .today input")) }
  tab.type("Marked second", "{viewpoint.second}")
}

const shape_attributes = ["class", "d", "x", "y", "x1", "x2", "cx", "cy", "transform", "style"]

// A selector for this element and each one in it, which only matches while that stays as it is.
fn shapes_in(tab: BrowserTab, selector: Str) -> List<Text> {
  attributes = shape_attributes.filter_map(
    name => tab.attribute(css(selector), name).map(value => "[{name}='{value}']")
  )
  children = tab.count(css("{selector} > *"))
  var shapes: List<Text> = [
    "{selector}{attributes.join("")}:not(:has(> :nth-child({children + 1})))",
  ]
  for child in 1..=children {
    shapes.append(shapes_in(tab, "{selector} > :nth-child({child})"))
  }

  shapes
}

// The chart of queues rescales its rows to fit the proposal, so its gray marks are read in cars, by
// the scale of the blue ones.
fn gray_queues(tab: BrowserTab) -> List<Text> {
  per_car = pixels_per_car(tab)
  Signal.all.map(signal => {
    row = "#queue-today-{signal.name}"
    cars = queue_heights(tab, row).map(height => (height / per_car).to_fixed(2))
    red = seconds_under(tab, "{row} .red").map(second => "{second}")
    dot = "#queues-chart > :nth-child({Int(signal) + 1} of .marked.today)"
    base = numbers_in(attribute_of(tab, "{row} .queue", "d"))[1]
    marked = (base - number_of(tab, dot, "cy")) / per_car
    "{row} {cars.join(" ")}, red at {red.join(" ")}, marked at {marked.to_fixed(2)}"
  })
}

// Reads the 53 from "41 seconds, down from 53 today", or from "53 seconds, the same as today".
fn todays_figure(sentence: Str) -> F64? {
  (before, some(_)) = sentence.cut_text(" today") else return none
  numbers = numbers_in(before)
  if before.ends_with("the same as") { numbers.first() } else { numbers.last() }
}

fn todays_figures(note: Str) -> List<F64> { note.split_text(". ").list().filter_map(todays_figure) }

fn gray_shapes(tab: BrowserTab) -> List<Text> {
  var groups: List<Text> = ["#avenue-today", "#road-today", "#labels-today", "#cars-today"]
  for signal in Signal.all { groups.push("#crosswalk-{signal.name} g.today") }
  for dot in 1..=tab.count(css("#walkers .marked.today")) {
    groups.push("#walkers-chart > :nth-child({dot} of .marked.today)")
  }

  groups.flat_map(group => shapes_in(tab, group))
}

fn gray_readings(tab: BrowserTab) -> List<Text> {
  in_notes = tab.texts(css(".note")).flat_map(note => todays_figures(note))
  expect in_notes.size == 6
  beside_sliders =
    tab.texts(css("#cycle-value, aside :is(.walk, .hand)")).map(text => numbers_in(text)[0])
  (in_notes + beside_sliders).map(figure => "{figure}")
    + tab.texts(css(".today"))
    + gray_queues(tab)
}

data Snapshot { shapes: List<Text>, readings: List<Text> }

fn all_of_today(tab: BrowserTab) -> Snapshot {
  Snapshot { shapes: gray_shapes(tab), readings: gray_readings(tab) }
}

fn expect_today_to_be(tab: BrowserTab, at_first: Snapshot) {
  for shape in at_first.shapes { expect tab.count(css(shape)) == 1 }
  readings = gray_readings(tab)
  for at, reading in at_first.readings { expect readings.get(at) == reading }
  expect readings.size == at_first.readings.size
}

test "today stays put through each way of changing the proposal" {
  set_time_limit(120s)
  viewpoint = each(viewpoints)
  tab = open_today()
  look_from(tab, viewpoint)
  at_first = all_of_today(tab)

  for (slider, value) in [
    ("Cycle length", "97"),
    ("Green share at Mill Street", "12"),
    ("Flashing hand at Mill Street", "30"),
    ("Offset at Market Street", "70"),
  ] {
    tab.type(slider, value)
    expect_today_to_be(tab, at_first)
  }

  tab.point_at(css("#handle-orchard"), 200.0, 7.0)
  tab.pointer_down()
  tab.point_at(css("#handle-orchard"), 240.0, 7.0)
  tab.pointer_up()
  expect tab.value("Offset at Orchard Lane") == "44"
  look_from(tab, viewpoint)
  expect_today_to_be(tab, at_first)

  for button in ["Line up the greens", "Quick fix", "Full retiming", "Undo", "Redo"] {
    tab.click(button)
    expect_today_to_be(tab, at_first)
  }
}

test "today is the same whichever proposal a link opens with" {
  set_time_limit(120s)
  viewpoint = each(viewpoints)
  first = open_today()
  look_from(first, viewpoint)
  at_first = all_of_today(first)

  for plan in sample_plans() {
    tab = open_plan(plan)
    look_from(tab, viewpoint)
    expect_today_to_be(tab, at_first)
    tab.close()
  }
}

fn restore_counts(tab: BrowserTab) {
  for period in Period.all {
    choose(tab, period)
    for direction in Direction.all {
      enter_count(tab, direction, "{Day(today).setup(period).counts.stream(direction).count}")
    }
  }
}

test "today stays put through random steps" {
  set_time_limit(120s)
  tab = open_today()
  look_from(tab, viewpoints[0])
  at_first = all_of_today(tab)

  for _ in 0..4 {
    tab.run_random_steps(15)
    restore_counts(tab)
    look_from(tab, viewpoints[0])
    expect_today_to_be(tab, at_first)
  }
}
