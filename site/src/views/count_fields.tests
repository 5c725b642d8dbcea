import test_tabs { BrowserTab, css, open_tab, wait }
import ../model/known_plans { retimed }
import ../model/street { Signal }
import ./helpers {
  choose, drivers_wait, enter_count, link_to, marked_preset, open_on_phone, period_shown, sliders,
  text_of, thumb_x,
}

with test_tabs

test "a count applies to both timings, and retimes neither" {
  tab = open_tab(link_to(retimed))
  timings = text_of(tab, "#sheet td")
  for (count, wait) in [("840", "22 → 34 s"), ("841", "24 → 34 s"), ("900", "113 → 103 s")] {
    enter_count(tab, :eastbound, count)
    expect drivers_wait(tab) == wait and text_of(tab, "#sheet td") == timings
  }

  expect text_of(tab, "#queues .note").starts_with(
    "Orchard Lane’s green passes 19 cars, so each lane falls behind by 45 cars an hour"
  )
}

test "anything but a count is refused with the range, and leaves nothing to undo" {
  tab = open_tab("/")
  at_first = text_of(tab, "aside, article")
  enter_count(tab, :eastbound, each("99", "1001", "450.5", "many", ""))
  expect text_of(tab, ".toast").contains("a whole number from 100 to 1,000")
  expect tab.value("Eastbound count") == "720" and tab.is_disabled("Undo")
  expect text_of(tab, "aside, article") == at_first
}

test "the smallest count and the largest are taken" {
  tab = open_tab("/")
  for direction in Direction.all { enter_count(tab, direction, "100") }
  expect drivers_wait(tab) == "20 → 24 s"
  expect text_of(tab, "#cars .note").contains("6 of 10 cars go the rest of the way nonstop")

  enter_count(tab, :eastbound, "1000")
  expect text_of(tab, "#cars .note").contains(" of 100 cars") and text_of(tab, ".toast") == ""
}

test "entering a count is one step to undo, by the button or from the field" {
  tab = open_tab("/")
  enter_count(tab, :westbound, "600")
  tab.press("ctrl+z")
  expect tab.value("Westbound count") == "450" and tab.is_disabled("Undo")
  tab.press("ctrl+shift+z")
  expect tab.value("Westbound count") == "600"

  choose(tab, :evening)
  tab.click("Undo")
  expect period_shown(tab) == "Morning" and tab.value("Westbound count") == "450"
}

test "while a count is being typed, the undo key leaves the proposal alone" {
  tab = open_tab("/")
  tab.type("Cycle length", "95")
  tab.type("Eastbound count", "8")
  tab.press("ctrl+z")
  expect tab.value("Cycle length") == "95"
}

test "a count that's left for another period goes to the one where it was typed" {
  tab = open_tab("/")
  tab.type("Eastbound count", "650")
  choose(tab, :midday)
  expect tab.value("Eastbound count") == "400"
  choose(tab, :morning)
  expect tab.value("Eastbound count") == "650"
}

test "the full retiming is no longer claimed for new counts, until it's chosen again" {
  tab = open_tab("/")
  tab.click("Full retiming")
  enter_count(tab, :westbound, "800")
  expect marked_preset(tab) == "" and tab.value("Cycle length") == "80"
  tab.click("Full retiming")
  expect tab.value("Cycle length") == "85"
}

fn type_on_phone(count: Str) -> BrowserTab {
  tab = open_on_phone()
  tab.tap("Eastbound count")
  tab.type("Eastbound count", count)
  tab
}

fn drag_cycle_to_80(tab: BrowserTab) {
  tab.finger_down("Cycle length", thumb_x(tab, "Cycle length"), 7.0)
  tab.finger_move("Cycle length", 160.0, 7.0)
  tab.finger_up()
}

test "a count that a finger leaves for a slider is entered first, as its own step to undo" {
  tab = type_on_phone("1000")
  drag_cycle_to_80(tab)
  expect tab.value("Cycle length") == "80" and drivers_wait(tab) == "269 → 272 s"
  expect text_of(tab, "#summary h2").ends_with("Traffic backs up at Orchard Lane.")
  expect text_of(tab, ".warnings")
    .starts_with("On these counts, today’s timing jams at Mill Street.")
  wait(1s)
  expect tab.address().contains("-1000-450_")

  tab.tap("Undo")
  expect tab.value("Cycle length") == "60" and tab.value("Eastbound count") == "1000"
  tab.tap("Undo")
  expect tab.value("Eastbound count") == "720" and tab.is_disabled("Undo")
}

test "a bad count that a finger leaves for a slider is refused first" {
  tab = type_on_phone("5")
  drag_cycle_to_80(tab)
  expect text_of(tab, ".toast").contains("a whole number from 100 to 1,000")
  expect tab.value("Eastbound count") == "720"
  expect tab.value("Cycle length") == "80" and drivers_wait(tab) == "22 → 48 s"
}

// The day's table has the count that the Morning's figures are for.
fn count_in_use(tab: BrowserTab) -> Text {
  text_of(tab, "#day tbody tr:first-child td:nth-child(5)")
}

// A finger moves the focus by a tap at most, so anything that it can drag is tried.
test "whatever a finger lands on to drag, the figures are for the count shown, however it ends" {
  set_time_limit(120s)
  (across, along) = each((0.0, 0.0), (30.0, 0.0), (0.0, 40.0))
  tab = open_on_phone()
  controls = sliders()
    + ["Marked second"]
    + ["walkers", "cars", "queues"].map(chart => css("#{chart}-chart"))
    + Signal.all.map(signal => css("#handle-{signal.name}"))
  expect tab.count(css("[type=range], .chart, .handle")) == controls.size

  for at, control in controls {
    count = "{500 + at}"
    tab.type("Eastbound count", count)
    tab.finger_down(control, 20.0, 7.0)
    expect count_in_use(tab) == count
    toward_middle = if tab.bounding_box(control).y < 400.0 { along } else { -along }
    tab.finger_move(control, 20.0 + across, 7.0 + toward_middle)
    tab.finger_up()
    expect tab.value("Eastbound count") == count and count_in_use(tab) == count
  }
}

test "a count that a finger leaves for a button or the other field is entered too" {
  tab = type_on_phone("650")
  tab.tap(each("Westbound count", "Midday", "Quick fix", "Line up the greens", "Copy link", "Play"))
  expect count_in_use(tab) == "650"
}

test "a scroll that starts on a slider adds no step to undo, besides the typed count's" {
  tab = type_on_phone("1000")
  tab.finger_down("Cycle length", 250.0, 7.0)
  tab.finger_move("Cycle length", 250.0, -60.0)
  tab.finger_up()
  expect tab.value("Cycle length") == "60" and count_in_use(tab) == "1,000"
  tab.tap("Undo")
  expect count_in_use(tab) == "720" and tab.is_disabled("Undo")
}

test "a half-typed count outlasts a touch in its field, and a scroll that starts on no control" {
  tab = type_on_phone("10")
  for place in ["Eastbound count", css("#count-hint"), css("#summary h2")] {
    tab.finger_down(place, 20.0, 7.0)
    tab.finger_move(place, 20.0, -20.0)
    tab.finger_up()
    expect tab.value("Eastbound count") == "10" and tab.is_focused("Eastbound count")
    expect text_of(tab, ".toast") == "" and tab.is_disabled("Undo")
  }
}
