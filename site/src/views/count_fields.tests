import test_tabs { css, open_tab }
import ./helpers { choose, drivers_wait, enter_count, period_shown, retimed, text_of }

with test_tabs

test "a count applies to both timings, and retimes neither" {
  tab = open_tab(retimed)
  timings = text_of(tab, "#sheet td")
  for (count, wait) in [("840", "22 → 34 s"), ("841", "24 → 34 s"), ("900", "113 → 103 s")] {
    enter_count(tab, :eastbound, count)
    expect drivers_wait(tab) == wait and text_of(tab, "#sheet td") == timings
  }

  expect text_of(tab, "#queues .note").starts_with(
    "Orchard Lane’s green passes 19 cars, so each lane falls behind by 45 cars an hour"
  )
}

test "anything but a count is refused with the range, and leaves nothing to undo" {
  tab = open_tab("/")
  at_first = text_of(tab, "aside, article")
  enter_count(tab, :eastbound, each("99", "1001", "450.5", "many", ""))
  expect text_of(tab, ".toast").contains("a whole number from 100 to 1,000")
  expect tab.value("Eastbound count") == "720" and tab.is_disabled("Undo")
  expect text_of(tab, "aside, article") == at_first
}

test "the smallest count and the largest are taken" {
  tab = open_tab("/")
  for direction in Direction.all { enter_count(tab, direction, "100") }
  expect drivers_wait(tab) == "20 → 24 s"
  expect text_of(tab, "#cars .note").contains("6 of 10 cars go the rest of the way nonstop")

  enter_count(tab, :eastbound, "1000")
  expect text_of(tab, "#cars .note").contains(" of 100 cars") and text_of(tab, ".toast") == ""
}

test "entering a count is one step to undo, by the button or from the field" {
  tab = open_tab("/")
  enter_count(tab, :westbound, "600")
  tab.press("ctrl+z")
  expect tab.value("Westbound count") == "450" and tab.is_disabled("Undo")
  tab.press("ctrl+shift+z")
  expect tab.value("Westbound count") == "600"

  choose(tab, :evening)
  tab.click("Undo")
  expect period_shown(tab) == "Morning" and tab.value("Westbound count") == "450"
}

test "while a count is being typed, the undo key leaves the proposal alone" {
  tab = open_tab("/")
  tab.type("Cycle length", "95")
  tab.type("Eastbound count", "8")
  tab.press("ctrl+z")
  expect tab.value("Cycle length") == "95"
}

test "a count that's left for another period goes to the one where it was typed" {
  tab = open_tab("/")
  tab.type("Eastbound count", "650")
  choose(tab, :midday)
  expect tab.value("Eastbound count") == "400"
  choose(tab, :morning)
  expect tab.value("Eastbound count") == "650"
}

test "the full retiming is no longer claimed for new counts, until it's chosen again" {
  tab = open_tab("/")
  tab.click("Full retiming")
  enter_count(tab, :westbound, "800")
  expect tab.count(css(".presets [aria-pressed=true]")) == 0 and tab.value("Cycle length") == "80"
  tab.click("Full retiming")
  expect tab.value("Cycle length") == "85"
}
