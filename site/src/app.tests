import test_tabs { BoundingBox, css, open_tab, wait }
import ./model/street { Signal }
import ./views/helpers { address_with, choose, drivers_wait, hand_at, marked_preset, text_of }

with test_tabs

test "the README's example runs as it's written" {
  tab = open_tab("/")
  expect text_of(tab, "#summary dd").starts_with("2 → 4 of 4") and drivers_wait(tab) == "22 → 416 s"
  expect text_of(tab, "#summary h2").ends_with("Traffic backs up at Orchard Lane.")

  tab.click("Full retiming")
  expect text_of(tab, "#cycle-value") == "60 → 80 s"
  expect tab.texts(css("#summary dd"))[1..3] == ["53 → 61 s", "22 → 27 s"]
  expect text_of(tab, ".warnings").ends_with("The proposal jams in the Evening.")

  choose(tab, :evening)
  tab.click("Full retiming")
  expect text_of(tab, "#cycle-value") == "60 → 85 s" and drivers_wait(tab) == "31 → 27 s"

  choose(tab, :midday)
  expect text_of(tab, ".advice").starts_with("Every signal keeps up")
  expect drivers_wait(tab) == "23 → 28 s"
  tab.click("Line up the greens")
  expect drivers_wait(tab) == "23 → 21 s"

  expect text_of(tab, "#day tbody tr:last-child span") == "Whole day | 10 | 66.6 | 64.1"
  expect text_of(tab, "#day h2")
    == "Over the whole day, the proposal costs 2.5 fewer driver-hours than today"
  expect text_of(tab, ".caveat").ends_with("in the first 5 seconds of Orchard’s 19-second walk.")

  tab.click("Copy link")
  wait(1s)
  expect tab.copied() is some(copied) and copied.ends_with(tab.address())
}

test "undo brings back the work that a preset replaced" {
  tab = open_tab("/")
  expect text_of(tab, "h1") == "Time to Cross" and tab.is_disabled("Undo")
  tab.type("Cycle length", "95")
  tab.click("Full retiming")
  tab.click("Full retiming")
  tab.click("Undo")
  expect tab.value("Cycle length") == "95"
  tab.press("ctrl+z")
  expect marked_preset(tab) == "Quick fix" and tab.is_disabled("Undo")
  tab.press("ctrl+shift+z")
  expect tab.value("Cycle length") == "95"
  tab.click("Quick fix")
  expect tab.is_disabled("Redo")
}

test "a whole drag of a slider is one step to undo" {
  tab = open_tab("/")
  tab.point_at("Cycle length", 60.0, 9.0)
  tab.pointer_down()
  tab.point_at("Cycle length", 120.0, 9.0)
  tab.point_at("Cycle length", 400.0, 9.0)
  expect text_of(tab, "#cycle-value") == "60 → 120 s"
  tab.pointer_up()
  tab.click("Undo")
  expect text_of(tab, "#cycle-value") == "60 s" and tab.is_disabled("Undo")
}

test "a proposal outlasts a reload, and its link opens it for someone else" {
  tab = open_tab("/")
  tab.type("Slow walker’s speed", "30")
  tab.type("Cycle length", "95")
  tab.click("Copy link")
  wait(1s)
  expect tab.address() == address_with(30, 95)
  expect tab.copied() is some(copied) and copied.ends_with(tab.address())

  other = open_tab(tab.address(), browser: "council")
  expect text_of(other, "#speed-value, #cycle-value") == "3.0 ft/s | 60 → 95 s"
  tab.reload()
  expect text_of(tab, "#speed-value, #cycle-value") == "3.0 ft/s | 60 → 95 s"
  expect text_of(tab, ".toast") == ""
}

test "a proposal outlasts a reload that comes at once" {
  tab = open_tab("/")
  tab.click("Full retiming")
  tab.reload()
  expect text_of(tab, "#cycle-value") == "60 → 80 s"
}

// Safari refuses more than 100 changes of address in 30 seconds.
test "at any pace of changes, the address is as fresh as browsers allow" {
  // Amid quick changes, it may have the proposal as that stood 300 ms ago.
  (gap, changes_behind) = each((40, 8), (110, 3), (290, 2), (400, 0))
  tab = open_tab("/")
  var addresses = List<Text>(), written = Set<Text>()
  for cycle in 61..=72 {
    tab.press_in("Cycle length", "right")
    addresses.push(address_with(25, cycle))
    expect addresses[max(0, addresses.size - 1 - changes_behind)..].has(tab.address())
    _ = written.add(tab.address())
    wait(Duration.from_ms(gap))
  }

  expect written.size <= 1 + 12 * gap / 300
  wait(300ms)
  expect tab.address() == addresses.last()
}

test "a broken link says so, and opens the quick fix" {
  tab = open_tab("/?plan=25-9000")
  expect text_of(tab, ".toast").contains("couldn’t be read")
  expect marked_preset(tab) == "Quick fix"
}

test "the page fits a phone, with the controls in reach, and leaves them off paper" {
  tab = open_tab("/")
  tab.resize(360, 740)
  expect not tab.overflows_horizontally(css("html"))
  expect tab.bounding_box("Slow walker’s speed").y < 740.0
  tab.set_printing(true)
  expect not tab.is_visible("Cycle length") and tab.is_visible("Where every second goes")
}

test "in a narrow window, tabbing to Play brings it out from under the controls" {
  tab = open_tab("/")
  tab.resize(900, 600)
  tab.press_in("Line up the greens", "tab")
  expect tab.is_focused("Play")
  expect not tab.bounding_box("Play").overlaps(tab.bounding_box(css("aside")))
}

test "at any size, the controls never cover the article's focus" {
  set_time_limit(120s)
  (width, height) = each((390, 800), (640, 360), (999, 700), (1280, 800))
  tab = open_tab("/")
  tab.resize(width, height)
  tab.press_in("Line up the greens", "tab")
  var stops = 0
  while tab.count(css("article :focus")) == 1 {
    // A chart or the sheet can be taller than the room, so only its top has to show.
    box = tab.bounding_box(css(":focus"))
    top = BoundingBox { ..box, height: min(box.height, 30.0) }
    expect not top.overlaps(tab.bounding_box(css("aside")))
    tab.press("tab")
    stops += 1
  }

  expect stops == 12
}

test "at 1366 by 900, all the controls are on the screen" {
  set_time_limit(120s)
  tab = open_tab("/")
  tab.resize(1366, 900)
  tab.click("Full retiming")
  for signal in Signal.all { tab.press_in(hand_at(signal), "end") }
  for control in ["Slow walker’s speed", "Line up the greens"] {
    box = tab.bounding_box(control)
    expect 0.0 <= box.y <= 900.0 - box.height
  }

  expect tab.bounding_box(css("header")).y >= 0.0
  panel = tab.bounding_box(css("aside"))
  expect panel.y + panel.height <= 900.0
  expect not tab.overflows_horizontally(css("aside"))
}
