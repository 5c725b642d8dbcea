import test_tabs { BrowserTab, css, open_tab }
import ../model/known_plans { jam_at_orchard, plan_of }
import ./helpers {
  choose, choose_preset, drivers_wait, link_to, marked_preset, open_today, text_of, thumb_x,
}

with test_tabs

// The walk, the green's share and the offset.
fn orchard_settings(tab: BrowserTab) -> List<Text> {
  tab.texts(css("#controls-orchard :is(.walk, .share, .offset)"))
}

test "a second that the green gives up goes to the walk signal" {
  tab = open_today()
  tab.type("Green share at Orchard Lane", "15")
  expect orchard_settings(tab) == ["Walk 7 → 21 s", "25%", "24 s"]
  expect tab.texts(css("#controls-orchard :is(.phase-green, .phase-walk)")) == ["15", "21"]
  expect tab.texts(css("#controls-mill .walk")) == ["Walk 15 s"]
}

test "the sliders follow the cycle, and lose nothing when it's dragged down and back" {
  tab = open_today()
  tab.type("Cycle length", "100")
  tab.type("Green share at Orchard Lane", "50")
  tab.type("Offset at Orchard Lane", "70")

  tab.type("Cycle length", "45")
  expect orchard_settings(tab) == ["Walk 7 → 11 s", "22%", "25 s"]
  expect tab.value("Green share at Orchard Lane") == "10"

  tab.type("Cycle length", "100")
  expect orchard_settings(tab) == ["Walk 7 → 26 s", "50%", "70 s"]
  expect tab.value("Green share at Orchard Lane") == "50"
  expect tab.value("Offset at Orchard Lane") == "70"
  expect tab.texts(css("#cycle-value")) == ["60 → 100 s"]
}

test "the page opens on the quick fix, and presets fit the speed that's set" {
  tab = open_tab("/")
  expect marked_preset(tab) == "Quick fix"
  expect orchard_settings(tab) == ["Walk 7 → 19 s", "28%", "24 s"]

  // A new speed tests the plan, and doesn't change it.
  tab.type("Slow walker’s speed", "20")
  expect text_of(tab, ".presets small") == "Your own timing"
  expect orchard_settings(tab)[0] == "Walk 7 → 19 s"

  // A 90-second cycle leaves 40 of green, which passes 20 cars where 18 come.
  tab.click("Full retiming")
  expect orchard_settings(tab)[0] == "Walk 7 → 26 s" and tab.value("Cycle length") == "90"
}

test "lining up the greens mends the wave, and says so when it can do no more" {
  tab = open_today()
  tab.type("Offset at Quarry Road", "46")
  tab.click("Line up the greens")
  expect text_of(tab, "#cars h2") == "The eastbound green wave holds"
  expect tab.count(css(".toast")) == 0
  tab.click("Line up the greens")
  expect tab.has_text(css(".toast"), "no better offsets")
}

// A number is in the middle of its phase's bar. Each digit is 6.2 pixels wide, and the handle 10.
fn expect_number_to_show(tab: BrowserTab, signal: Signal, phase: Phase) {
  (bar, slider) = ("#controls-{signal.name} .phase-{phase.name}", "Green share at {signal.title}")
  box = tab.bounding_box(css(bar))
  width = 6.2 * F64(text_of(tab, bar).size)
  handle = tab.bounding_box(slider).x + thumb_x(tab, slider)
  expect 0.0 < width <= box.width
  expect (box.x + box.width / 2.0 - handle).abs() >= (width + 10.0) / 2.0
}

test "at a 120-second cycle, a 10-second green's number is clear of its handle" {
  tab = open_tab(link_to(jam_at_orchard, speed: 15))
  expect text_of(tab, "#controls-orchard .phase-green") == "10"
  expect_number_to_show(tab, :orchard, :green)
}

// Two greens are at their shortest, and the other two walks are the shortest of one digit and two.
test "at any cycle and width, every green's, walk's and hand's number is clear of the handle" {
  set_time_limit(120s)
  plan = plan_of(each(45, 90, 120), walks: [7, 120, 10, 120])
  tab = open_tab(link_to(plan))
  for width in [320, 620, 1280] {
    tab.resize(width, 800)
    for signal in Signal.all {
      for phase in [Phase.green, :walk, :flashing] { expect_number_to_show(tab, signal, phase) }
    }
  }
}

test "the words under the walking speed say whose pace it is" {
  tab = open_tab("/")
  for (speed, words) in [
    ("21", "About the pace of someone with a walker"),
    ("22", "About the pace of someone with a cane"),
    ("27", "About the pace of someone with a cane"),
    ("28", "An older person, walking unaided"),
    ("34", "An older person, walking unaided"),
    ("35", "The pace that signals are often timed for"),
  ] {
    tab.type("Slow walker’s speed", speed)
    expect text_of(tab, "#speed + small") == words
  }
}

test "lining up today's greens for the Evening shortens its drive" {
  tab = open_tab("/")
  choose(tab, :evening)
  choose_preset(tab, "Today")
  tab.click("Line up the greens")
  expect text_of(tab, ".offset") == "0 s | 35 s | 8 s | 41 s"
  expect text_of(tab, "#summary h2").ends_with("The average drive is 8 seconds shorter.")
  expect drivers_wait(tab) == "31 → 23 s"
}
