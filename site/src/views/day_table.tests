import test_tabs { BrowserTab, css, open_tab }
import ../model/known_plans { full_block_at_quarry, jam_at_mill, retimed, todays_timing, worst_day }
import ./helpers {
  choose, choose_preset, enter_count, hands, link_to, link_to_day, numbers_in, period_shown,
  text_of,
}

with test_tabs

fn row(tab: BrowserTab, period: Period) -> Text {
  text_of(tab, "#day tbody tr:nth-child({Int(period) + 1}) td")
}

fn hours_today(tab: BrowserTab) -> Text { text_of(tab, "#day td:nth-child(8)") }

fn hours_proposed(tab: BrowserTab) -> Text { text_of(tab, "#day td:nth-child(9)") }

test "on the opening page, the jams' figures are lower bounds, and no difference is given" {
  tab = open_tab("/")
  expect Period.all.map(period => row(tab, period)) == [
    "Morning | 2 | 720 | 450 | 60 s | 2 → 4 of 4 | 53 → 41 s | 14.1 | at least 270.2",
    "Midday | 6 | 400 | 400 | 60 s | 2 → 4 of 4 | 53 → 41 s | 30.8 | 37.0",
    "Evening | 2 | 500 | 780 | 60 s | 2 → 4 of 4 | 53 → 41 s | 21.7 | at least 386.0",
  ]
  expect text_of(tab, "#day tbody tr:last-child span") == "Whole day | 10 | 66.6 | at least 693.2"
  expect text_of(tab, "#day h2") == "The proposal jams in the Morning and in the Evening"
}

test "with no jam, the headline gives the difference between the totals" {
  tab = open_tab(link_to(retimed))
  expect hours_proposed(tab) == "17.5 | 38.4 | 35.7 | 91.6"
  expect text_of(tab, "#day h2")
    == "Over the whole day, the proposal costs 25.0 more driver-hours than today"

  expect row(tab, :midday).contains("53 → 61 s")
  choose(tab, :midday)
  tab.click("Quick fix")
  expect row(tab, :midday).contains("53 → 41 s")
  expect hours_proposed(tab) == "17.5 | 37.0 | 35.7 | 90.2"
}

test "the headline can say that the proposal costs the same, or less" {
  tab = open_tab(link_to(todays_timing))
  expect text_of(tab, "#day h2").ends_with("costs the same driver-hours as today")
  choose(tab, :evening)
  tab.click("Line up the greens")
  saved = 66.6 - numbers_in(hours_proposed(tab))[3]
  expect text_of(tab, "#day h2")
    .ends_with("costs {saved.to_fixed(1)} fewer driver-hours than today")
}

test "a period on today's timing has the same figures for both" {
  tab = open_tab(link_to(retimed))
  choose(tab, :midday)
  choose_preset(tab, "Today")
  choose(tab, :morning)
  expect row(tab, :midday) == "Midday | 6 | 400 | 400 | 60 s | 2 → 2 of 4 | 53 → 53 s | 30.8 | 30.8"
}

test "both halves of the crossings follow the walking speed" {
  tab = open_tab("/")
  for (speed, crossings) in [("21", "2 → 3 of 4"), ("28", "3 → 4 of 4"), ("35", "4 → 4 of 4")] {
    tab.type("Slow walker’s speed", speed)
    expect text_of(tab, "#day tbody tr:first-child td:nth-child(6)") == crossings
  }
}

test "a proposal that jams all day has all three periods named, and no totals compared" {
  tab = open_tab(link_to(jam_at_mill))
  expect text_of(tab, "#day h2") == "The proposal jams in the Morning, at Midday and in the Evening"
  expect text_of(tab, "#day .note")
    .ends_with("A jam can cost more than its figure shows, so the totals can’t be compared.")
  expect text_of(tab, "#day tbody tr:last-child span") == "Whole day | 10 | 66.6 | at least 3,907.2"
}

test "today's jam marks its figure and its total, and the headline says whose timing jams" {
  tab = open_tab(link_to(retimed))
  enter_count(tab, :eastbound, "840")
  expect not text_of(tab, "#day td").contains("at least")
  enter_count(tab, :eastbound, "841")
  expect hours_today(tab) == "at least 16.9 | 30.8 | 21.7 | at least 69.4"
  expect hours_proposed(tab) == "24.3 | 38.4 | 35.7 | 98.4"
  expect text_of(tab, "#day h2") == "Today’s timing jams in the Morning"
  enter_count(tab, :eastbound, "900")
  expect text_of(tab, "#day h2")
    == "Today’s timing jams in the Morning, and the proposal jams in the Morning"
}

test "a full block's figure is a lower bound too" {
  tab = open_tab(link_to(full_block_at_quarry))
  expect not hours_proposed(tab).starts_with("at least")
  enter_count(tab, :eastbound, "780")
  expect hours_proposed(tab).starts_with("at least")
}

// All that the page shows of the other periods, apart from what each says about the rest.
fn other_periods(tab: BrowserTab, changed: Period) -> List<Text> {
  Period.all.filter(period => period != changed).map(period => {
    choose(tab, period)
    shown = text_of(tab, ".period, #summary :is(h2, dl), #walkers, #cars, #queues, #sheet")
    "{row(tab, period)} {tab.value("Eastbound count")} {tab.value("Westbound count")} {shown}"
  })
}

test "no change to one period's timing or counts reaches another" {
  set_time_limit(120s)
  changed = each(Period.all)
  tab = open_tab("/")
  at_first = other_periods(tab, changed)

  choose(tab, changed)
  enter_count(tab, :eastbound, "900")
  enter_count(tab, :westbound, "123")
  tab.click("Full retiming")
  tab.type("Cycle length", "97")
  tab.type("Green share at Mill Street", "40")
  tab.type("Flashing hand at Mill Street", "30")
  tab.type("Offset at Market Street", "70")
  tab.click("Line up the greens")
  expect other_periods(tab, changed) == at_first
}

// The figures under a heading, which all have to show without scrolling sideways.
fn read_unscrolled(tab: BrowserTab, heading: Str) -> Text {
  at = tab.texts(css("#day th")).find(heading) else panic("no column is headed {heading}")
  section = tab.bounding_box(css("#day"))
  for cell in tab.bounding_boxes(css("#day :is(th, td):nth-child({at + 1})")) {
    expect section.x <= cell.x and cell.x + cell.width <= section.x + section.width + 0.5
  }

  text_of(tab, "#day td:nth-child({at + 1})")
}

test "a link with no hands opens with today's, and a phone shows its driver-hours" {
  set_time_limit(120s)
  tab = open_tab(
    "/?plan=25_80-15-0-19-8-17-39-15-48-720-450_60-15-0-19-35-17-5-15-29-400-400"
      + "_85-15-0-19-78-17-41-15-34-500-780_evening"
  )
  expect period_shown(tab) == "Evening"
  for period in Period.all {
    choose(tab, period)
    expect hands(tab) == ["6", "13", "10", "5"]
  }

  tab.resize(390, 800)
  expect read_unscrolled(tab, "Driver-hours today") == "14.1 | 30.8 | 21.7 | 66.6"
  expect read_unscrolled(tab, "Driver-hours proposed").ends_with(" | 64.1")
}

test "in the worst jam, the driver-hours show without scrolling, from a phone's width up" {
  set_time_limit(120s)
  tab = open_tab(link_to_day(worst_day))
  for width in [360, 390, 741, 742, 1000, 1090, 1366] {
    tab.resize(width, 800)
    expect read_unscrolled(tab, "Period") == "Morning | Midday | Evening | Whole day"
    expect read_unscrolled(tab, "Driver-hours today").ends_with(" | at least 2,147.0")
    expect read_unscrolled(tab, "Driver-hours proposed").ends_with(" | at least 61,945.5")
  }
}
