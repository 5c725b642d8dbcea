// The engineer moves time between each signal's walk and its flashing hand.
import test_tabs { BrowserTab, css, open_tab, wait }
import ./model/known_plans { all_squeezed, retimed }
import ./model/street { Direction, Signal }
import ./views/helpers {
  attribute_of, choose, choose_preset, drivers_wait, hand_at, hands, link_to, marked_preset,
  period_shown, sheet_row, text_of,
}

with test_tabs

const orchard_hand = "Flashing hand at Orchard Lane"
const orchard_green = "Green share at Orchard Lane"

// The green, the walk and the hand, as the signal's bar shows them.
fn split(tab: BrowserTab, signal: Signal = :orchard) -> Text {
  text_of(tab, "#controls-{signal.name} :is(.phase-green, .phase-walk, .phase-flashing)")
}

fn open_with_longer_hand() -> BrowserTab {
  tab = open_tab(link_to(retimed))
  tab.type(orchard_hand, "25")
  tab
}

fn open_with_orchard_safe() -> BrowserTab {
  tab = open_with_longer_hand()
  tab.type(orchard_green, "35")
  tab.type(orchard_hand, "27")
  tab
}

fn open_with_all_safe() -> BrowserTab {
  tab = open_with_orchard_safe()
  for (signal, green, hand) in [(Signal.mill, 46, 16), (:market, 40, 22), (:quarry, 48, 14)] {
    tab.type("Green share at {signal.title}", "{green}")
    tab.type(hand_at(signal), "{hand}")
  }

  tab
}

test "a longer hand comes out of the walk, down to 7 seconds, and only walkers wait longer" {
  tab = open_with_longer_hand()
  tab.press_in(orchard_hand, "right")
  expect split(tab) == "37 | 7 | 25" and tab.attribute(orchard_hand, "max") == "25"
  expect text_of(tab, "#controls-orchard :is(.walk, .hand div, .offset)")
    == "Walk 7 s | 13 → 25 s | 8 s"

  expect text_of(tab, "#summary .caveat")
    == "To beat the traffic, she has to be at the curb in the first 5 seconds of Orchard’s "
      + "7-second walk."
  expect text_of(tab, "#summary dd").starts_with("2 → 4 of 4 | 53 → 73 s | 22 → 27 s")
  expect text_of(tab, "#labels-proposal .callout") == "Slow: 5 s to spare | 73 s wait"
  expect text_of(tab, "#walkers .note").contains("The average wait is 33 seconds.")
  expect text_of(tab, "#day td:nth-child(7) .proposal") == "73 s | 61 s | 61 s"
  expect sheet_row(tab, :orchard, :today).join(" | ")
    == "Orchard, today | 29 | 6 | 7 | 13 | 5 | 60 | 24 | 53 | 17 ft short"
  expect sheet_row(tab, :orchard, :proposal).join(" | ")
    == "Orchard, proposal | 37 | 6 | 7 | 25 | 5 | 80 | 8 | 73 | 5 s to spare"

  choose(tab, :midday)
  expect split(tab) == "37 | 19 | 13" and text_of(tab, "#controls-orchard .hand div") == "13 s"
}

// Orchard Lane's walk signal comes on at 0:51.
test "the readout has the hand flashing as soon as the shorter walk ends" {
  tab = open_with_longer_hand()
  for (second, words) in [(57, "The walk signal is on"), (58, "The hand is flashing")] {
    tab.type("Marked second", "{second}")
    expect text_of(tab, "#walkers .readout .proposal dd").starts_with(words)
  }
}

test "a hand is never shorter than today's" {
  tab = open_tab(link_to(retimed))
  for signal in Signal.all { tab.press_in(hand_at(signal), "left") }
  expect hands(tab) == ["6", "13", "10", "5"] and tab.is_disabled("Undo")
}

test "a shorter hand gives its time back to the walk, and each change is one step to undo" {
  tab = open_with_longer_hand()
  tab.type(orchard_hand, "20")
  expect split(tab) == "37 | 12 | 20" and tab.texts(css("#summary dd"))[1] == "53 → 68 s"

  choose(tab, :evening)
  tab.click("Undo")
  expect period_shown(tab) == "Morning" and split(tab) == "37 | 7 | 25"
  tab.click("Undo")
  expect split(tab) == "37 | 19 | 13" and tab.is_disabled("Undo")
}

test "a whole drag of a hand is one step, which unmarks just that period's preset" {
  tab = open_tab("/")
  tab.point_at(orchard_hand, 8.0, 9.0)
  tab.pointer_down()
  tab.point_at(orchard_hand, 60.0, 9.0)
  tab.point_at(orchard_hand, 400.0, 9.0)
  tab.pointer_up()
  expect split(tab) == "17 | 7 | 25" and marked_preset(tab) == ""

  choose(tab, :midday)
  expect marked_preset(tab) == "Quick fix"
  tab.click("Undo")
  expect marked_preset(tab) == "Quick fix" and tab.is_disabled("Undo")
}

test "the green trades with the walk alone, and a long enough hand makes the whole walk safe" {
  tab = open_with_longer_hand()
  tab.type(orchard_green, "35")
  expect split(tab) == "35 | 9 | 25"
  tab.type(orchard_hand, "27")
  tab.press_in(orchard_green, "right")
  expect split(tab) == "35 | 7 | 27" and tab.attribute(orchard_green, "max") == "35"

  expect text_of(tab, "#crosswalk-orchard b.proposal") == "7 s to spare"
  expect text_of(tab, "#walkers .note").ends_with("The average wait is 33 seconds.")
  expect text_of(tab, "#summary .caveat").ends_with("first 5 seconds of Mill’s 15-second walk.")
  expect drivers_wait(tab) == "22 → 29 s"
}

test "a hand that a short cycle squeezed comes back, even after a reload" {
  tab = open_with_orchard_safe()
  tab.type("Cycle length", "50")
  expect split(tab) == "10 | 7 | 22" and tab.value(orchard_hand) == "22"
  expect text_of(tab, "#crosswalk-orchard b.proposal") == "2 s to spare"

  if each(false, true) {
    wait(1s)
    tab.reload()
  }

  tab.type("Cycle length", "80")
  expect split(tab) == "35 | 7 | 27"
  expect tab.value(orchard_hand) == "27" and tab.value(orchard_green) == "35"
}

test "with every walk safe throughout, the summary gives no time to be at the curb" {
  tab = open_with_all_safe()
  expect text_of(tab, "aside .cycle .phase-walk") == "7 | 7 | 7 | 7"
  expect text_of(tab, "#summary h2")
    == "A slow walker gets across at all four signals. The average drive is 13 seconds longer."
  expect text_of(tab, ".advice").starts_with("Every signal keeps up")
  expect text_of(tab, ".warnings")
    == "Under the proposal, she can be caught late in the walk at Midday and in the Evening."
  expect drivers_wait(tab) == "22 → 35 s"
  expect tab.texts(css("#day td:nth-child(9)"))[0] == "22.9"
}

test "a link and Line up the greens keep the hands, and a preset uses today's" {
  set_time_limit(120s)
  first = open_with_all_safe()
  wait(1s)
  tab = open_tab(first.address(), browser: "council")
  expect text_of(tab, "aside, article") == text_of(first, "aside, article")

  tab.click("Line up the greens")
  expect not tab.is_disabled("Undo") and hands(tab) == ["16", "27", "22", "14"]
  for preset in ["Quick fix", "Full retiming", "Today"] {
    choose_preset(tab, preset)
    expect hands(tab) == ["6", "13", "10", "5"]
    tab.click("Undo")
    expect hands(tab) == ["16", "27", "22", "14"]
  }
}

// All that the page says and draws about drivers, and when each crossing's traffic is released.
fn seen_by_drivers(tab: BrowserTab) -> List<Text> {
  var seen = tab.texts(css(".share, .offset, .phase-green, .margins, #day td:nth-child(n + 8)"))
  seen.append([drivers_wait(tab), attribute_of(tab, "#road-proposal .traffic", "d")])
  for direction in Direction.all {
    tab.click(css("#cars button", text: direction.title))
    seen.push(text_of(tab, "#cars, #queues"))
    for signal in Signal.all {
      for part in ["queue", "red"] {
        seen.push(attribute_of(tab, "#queue-proposal-{signal.name} .{part}", "d"))
      }
    }
  }

  seen
}

// The second plan jams, and the third has a cycle too short for its walks.
test "a hand changes nothing for drivers, and nothing at the other signals" {
  set_time_limit(120s)
  tab = open_tab(each(link_to(retimed), "/", link_to(all_squeezed)))
  at_first = seen_by_drivers(tab)
  for signal in Signal.all {
    before = Signal.all.map(it => split(tab, signal: it))
    tab.press_in(hand_at(signal), "end")
    expect Signal.all.filter(it => split(tab, signal: it) != before[Int(it)]) == [signal]
    expect seen_by_drivers(tab) == at_first
  }
}

test "the footnote says what a longer hand buys and costs, and the sheet that it can be longer" {
  tab = open_tab("/")
  expect text_of(tab, "#model")
    .contains("the whole walk is safe for a slow walker. Walkers wait longer for it")
  expect text_of(tab, "#sheet .note").ends_with("Only the flashing hand can be made longer.")
}
