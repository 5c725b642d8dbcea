// The page shows one period at a time, and each has its own timing.
import test_tabs { BrowserTab, css, open_tab, wait }
import ./model/counts { Counts }
import ./model/day { Period }
import ./model/helpers as plans { morning_counts }
import ./model/known_plans { quick_timing, retimed }
import ./model/retiming { full_retiming, line_up }
import ./views/helpers {
  address_with, choose, drivers_wait, link_to, marked_preset, period_shown, text_of,
}

with test_tabs

fn in_each_period(tab: BrowserTab, look: fn() -> Text) -> List<Text> {
  Period.all.map(period => {
    choose(tab, period)
    look()
  })
}

test "the page opens on Morning, with the quick fix in all three periods" {
  tab = open_tab("/")
  expect period_shown(tab) == "Morning"
  expect text_of(tab, "#summary dd") == "2 → 4 of 4 | 53 → 41 s | 22 → 416 s | 8 → 28 cars"
  expect in_each_period(tab, () => marked_preset(tab)) == ["Quick fix", "Quick fix", "Quick fix"]
}

test "at Midday the quick fix keeps up, and nothing is called a rush" {
  tab = open_tab("/")
  expect text_of(tab, "main").contains("rush")
  choose(tab, :midday)
  expect not text_of(tab, "main").lower_ascii().contains("rush")
  expect text_of(tab, ".advice").starts_with("Every signal keeps up")
  expect drivers_wait(tab) == "23 → 28 s"
  expect text_of(tab, "#cars .note")
    .contains("4 of 40 cars go the rest of the way nonstop, down from 40 today.")
}

test "the summary, the street and the cars' note each call Midday by its name" {
  tab = open_tab("/")
  choose(tab, :midday)
  expect tab.texts(css("#summary dt"))[2] == "Average driver’s midday wait, both ways"
  expect text_of(tab, ".player p").contains("six minutes of midday traffic")
  expect text_of(tab, "#cars .note").contains(
    "Over a midday hour, the average driver stands still for 19 seconds, up from 10 today."
  )
}

test "in the Evening the quick fix jams westbound" {
  tab = open_tab("/")
  choose(tab, :evening)
  expect drivers_wait(tab) == "31 → 543 s"
  expect text_of(tab, ".player p").contains("the evening rush")
  expect text_of(tab, "#queues h2") == "Every signal keeps up with eastbound traffic"

  tab.click(css("#queues button", text: "Westbound"))
  expect text_of(tab, "#queues .note").starts_with(
    "Market Street’s green passes 11 cars, so each lane falls behind by 120 cars an hour. Orchard "
      + "Lane’s green passes 9 cars, so each lane falls behind by 120 cars an hour. The longest "
      + "westbound queue in these six minutes is 24 cars, up from 9 today"
  )
}

test "an old link's timing runs in all three periods" {
  tab = open_tab("/?plan=25-80-15-0-19-8-17-39-15-48")
  expect period_shown(tab) == "Morning"
  expect in_each_period(tab, () => tab.value("Cycle length")) == ["80", "80", "80"]
  expect in_each_period(tab, () => drivers_wait(tab)) == ["22 → 27 s", "23 → 29 s", "31 → 50 s"]
}

test "a preset changes only the period shown, and undo and redo go back to it" {
  tab = open_tab(link_to(retimed))
  choose(tab, :midday)
  tab.click("Quick fix")
  choose(tab, :evening)
  tab.click("Full retiming")
  expect in_each_period(tab, () => tab.value("Cycle length")) == ["80", "60", "85"]

  choose(tab, :morning)
  tab.click("Undo")
  expect period_shown(tab) == "Evening"
  expect in_each_period(tab, () => tab.value("Cycle length")) == ["80", "60", "80"]

  choose(tab, :morning)
  tab.click("Redo")
  expect period_shown(tab) == "Evening" and tab.value("Cycle length") == "85"
}

test "choosing a period isn't a step to undo, and the walking speed belongs to all three" {
  tab = open_tab("/")
  choose(tab, :midday)
  expect tab.is_disabled("Undo")
  tab.type("Slow walker’s speed", "30")
  expect in_each_period(tab, () => text_of(tab, "#speed-value, .presets small"))
    == List.filled(3, "3.0 ft/s | Your own timing")
  tab.click("Undo")
  expect period_shown(tab) == "Evening" and text_of(tab, "#speed-value") == "2.5 ft/s"
}

test "undoing a preset that changed no timing still shows its period" {
  tab = open_tab(link_to(quick_timing))
  choose(tab, :midday)
  tab.click("Quick fix")
  choose(tab, :evening)
  tab.click("Undo")
  expect period_shown(tab) == "Midday"
}

test "lining up the greens goes by the counts shown" {
  tab = open_tab(link_to(retimed))
  tab.click("Line up the greens")
  expect tab.is_disabled("Undo")
  choose(tab, :evening)
  tab.click("Line up the greens")
  best = line_up(full_retiming(25, morning_counts), Counts { eastbound: 500, westbound: 780 })
  expect tab.texts(css(".offset")) == best.settings.map(it => "{it.offset} s")
  expect in_each_period(tab, () => drivers_wait(tab)) == ["22 → 27 s", "23 → 29 s", "31 → 31 s"]
}

test "a link opens the same in a new tab, on the period that was shown" {
  tab = open_tab(link_to(retimed))
  choose(tab, :midday)
  tab.click("Quick fix")
  choose(tab, :evening)
  tab.click("Full retiming")
  tab.click("Copy link")
  wait(1s)
  expect tab.copied() is some(copied) and copied.ends_with(tab.address())

  other = open_tab(tab.address(), browser: "council")
  expect period_shown(other) == "Evening"
  expect in_each_period(other, () => other.value("Cycle length")) == ["80", "60", "85"]
  expect in_each_period(other, () => text_of(other, "article"))
    == in_each_period(tab, () => text_of(tab, "article"))
}

test "the period shown outlasts a reload, though nothing else has changed" {
  tab = open_tab("/")
  choose(tab, :midday)
  tab.reload()
  expect period_shown(tab) == "Midday"
}

test "a link with a bad count says so, and none of it is used" {
  tab = open_tab(address_with(30, 95).replace("-780_morning", "-1001_evening"))
  expect text_of(tab, ".toast").contains("couldn’t be read")
  expect text_of(tab, "aside, article") == text_of(open_tab("/"), "aside, article")
}
