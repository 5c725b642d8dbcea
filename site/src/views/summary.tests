import test_tabs { BrowserTab, css, open_tab, wait }
import ../model/day { Day, Period }
import ../model/known_plans {
  full_block_at_quarry, jam_at_mill, plan_of, quick_timing, retimed, todays_timing, worst_jam,
}
import ../model/plan { Plan }
import ../model/street { Direction, Signal }
import ./helpers {
  choose, choose_preset, drivers_wait, enter_count, link_to, link_to_day, marked_preset, open_today,
  sliders, text_of,
}

with test_tabs

// Over the hour, eastbound drivers wait 9,900 seconds in all, and westbound ones 15,540. That's 22
// for each of 1,170. The longest queue is a whole westbound platoon, which is 7 or 8 cars.
test "today's timing compares equal to itself" {
  tab = open_today()
  expect text_of(tab, "#summary h2")
    == "A slow walker is stranded at Orchard and Market. The average drive is unchanged."
  expect text_of(tab, "#summary dd") == "2 → 2 of 4 | 53 → 53 s | 22 → 22 s | 8 → 8 cars"
}

test "the quick fix jams the avenue, and the full retiming makes walkers wait instead" {
  tab = open_today()
  tab.click("Quick fix")
  expect text_of(tab, "#summary h2")
    == "A slow walker gets across at all four signals. To beat the traffic, she has to be at the "
      + "curb in the first 5 seconds of Orchard’s 19-second walk. Traffic backs up at Orchard Lane."
  expect text_of(tab, "#summary dd").ends_with("8 → 28 cars")
  expect text_of(tab, ".advice").starts_with("A longer cycle")

  tab.click("Full retiming")
  expect text_of(tab, "#summary h2").ends_with("The average drive is 5 seconds longer.")
  expect text_of(tab, "#summary dd").starts_with("2 → 4 of 4 | 53 → 61 s | 22 → 27 s")
}

test "it names three signals that strand her, or all four, and says how to lengthen a walk" {
  tab = open_tab(link_to(todays_timing, speed: 19))
  expect text_of(tab, "#summary h2")
    .starts_with("A slow walker is stranded at Mill, Orchard and Market.")
  expect text_of(tab, ".advice")
    == "To lengthen a walk signal, drag its green to the left. A longer cycle makes more room."
  tab.type("Slow walker’s speed", "18")
  expect text_of(tab, "#summary h2").starts_with("A slow walker is stranded at all four signals.")
}

test "finishing during the yellow isn't passed off as a fix" {
  tab = open_today()
  tab.click("Quick fix")
  tab.type("Green share at Market Street", "23")
  expect text_of(tab, "#summary h2")
    .starts_with("A slow walker only just gets across at Market Street.")
}

test "it doesn't advise a longer cycle when there is none" {
  tab = open_today()
  tab.click("Quick fix")
  tab.type("Cycle length", "120")
  tab.type("Green share at Mill Street", "20")
  expect text_of(tab, "#summary h2").ends_with("Traffic backs up at Mill Street.")
  expect text_of(tab, ".advice").starts_with("The cycle is as long as it can be")
}

test "where a longer hand holds the time that a jammed green needs, it advises shortening that" {
  (cycle, opening) =
    each((120, "The cycle is as long as it can be"), (80, "Lengthening the cycle won’t clear it"))
  plan = plan_of(cycle, walks: [93, 19, 17, 15], offsets: [0, 24, 52, 16])
  tab = open_tab(link_to(plan))
  tab.press_in("Flashing hand at Quarry Road", "end")
  expect text_of(tab, ".advice")
    == "{opening}, so give the avenue any walk time that she can spare."
  tab.press_in("Flashing hand at Mill Street", "end")
  expect text_of(tab, ".advice")
    == "{opening}, so shorten the hand, and then give the avenue any walk time that she can spare."
}

// The walk has been squeezed, so it takes back every second that the cycle gains.
test "it doesn't advise a longer cycle that would win no green" {
  tab = open_today()
  tab.click("Quick fix")
  tab.type("Cycle length", "120")
  tab.type("Green share at Mill Street", "10")
  tab.type("Cycle length", "80")
  expect not text_of(tab, ".advice").starts_with("A longer cycle")
}

// Mill and Market also allow her 5 seconds, and lose the tie.
test "under both presets, the summary says when she has to be at Orchard's curb" {
  tab = open_tab("/")
  tab.click(each("Quick fix", "Full retiming"))
  expect text_of(tab, "#summary h2")
    .contains("she has to be at the curb in the first 5 seconds of Orchard’s 19-second walk.")
}

test "the summary gives the walk signal that allows her the least, down to no time at all" {
  for (walk, time) in [
    (14, "in the first 2 seconds of Market’s 14-second walk"),
    (13, "in the first second of Market’s 13-second walk"),
    (12, "as Market’s 12-second walk comes on"),
  ] {
    plan = plan_of(80, walks: [15, 25, walk, 15], offsets: [0, 8, 39, 48])
    tab = open_tab(link_to(plan))
    expect text_of(tab, "#summary h2").starts_with(
      "A slow walker only just gets across at Market Street. "
        + "To beat the traffic, she has to be at the curb {time}."
    )
  }
}

test "it gives no time to be at the curb if she's stranded" {
  expect text_of(open_tab(link_to(jam_at_mill)), "#summary h2")
    == "A slow walker is stranded at Orchard and Market. Traffic backs up at Mill Street."
}

test "the drivers' wait covers a rush hour" {
  for (plan, both_ways) in [(quick_timing, "416"), (retimed, "27"), (jam_at_mill, "2,040")] {
    tab = open_tab(link_to(plan))
    expect drivers_wait(tab) == "22 → {both_ways} s"
    expect tab.texts(css("#summary dt"))[2].contains("rush hour")
  }
}

test "the cost to drivers covers a rush hour" {
  tab = open_tab(link_to(retimed))
  expect text_of(tab, "#summary h2").ends_with("The average drive is 5 seconds longer.")
}

test "in the worst jam, each figure stays on one line and on the page" {
  tab = open_tab(link_to(worst_jam))
  for direction in Direction.all { enter_count(tab, direction, "1000") }
  for width in [320, 390, 680, 1000, 1400] {
    tab.resize(width, 800)
    expect tab.bounding_boxes(css("#summary dd")).all(figure => figure.height < 40.0)
    expect not tab.overflows_horizontally(css("#summary dl"))
  }
}

const caught_late = "Under the proposal, she can be caught late in the walk"
const caught_after_morning = "{caught_late} at Midday and in the Evening."
const caught_at_rush_hours = "{caught_late} in the Morning and in the Evening."

test "the summary names the other periods in which the proposal jams" {
  tab = open_tab("/")
  expect text_of(tab, ".warnings") == "{caught_after_morning} The proposal jams in the Evening."
  choose(tab, :midday)
  expect text_of(tab, ".warnings")
    == "{caught_at_rush_hours} The proposal jams in the Morning and in the Evening."
}

test "a Morning that gets her across doesn't hide a Midday that strands her" {
  tab = open_tab(link_to(retimed))
  choose(tab, :midday)
  choose_preset(tab, "Today")
  choose(tab, :morning)
  expect text_of(tab, "#summary h2").starts_with(
    "A slow walker gets across at all four signals. To beat the traffic, she has to be at the curb"
  )
  expect text_of(tab, ".warnings")
    == "The proposal leaves a slow walker stranded at Midday. {caught_late} in the Evening."
}

test "the summary says where today's timing jams, on the counts shown" {
  tab = open_tab(link_to(retimed))
  enter_count(tab, :eastbound, "840")
  expect text_of(tab, ".warnings") == caught_after_morning
    and text_of(tab, ".advice").starts_with("Every signal")
  enter_count(tab, :eastbound, "841")
  expect text_of(tab, ".warnings")
    == "On these counts, today’s timing jams at Mill Street. {caught_after_morning}"
  choose(tab, :midday)
  expect text_of(tab, ".warnings") == caught_at_rush_hours
}

test "a full block jams a street whose greens are all long enough" {
  tab = open_tab(link_to(full_block_at_quarry))
  expect text_of(tab, ".advice").starts_with("Every signal keeps up")
  enter_count(tab, :eastbound, "780")
  expect text_of(tab, "#summary h2").ends_with("Traffic backs up at Quarry Road.")
  for words in ["keeps up", "keeps growing", "too short"] {
    expect not text_of(tab, "#summary").contains(words)
  }
}

// Every one of its walks is safe throughout, at 2.5 feet a second.
fn safe_timing() -> Plan {
  var plan = plan_of(80, walks: [17, 21, 19, 16], offsets: [0, 8, 39, 48])
  for at, hand in [16, 27, 22, 14] { plan.set_hand(Signal.all[at], hand) }
  plan
}

fn open_safe_morning(later_timing: Plan) -> BrowserTab {
  var day = Day(later_timing)
  day.set_plan(:morning, safe_timing())
  open_tab(link_to_day(day))
}

test "a safe Morning doesn't hide that she can be caught later in the day, on screen or on paper" {
  tab = open_safe_morning(quick_timing)
  if each(false, true) { tab.set_printing(true) }
  expect text_of(tab, "#summary .caveat") == ""
  expect text_of(tab, ".warnings") == "{caught_after_morning} The proposal jams in the Evening."
}

test "a period that strands her isn't also named as catching her late in the walk" {
  tab = open_safe_morning(quick_timing)
  choose(tab, :midday)
  choose_preset(tab, "Today")
  choose(tab, :morning)
  expect text_of(tab, ".warnings")
    == "The proposal leaves a slow walker stranded at Midday. "
      + "{caught_late} in the Evening. The proposal jams in the Evening."
}

test "a day that's safe throughout names no other period, until she's a little slower" {
  tab = open_safe_morning(safe_timing())
  expect text_of(tab, ".warnings") == ""
  tab.type("Slow walker’s speed", "24")
  expect text_of(tab, "#summary .caveat").ends_with("first 6 seconds of Orchard’s 7-second walk.")
  expect text_of(tab, ".warnings") == caught_after_morning
}

test "the printed summary gives the slow walker's speed, which the screen has in its controls" {
  tab = open_tab("/")
  expect not text_of(tab, "#summary").contains("feet a second")
  tab.set_printing(true)
  expect text_of(tab, "#summary").contains("The slow walker’s speed is 2.5 feet a second.")

  tab.set_printing(false)
  tab.type("Slow walker’s speed", "40")
  tab.set_printing(true)
  expect text_of(tab, "#summary").contains("The slow walker’s speed is 4.0 feet a second.")
}

fn open_with_full_retiming(speed: Str) -> BrowserTab {
  tab = open_tab("/")
  tab.type("Slow walker’s speed", speed)
  tab.click("Full retiming")
  tab
}

fn why_longer_than(cycle: Str) -> Text {
  "Full retiming’s longer cycle leaves every green a tenth to spare, for traffic that comes in "
    + "bunches. Quick fix’s {cycle} seconds also keeps up, and may cost less."
}

test "the summary says why Full retiming is longer than a Quick fix that keeps up" {
  set_time_limit(120s)
  tab = open_with_full_retiming("32")
  expect tab.value("Cycle length") == "70" and drivers_wait(tab) == "22 → 31 s"
  expect text_of(tab, "#summary .spare") == why_longer_than("60")
  for slider in sliders() {
    tab.press_in(
      slider,
      if tab.value(slider) == tab.attribute(slider, "max") { "left" } else { "right" },
    )
    expect text_of(tab, "#summary .spare") == ""
    tab.click("Undo")
    expect text_of(tab, "#summary .spare") == why_longer_than("60")
  }

  choose(tab, :evening)
  expect text_of(tab, "#summary .spare") == ""

  faster = open_with_full_retiming("35")
  expect faster.value("Cycle length") == "65"
  expect text_of(faster, "#summary .spare") == why_longer_than("60")
}

test "after a reload, Full retiming's timing is her own, and Quick fix isn't spoken of" {
  tab = open_with_full_retiming("32")
  wait(1s)
  tab.reload()
  expect tab.value("Cycle length") == "70" and drivers_wait(tab) == "22 → 31 s"
  expect marked_preset(tab) == ""
  expect text_of(tab, ".presets small") == "Your own timing"
  expect not text_of(tab, "#summary").contains("Quick fix")
}

test "it doesn't speak of a Quick fix that jams, or whose cycle is no shorter" {
  (speed, cycle) = each(("31", "70"), ("38", "60"))
  tab = open_with_full_retiming(speed)
  expect tab.value("Cycle length") == cycle and not text_of(tab, "#summary").contains("Quick fix")
}

// The cycle that a preset gives the period shown, and whether it jams.
fn try_preset(tab: BrowserTab, preset: Str) -> (Text, Bool) {
  choose_preset(tab, preset)
  (tab.value("Cycle length"), text_of(tab, "#summary h2").contains("Traffic backs up"))
}

test "Full retiming speaks of Quick fix's cycle just when choosing that shows it would do" {
  set_time_limit(120s)
  (period, count) = each((Period.morning, "780"), (Period.midday, "240"), (Period.evening, "540"))
  tab = open_tab("/")
  choose(tab, period)
  for direction in Direction.all { enter_count(tab, direction, count) }

  var times_said = 0
  for speed in 15..=40 by 5 {
    tab.type("Slow walker’s speed", "{speed}")
    (quick_cycle, quick_jams) = try_preset(tab, "Quick fix")
    expect not text_of(tab, "#summary").contains("Quick fix")

    (full_cycle, full_jams) = try_preset(tab, "Full retiming")
    if full_cycle != quick_cycle and not quick_jams and not full_jams {
      expect text_of(tab, "#summary .spare") == why_longer_than(quick_cycle)
      times_said += 1
    } else {
      expect not text_of(tab, "#summary").contains("Quick fix")
    }
  }

  expect 0 < times_said < 6
}
