import test_tabs { BrowserTab, css, open_tab }
import ../model/known_plans { plan_of }
import ../model/plan { today }
import ../model/street { Signal }
import ./helpers {
  attribute_of, link_to, number_of, numbers_in, open_plan, open_today, sample_plans, second_at,
  seconds_under, seconds_when, text_of,
}

with test_tabs

test "the note follows a slow walker from stranded to safely across" {
  tab = open_today()
  expect text_of(tab, "#walkers h2")
    == "At Orchard Lane, traffic is released with a slow walker 17 feet from the curb"
  tab.type("Green share at Orchard Lane", "22")
  expect text_of(tab, "#walkers h2")
    == "At Orchard Lane, a slow walker beats the traffic, but the light changes first"

  tab.type("Green share at Orchard Lane", "17")
  tab.type("Cycle length", "90")
  expect text_of(tab, "#walkers h2")
    == "At Orchard Lane, a slow walker reaches the far curb before the light changes"
  expect text_of(tab, "#walkers .note")
    == "She needs 32 seconds to cross, and a brisk walker needs 18 seconds. Traffic moves 37 seconds "
      + "after the walk signal comes on, up from 25 seconds today. The longest wait for that signal "
      + "is 71 seconds, up from 53 seconds today. The average wait is 28 seconds. To beat the "
      + "traffic, she has to be at the curb within 5 seconds of the walk signal’s start. If she "
      + "misses that, she can wait as long as 85 seconds."
  expect text_of(tab, "#labels-today .callout") == "Slow: 17 ft short | 53 s wait"
  expect text_of(tab, "#labels-proposal .callout") == "Slow: 5 s to spare | 71 s wait"
}

// Today's walk signal comes on at 0:59. Walkers step off at 1:02, and traffic is released at 1:24.
test "a slow walker's line ends 55 feet out of 72, and a brisk one's at the curb" {
  tab = open_today()
  tab.type("Green share at Orchard Lane", "17")
  expect attribute_of(tab, "#road-today .walk-signal", "d").contains("M182,82H196")
  expect attribute_of(tab, "#road-today .traffic", "d").contains("M232,49H298")
  expect attribute_of(tab, "#road-today .slow", "d").contains("M188,79.0L232.0,33.2")
  expect attribute_of(tab, "#road-today .brisk", "d").contains("M188,79.0L216.8,19.0")
  expect attribute_of(tab, "#road-proposal .slow", "d").contains("M164,177.0L221.6,117.0")
  expect tab.count(css("#road-today .caught")) > 0 and tab.count(css("#road-proposal .caught")) == 0
}

test "the walking speed applies to both plans" {
  tab = open_today()
  tab.type("Slow walker’s speed", "20")
  expect text_of(tab, "#speed-value") == "2.0 ft/s"
  expect tab.count(css("#walkers .callout", text: "Slow: 28 ft short")) == 2
}

test "the marked second says where the slow walker is" {
  tab = open_today()
  tab.type("Green share at Orchard Lane", "17")
  tab.point_at(css("#walkers-chart"), 224.0, 50.0)
  expect tab.texts(css("#walkers dd")) == [
    "The light has changed, and the slow walker has 27 feet to go",
    "The light has changed, and the next walk signal is in 27 seconds",
  ]
  expect number_of(tab, "#walkers .marked", "cy") == 79.0 - 60.0 * 45.0 / 72.0
}

test "with no time to spare, the note has her at the curb as the walk signal comes on" {
  plan = plan_of(80, walks: [15, 14, 17, 15], offsets: [0, 8, 39, 48])
  tab = open_tab(link_to(plan))
  expect text_of(tab, "#walkers .note").ends_with(
    "To beat the traffic, she has to be at the curb as the walk signal comes on. If she misses "
      + "that, she can wait as long as 80 seconds."
  )
}

test "the readout counts down to a long walk signal, and sees her across before it ends" {
  plan = plan_of(80, walks: [15, 40, 17, 15], offsets: [0, 8, 39, 48])
  tab = open_tab(link_to(plan))
  for (second, words) in [
    (24, "Traffic is stopping, and the next walk signal is in 6 seconds"),
    (61, "The walk signal is on, and the slow walker has 2 feet to go"),
    (62, "The walk signal is on, and the slow walker is across"),
  ] {
    tab.type("Marked second", "{second}")
    expect text_of(tab, "#walkers .readout .proposal dd") == words
  }
}

// Each line leaves the near curb three seconds into a walk signal. It ends at the far curb, or
// wherever the walker is when traffic gets its green.
fn expect_walks(tab: BrowserTab, selector: Str, timing: Timing, feet_a_second: F64, near: F64) {
  lines = numbers_in(attribute_of(tab, selector, "d"))
  shown = lines.chunks(4).list().filter(line => 3.0 <= second_at(line[0]) < 363.0)
  starts = seconds_when(it => timing.phase_at(it) == :walk and timing.phase_at(it - 1) != :walk)
  expect shown.map(line => second_at(line[0])) == starts.map(start => F64(start + 3))

  width = F64(timing.signal.width)
  for number, line in shown {
    allowed = timing.next_green(starts[number]) - starts[number] - 3
    seconds = min(F64(allowed), width / feet_a_second)
    expect line[1] == near
    expect (second_at(line[2]) - second_at(line[0]) - seconds).abs() < 0.03
    expect (near - line[3] - 60.0 * seconds * feet_a_second / width).abs() < 0.06
  }
}

test "at any cycle, each plan's walkers are drawn against its own lights" {
  set_time_limit(120s)
  proposed = each(sample_plans())
  (signal, speed) =
    each((Signal.mill, 40), (Signal.orchard, 15), (Signal.market, 23), (Signal.quarry, 31))
  tab = open_plan(proposed, speed: speed)
  tab.click(css("#crosswalk-{signal.name}"))

  for (road, plan, near) in [("#road-today", today, 79.0), ("#road-proposal", proposed, 177.0)] {
    timing = plan.timing(signal)
    expect seconds_under(tab, "{road} .walk-signal")
      == seconds_when(it => timing.phase_at(it) == :walk)
    expect seconds_under(tab, "{road} .traffic")
      == seconds_when(it => timing.phase_at(it) is :green | :yellow)
    expect_walks(tab, "{road} .slow", timing, F64(speed) / 10.0, near)
    expect_walks(tab, "{road} .brisk", timing, 5.0, near)
    expect (tab.count(css("{road} .caught")) > 0) == (outcome(timing, speed) is :stranded(_))
  }
}
