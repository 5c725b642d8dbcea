import test_tabs { css, open_tab, wait }
import ../model/known_plans { plan_of, todays_timing }
import ./helpers { link_to, number_of, text_of }

with test_tabs

test "the street shows who is caught today, and who is queuing under the quick fix" {
  tab = open_tab("/")
  expect text_of(tab, "#avenue-today .at-orchard .stranded") == "Stranded"
  expect tab.count(css("#avenue .stranded")) == 1

  // At 1:50 Orchard Lane still has its green today. The quick fix's has left 11 cars behind.
  tab.type("Marked second", "110")
  expect text_of(tab, ".mark text") == "1:50 | 1:50 | 1:50"
  expect tab.count(css("#avenue-today .at-orchard .stop")) == 0
  expect tab.count(css("#avenue-proposal .at-orchard .stop")) == 1

  // By 1:59 those have all moved up, and seven more are standing at Mill Street.
  tab.type("Marked second", "119")
  expect tab.count(css("#avenue-today .eastbound.stopped")) == 7
  expect tab.count(css("#avenue-proposal .eastbound.stopped")) == 7 + 11
}

test "playing stops at the end, and starts over when it's pressed again" {
  tab = open_tab("/")
  tab.type("Marked second", "350")
  tab.click("Play")
  wait(3s)
  expect text_of(tab, ".player b") == "6:00"
  tab.click("Play")
  wait(1050ms)
  tab.click("Pause")
  wait(1s)
  expect text_of(tab, ".player b") == "0:10"
}

test "marking a second stops the playback there" {
  tab = open_tab("/")
  tab.click("Play")
  tab.type("Marked second", "30")
  wait(1s)
  expect text_of(tab, ".player b") == "0:30" and tab.is_visible("Play")
}

test "walkers and cars are drawn where they are" {
  tab = open_tab("/")
  tab.resize(1180, 900)

  // She has walked 55 feet of 72, up a road that's drawn from 15 to -15.
  expect number_of(tab, "#avenue-today .at-orchard .walker", "cy").to_fixed(1) == "-7.9"

  // Orchard Lane is 1,356 feet into a drawing that fits 3,944 in 720 pixels.
  tab.type("Marked second", "119")
  expect tab.count(css(`#avenue-proposal .at-orchard[transform^="translate(311.5"]`)) == 1
  expect tab.count(css(`#avenue-proposal .eastbound.stopped[style*="(311.5"]`)) == 1
}

test "on a phone, the labels of two stranded walkers don't overlap" {
  tab = open_tab(link_to(todays_timing, speed: 15))
  tab.resize(390, 800)
  tab.type("Marked second", "182")
  labels = tab.bounding_boxes(css("#avenue-today .stranded"))
  expect labels.size == 2 and not labels[0].overlaps(labels[1])
}

// All four greens start together, each with a walker in the road.
test "at any width, every stranded walker's label is clear of the others, and on the page" {
  plan = plan_of(60, walks: [7; 4], offsets: [24; 4])
  tab = open_tab(link_to(plan, speed: 15))
  for width in [320, 390, 640, 1000, 1400] {
    tab.resize(width, 800)
    expect tab.count(css("#avenue-proposal .stranded")) == 4
    labels = tab.bounding_boxes(css("#avenue .stranded"))
    for at, label in labels {
      expect 0.0 <= label.x <= F64(width) - label.width
      expect not labels[..at].any(other => other.overlaps(label))
    }
  }
}
