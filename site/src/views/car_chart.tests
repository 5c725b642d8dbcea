import test_tabs { css }
import ./helpers { attribute_of, number_of, open_today, text_of }

with test_tabs

// Each platoon reaches Market Street a second into its red, and its first car waits 30 seconds.
// The platoon's last car was running 3 seconds further behind, so it waits 27.
test "an offset that's half a cycle out breaks the wave" {
  tab = open_today()
  expect text_of(tab, "#cars h2") == "The eastbound green wave holds"
  tab.type("Offset at Market Street", "22")
  tab.type("Offset at Quarry Road", "46")
  expect text_of(tab, "#cars h2") == "The eastbound green wave is broken"
  expect text_of(tab, "#cars .note")
    == "Once past Mill Street, 0 of 72 cars go the rest of the way nonstop, down from 72 today. The average "
      + "driver stands still for 44 seconds, up from 14 today. The four greens line up for 0 "
      + "seconds a cycle, down from 28 today."

  // The car due at 0:30 waits at Mill Street until 1:00, and at Market Street from 1:52 to 2:22.
  tab.point_at(css("#cars-chart"), 124.0, 170.0)
  expect attribute_of(tab, "#cars-proposal .followed", "d")
    .contains("184.0,309.3 232.0,221.3 288.0,118.7 348.0,118.7")
  expect attribute_of(tab, "#cars-proposal .cars", "d").contains("168.0,118.7 228.0,118.7")
  expect attribute_of(tab, "#cars-today .cars", "d").contains("168.0,118.7 216.0,30.7")
  expect attribute_of(tab, "#cars-proposal .at-market .red", "d").contains("H228M286,")
  expect attribute_of(tab, "#cars-today .band", "d").contains("M64,309.3H120L272,30.7H216Z")
  expect tab.texts(css("#cars dd")) == [
    "The next car due at Mill, in bold, stops once, for 30 seconds",
    "The next car due at Mill, in bold, stops 2 times, for 60 seconds",
  ]
}

test "pointing at a second in any chart marks it in all three" {
  tab = open_today()
  for (chart, x, time) in [
    ("walkers", 100.0, "0:18"), ("cars", 500.0, "3:38"), ("queues", 784.0, "6:00"),
  ] {
    tab.point_at(css("#{chart}-chart"), x, 70.0)
    expect text_of(tab, ".mark text") == "{time} | {time} | {time}"
    expect ["walkers", "cars", "queues"].all(it => number_of(tab, "#{it} .mark line", "x1") == x)
  }
}

test "one direction switch turns both charts, and either plan's cars can be hidden" {
  tab = open_today()
  tab.click(css("#cars button", text: "Westbound"))
  expect text_of(tab, "#cars h2") == "There’s no westbound green wave, just as today"
  expect text_of(tab, "#queues [aria-pressed=true]") == "Westbound"
  tab.click(css("#cars .today input"))
  expect tab.count(css("#cars-today")) == 0 and tab.count(css("#cars-proposal")) == 1
}

test "offsets that suit westbound drivers move the wave to them" {
  tab = open_today()

  // A green that ends ten seconds early cuts off the tail of each platoon.
  tab.type("Offset at Quarry Road", "6")
  expect text_of(tab, "#cars h2") == "Fewer drivers catch the eastbound green wave"

  tab.type("Offset at Quarry Road", "44")
  tab.type("Offset at Market Street", "8")
  tab.type("Offset at Orchard Lane", "36")
  tab.click(css("#cars button", text: "Westbound"))
  expect text_of(tab, "#cars h2") == "More drivers catch the westbound green wave"
  expect tab.texts(css("#cars dd")).count(it => it.starts_with("The next car due at Quarry")) == 2
}
