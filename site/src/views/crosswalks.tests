import test_tabs { css }
import ./helpers { number_of, open_today, text_of }

with test_tabs

test "each crosswalk shows how far a slow walker gets, today and under the proposal" {
  tab = open_today()
  tab.type("Green share at Orchard Lane", "25")
  tab.type("Green share at Quarry Road", "37")
  expect text_of(tab, ".margins .today") == "5 s to spare | 17 ft short | 5 ft short | 6 s to spare"
  expect text_of(tab, ".margins .proposal") == "5 s to spare | 7 ft short | 5 ft short | 5 ft short"
  expect number_of(tab, "#crosswalk-orchard .today circle", "cx") == 5.0 + 55.0 * 2.5
  expect number_of(tab, "#crosswalk-orchard .proposal circle", "cx") == 5.0 + 65.0 * 2.5
}

test "choosing a crosswalk charts it" {
  tab = open_today()
  tab.click(css("#crosswalk-market"))
  expect text_of(tab, "#walkers h2").starts_with("At Market Street, traffic is released")
  expect text_of(tab, "#labels-today .callout") == "Slow: 5 ft short | 50 s wait"
}
