import test_tabs { BrowserTab, css, open_tab }

with test_tabs

// The walk, the green's share and the offset.
fn orchard_settings(tab: BrowserTab) -> List<Text> {
  tab.texts(css("#controls-orchard :is(.walk, .share, .offset)"))
}

test "a second that the green gives up goes to the walk signal" {
  tab = open_tab("/")
  tab.type("Green share at Orchard Lane", "15")
  expect orchard_settings(tab) == ["Walk 7 → 21 s", "25%", "24 s"]
  expect tab.texts(css("#controls-orchard :is(.phase-green, .phase-walk)")) == ["15", "21"]
  expect tab.texts(css("#controls-mill .walk")) == ["Walk 15 s"]
}

test "the sliders follow the cycle, and lose nothing when it's dragged down and back" {
  tab = open_tab("/")
  tab.type("Cycle length", "100")
  tab.type("Green share at Orchard Lane", "50")
  tab.type("Offset at Orchard Lane", "70")

  tab.type("Cycle length", "45")
  expect orchard_settings(tab) == ["Walk 7 → 11 s", "22%", "25 s"]
  expect tab.value("Green share at Orchard Lane") == "10"

  tab.type("Cycle length", "100")
  expect orchard_settings(tab) == ["Walk 7 → 26 s", "50%", "70 s"]
  expect tab.value("Green share at Orchard Lane") == "50"
  expect tab.value("Offset at Orchard Lane") == "70"
  expect tab.texts(css("#cycle-value")) == ["60 → 100 s"]
}
