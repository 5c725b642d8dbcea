import test_tabs { css, open_tab }
import ../model/day { Day, Period, Setup }
import ../model/helpers as plans { varied_counts, varied_plan }
import ../model/known_plans { retimed, worst_day }
import ./helpers { choose, hands, link_to, link_to_day, numbers_in, sheet_row, text_of }

with test_tabs

test "the sheet gives each phase under both plans" {
  tab = open_tab("/")
  tab.type("Cycle length", "80")
  expect sheet_row(tab, :orchard, :today)
    == ["Orchard, today", "29", "6", "7", "13", "5", "60", "24", "53", "17 ft short"]
  expect sheet_row(tab, :orchard, :proposal)
    == ["Orchard, proposal", "37", "6", "19", "13", "5", "80", "24", "61", "5 s to spare"]
}

test "whatever is done to the page, phases add up, no clearance shrinks, and today stays put" {
  set_time_limit(120s)
  tab = open_tab("/")
  at_first = Signal.all.map(signal => sheet_row(tab, signal, :today))
  for _ in 0..6 {
    tab.run_random_steps(15)
    for at, before in at_first {
      expect sheet_row(tab, Signal.all[at], :today)[..9] == before[..9]
      after = sheet_row(tab, Signal.all[at], :proposal)
      expect [2, 5].all(clearance => after[clearance] == before[clearance])
      expect numbers_in(after[4])[0] >= numbers_in(before[4])[0] and after[4] == hands(tab)[at]
      expect "{after[1..6].sum(cell => cell.to_int() else 0)}" == tab.value("Cycle length")
    }
  }
}

test "the screen has the sheet for the period shown, and paper has the table and all three" {
  tab = open_tab(link_to(retimed))
  choose(tab, :evening)
  tab.click("Full retiming")
  choose(tab, :midday)
  tab.click("Quick fix")
  expect text_of(tab, "#sheet h3") == "Midday" and sheet_row(tab, :mill, :proposal)[6] == "60"

  tab.set_printing(true)
  expect text_of(tab, "#sheet h3") == "Morning | Midday | Evening" and tab.is_visible("Whole day")
  expect [0, 1, 2].map(sheet => sheet_row(tab, :mill, :proposal, sheet: sheet)[6])
    == ["80", "60", "85"]
}

// That's the width of A4, inside a browser's usual margins.
test "in the worst jam, no table is too wide for paper" {
  tab = open_tab(link_to_day(worst_day))
  tab.resize(717, 1000)
  tab.set_printing(true)
  tables = tab.bounding_boxes(css("table"))
  expect tables.size == 4 and tables.all(table => table.x + table.width <= 717.0)
}

// A link holds all that the figures depend on, so each of its parts is looked for on the paper.
test "the printed page has all that it takes to work out its figures again" {
  set_time_limit(120s)
  (speed, seed) = each((15, 1), (31, 2), (40, 3))
  var day = Day(today)
  for period in Period.all {
    counts = varied_counts(u32(10 * seed + Int(period)))
    plan = varied_plan(u32(10 * seed + Int(period)), counts.stream(:eastbound))
    day.setups[Int(period)] = Setup { plan, counts }
  }

  tab = open_tab(link_to_day(day, speed: speed))
  tab.set_printing(true)
  words = text_of(tab, "#summary").cut_text(" feet a second")
  expect words.1 is not none and words.0.ends_with(" {speed / 10}.{speed % 10}")

  for period in Period.all {
    Setup { plan, counts } = day.setup(period)
    cells = tab.texts(css("#day tbody tr:nth-child({Int(period) + 1}) td"))
    expect cells[2..4] == [counts.eastbound.with_commas(), counts.westbound.with_commas()]
    for signal in Signal.all {
      timing = plan.timing(signal)
      printed = sheet_row(tab, signal, :proposal, sheet: Int(period))
      expect [1, 3, 4, 6, 7].map(column => printed[column])
        == [timing.green, timing.walk, timing.hand, timing.cycle, timing.offset].map(it => "{it}")
    }
  }
}
