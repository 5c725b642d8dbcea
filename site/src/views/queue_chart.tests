import test_tabs { css, open_tab }
import ../model/helpers as plans { morning_counts }
import ../model/known_plans { full_block_at_quarry, jam_at_orchard, quick_timing }
import ../model/plan { today }
import ../model/street { Direction }
import ../model/traffic { Traffic }
import ./helpers {
  attribute_of, enter_count, link_to, number_of, numbers_in, open_plan, open_today, pixels_per_car,
  queue_heights, sample_plans, second_at, seconds_under, seconds_when, text_of,
}

with test_tabs

test "an overloaded signal leaves more cars behind each cycle, until the cycle is longer" {
  tab = open_today()
  tab.type("Green share at Orchard Lane", "17")
  expect text_of(tab, "#queues h2") == "Orchard Lane can’t keep up, and its queue keeps growing"
  expect text_of(tab, "#queues .note")
    == "Orchard Lane’s green passes 9 cars, so each lane falls behind by 180 cars an hour. The "
      + "longest eastbound queue in these six minutes is 28 cars, up from 7 today, and forms at "
      + "Orchard Lane."
  expect text_of(tab, ".left-behind.proposal") == "7 | 11 | 14 | 17 | 20 | 23"
  expect text_of(tab, ".peak") == "7 cars | 28 cars"

  tab.type("Cycle length", "80")
  expect text_of(tab, "#queues h2") == "Every signal keeps up with eastbound traffic"
  expect tab.count(css(".left-behind")) == 0
}

test "the lighter westbound traffic fits through the same green" {
  tab = open_today()
  tab.type("Green share at Orchard Lane", "17")
  tab.click(css("#queues button", text: "Westbound"))
  expect text_of(tab, "#queues h2") == "Every signal keeps up with westbound traffic"
}

// Mill Street's red begins at 0:28, and cars stop at 0:30, 0:35, 0:39 and 0:44.
test "the drawing steps up by one car as each arrives, and today's doesn't move" {
  tab = open_today()
  tab.type("Offset at Mill Street", "5")
  expect attribute_of(tab, "#queue-today-mill .queue", "d")
    .contains("H124V253H134V245H142V237H152V229")
  expect attribute_of(tab, "#queue-proposal-mill .queue", "d").contains("H134V253H144V245H152V237")
}

test "pointing at a second reads off each queue" {
  tab = open_today()
  tab.type("Green share at Orchard Lane", "17")
  tab.point_at(css("#queues-chart"), 284.0, 100.0)
  expect text_of(tab, "#queues dt") == "Today at 1:50 | Proposal at 1:50"
  expect tab.texts(css("#queues dd")) == [
    "5 at Mill, 0 at Orchard, 0 at Market, 0 at Quarry",
    "5 at Mill, 11 at Orchard, 0 at Market, 0 at Quarry",
  ]
  expect number_of(tab, "#queues .mark line", "x1") == 284.0

  // The rows have 150 pixels for peaks of 7 and 28 cars, so 5 cars are 21.4 above the base at 261.
  expect tab.count(css(`#queues .marked[cy^="239.5"]`)) == 2
}

test "of two overloaded signals, the headline names the worse" {
  tab = open_today()
  tab.type("Green share at Orchard Lane", "22")
  tab.type("Green share at Market Street", "17")
  expect text_of(tab, "#queues h2").starts_with("Market Street can’t keep up")
}

test "at any cycle, both plans' queues are drawn to one scale" {
  set_time_limit(120s)
  (proposed, direction) = (each(sample_plans()), each(Direction.all))
  tab = open_plan(proposed)
  tab.click(css("#queues button", text: direction.title))
  per_car = pixels_per_car(tab)

  for (side, plan) in [(Side.today, today), (Side.proposal, proposed)] {
    traffic = Traffic(plan, morning_counts)
    var carried = List<Text>()
    for signal in Signal.all {
      (row, timing) = ("#queue-{side.name}-{signal.name}", plan.timing(signal))
      queue = traffic.flow(direction).queues[Int(signal)]
      for second, drawn in queue_heights(tab, row) {
        expect (drawn - F64(queue[second]) * per_car).abs() < 0.001
      }

      expect seconds_under(tab, "{row} .red") == seconds_when(it => not timing.is_green(it))

      // A numbered dot stands on the queue wherever a green ends with cars still in it.
      base = numbers_in(attribute_of(tab, "{row} .queue", "d"))[1]
      for end in seconds_when(
        it => it > 0 and timing.is_green(it - 1) and not timing.is_green(it)
      ) {
        cars = queue[end - 1]
        if cars == 0 { continue }
        carried.push("{cars}")
        dot = "#queues-chart > :nth-child({carried.size} of .left-behind.{side.name}) circle"
        expect second_at(number_of(tab, dot, "cx")) == F64(end)
        expect (base - number_of(tab, dot, "cy") - F64(cars) * per_car).abs() < 0.001
      }
    }

    expect tab.texts(css(".left-behind.{side.name}")) == carried
  }
}

test "the quick fix's note names Market Street's green as too short as well" {
  tab = open_tab(link_to(quick_timing))
  expect text_of(tab, "#queues .note")
    == "Orchard Lane’s green passes 9 cars, so each lane falls behind by 180 cars an hour. Market "
      + "Street’s green is too short as well: it passes 11 cars where 12 enter each cycle, so it "
      + "would back up next. The longest eastbound queue in these six minutes is 28 cars, up from "
      + "7 today, and forms at Orchard Lane."

  tab.click(css("#queues button", text: "Westbound"))
  expect text_of(tab, "#queues h2") == "Every signal keeps up with westbound traffic"
  expect text_of(tab, "#queues .note").starts_with("The longest westbound queue")
  expect not text_of(tab, "#queues .note").contains("too short")
}

test "the note explains a full block, and doesn't blame the green behind it" {
  tab = open_tab(link_to(jam_at_orchard, speed: 15))
  expect text_of(tab, "#queues .note")
    == "Orchard Lane’s green passes 5 cars, so each lane falls behind by 570 cars an hour. Orchard "
      + "Lane’s queue has reached back to Mill Street, and holds cars there on a green. The longest "
      + "eastbound queue in these six minutes is 48 cars, up from 7 today, and forms at Orchard Lane."

  tab.click(css("#queues button", text: "Westbound"))
  expect text_of(tab, "#queues .note").starts_with(
    "Orchard Lane’s green passes 5 cars, so each lane falls behind by 300 cars an hour. The longest"
  )
  expect not text_of(tab, "#queues .note").contains("reached back")
}

test "where every green is long enough, the note blames only the full block" {
  tab = open_tab(link_to(full_block_at_quarry))
  enter_count(tab, :eastbound, "780")
  expect text_of(tab, "#queues .note").contains("Quarry Road’s queue reaches back to Market Street")
  for words in ["keeps up", "keeps growing", "too short"] {
    expect not text_of(tab, "#queues").contains(words)
  }
}
