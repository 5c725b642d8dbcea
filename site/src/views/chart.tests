import test_tabs { css }
import ./helpers { attribute_of, numbers_in, open_today, text_of }

with test_tabs

test "a finger marks its second all the way down each chart, and changes no timing" {
  set_time_limit(120s)
  tab = open_today()
  controls = text_of(tab, "aside")

  // The taps go down a diagonal. Among the cars, they're closer than a handle's 14 pixels.
  for (chart, step) in [("#walkers-chart", 50), ("#cars-chart", 13), ("#queues-chart", 50)] {
    height = numbers_in(attribute_of(tab, chart, "viewBox"))[3].to_int() else panic("no height")
    for second in 1..height by step {
      tab.finger_down(css(chart), F64(64 + 2 * second), F64(second))
      tab.finger_up()
      expect tab.texts(css(".mark text")) == List.filled(3, wording.clock(second))
    }
  }

  expect text_of(tab, "aside") == controls
}
