import test_tabs { css }
import ./helpers { attribute_of, numbers_in, open_today, text_of }

with test_tabs

test "a finger marks its second at every height of every chart, and changes no timing" {
  set_time_limit(120s)
  tab = open_today()
  controls = text_of(tab, "aside")
  for chart in ["#walkers-chart", "#cars-chart", "#queues-chart"] {
    height = numbers_in(attribute_of(tab, chart, "viewBox"))[3].to_int() else panic("no height")

    // The taps go down a diagonal, closer together than the 14 pixels of a red light's handle.
    for second in 1..height by 13 {
      tab.finger_down(css(chart), F64(64 + 2 * second), F64(second))
      tab.finger_up()
      expect tab.texts(css(".mark text")) == List.filled(3, wording.clock(second))
    }
  }

  expect text_of(tab, "aside") == controls
}
