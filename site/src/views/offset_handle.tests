import test_tabs { css, open_blank_tab }
import ./helpers { open_today, text_of }

with test_tabs

test "dragging a red light moves its offset around the cycle, until it's let go" {
  tab = open_today()
  tab.point_at(css("#cars-chart"), 300.0, 115.0)
  tab.pointer_down()
  tab.point_at(css("#cars-chart"), 310.0, 115.0)
  tab.point_at(css("#cars-chart"), 340.0, 160.0)
  tab.pointer_up()
  tab.point_at(css("#cars-chart"), 400.0, 115.0)
  expect text_of(tab, ".offset") == "0 s | 24 s | 12 s | 16 s"
  tab.click("Undo")
  expect text_of(tab, ".offset") == "0 s | 24 s | 52 s | 16 s"
}

test "a drag that's interrupted changes nothing" {
  tab = open_blank_tab()
  tab.add_touch_screen()
  tab.resize(1180, 900)
  tab.visit("/")
  tab.finger_down(css("#cars-chart"), 300.0, 115.0)
  tab.finger_move(css("#cars-chart"), 260.0, 115.0)
  expect text_of(tab, "#controls-market .offset") == "32 s"
  tab.cancel_touch()
  expect text_of(tab, "#controls-market .offset") == "52 s" and tab.is_disabled("Undo")
}

test "dragging a red light away and back keeps what there was to redo" {
  tab = open_today()
  tab.type("Offset at Mill Street", "30")
  tab.click("Undo")
  tab.point_at(css("#cars-chart"), 300.0, 115.0)
  tab.pointer_down()
  tab.point_at(css("#cars-chart"), 310.0, 115.0)
  tab.point_at(css("#cars-chart"), 300.0, 115.0)
  tab.pointer_up()
  tab.press("ctrl+shift+z")
  expect text_of(tab, ".offset") == "30 s | 24 s | 52 s | 16 s"
}

test "tapping a red light marks that second" {
  tab = open_today()
  tab.tap(css("#handle-market"))
  expect text_of(tab, ".mark text") == "3:00 | 3:00 | 3:00"
}
