// A gesture that comes to nothing loses nothing, whichever control it's made on.
import test_tabs { BrowserTab, css, open_blank_tab, wait }
import ./model/known_plans { all_squeezed }
import ./model/street { Signal }
import ./views/helpers {
  address_with, link_to, marked_preset, open_on_phone, sliders, text_of, thumb_x,
}

with test_tabs

// The proposal as the controls and the address give it.
fn proposal_in(tab: BrowserTab) -> Text {
  wait(400ms)
  "{text_of(tab, "aside")} {tab.address()}, undo disabled: {tab.is_disabled("Undo")}"
}

fn leave_work_to_redo(tab: BrowserTab) {
  tab.type("Cycle length", "95")
  tab.press("ctrl+z")
}

fn expect_work_to_redo(tab: BrowserTab) {
  tab.press("ctrl+shift+z")
  expect tab.value("Cycle length") == "95"
}

fn drag_away_and_back(tab: BrowserTab, control: Str, x: F64) {
  at_first = text_of(tab, "aside")
  tab.point_at(control, x, 7.0)
  tab.pointer_down()
  tab.point_at(control, x + 20.0, 7.0)
  expect text_of(tab, "aside") != at_first
  tab.point_at(control, x, 7.0)
  tab.pointer_up()
}

test "a drag that ends where it began leaves the proposal and its history as they were" {
  set_time_limit(120s)
  tab = open_blank_tab()
  tab.visit(each("/", link_to(all_squeezed)))
  leave_work_to_redo(tab)
  at_first = proposal_in(tab)

  expect tab.count(css("aside [type=range]")) == sliders().size
  for slider in sliders() {
    drag_away_and_back(tab, slider, thumb_x(tab, slider))
    expect proposal_in(tab) == at_first
  }

  for signal in Signal.all {
    drag_away_and_back(tab, css("#handle-{signal.name}"), 200.0)
    expect proposal_in(tab) == at_first
  }

  expect_work_to_redo(tab)
}

test "after an interrupted touch, the copied link has the cycle that the page shows" {
  tab = open_on_phone()
  tab.finger_down("Cycle length", thumb_x(tab, "Cycle length"), 7.0)
  tab.finger_move("Cycle length", 200.0, 7.0)
  tab.cancel_touch()
  tab.tap("Copy link")
  expect tab.copied() is some(copied) and copied.contains("=25_{tab.value("Cycle length")}-")
}

test "scrolling a phone's controls doesn't change the cycle" {
  tab = open_on_phone()
  tab.finger_down("Cycle length", 250.0, 7.0)
  tab.finger_move("Cycle length", 250.0, -100.0)
  tab.finger_up()
  expect text_of(tab, "#cycle-value") == "60 s"
}

type Takeover = interruption | scroll

test "a touch that the browser takes over leaves the proposal and its history as they were" {
  set_time_limit(120s)
  takeover = each(Takeover.all)
  tab = open_on_phone()
  leave_work_to_redo(tab)
  at_first = proposal_in(tab)

  for slider in sliders() {
    (value, x) = (tab.value(slider), thumb_x(tab, slider) + 25.0)
    tab.finger_down(slider, x, 7.0)
    match takeover {
      :interruption => {
        tab.finger_move(slider, x + 20.0, 7.0)
        expect tab.value(slider) != value
        tab.cancel_touch()
      }
      :scroll => {
        tab.finger_move(slider, x, -40.0)
        tab.finger_up()
      }
    }

    expect tab.value(slider) == value and proposal_in(tab) == at_first
  }

  expect_work_to_redo(tab)
}

test "a finger's drag still counts after one that was interrupted" {
  tab = open_on_phone()
  for is_interrupted in [true, false] {
    tab.finger_down("Cycle length", thumb_x(tab, "Cycle length"), 7.0)
    tab.finger_move("Cycle length", 200.0, -5.0)
    if is_interrupted { tab.cancel_touch() } else { tab.finger_up() }
  }

  wait(1s)
  expect tab.address() == address_with(25, 89)
}

// Puts a finger on a control, and moves it through these points without lifting it. They're pixels
// on the screen from where it landed, though the control may scroll away.
fn stroke(tab: BrowserTab, control: Str, x: F64, points: [(F64, F64)]) {
  tab.finger_down(control, x, 7.0)
  top = tab.bounding_box(control).y
  for (across, down) in points {
    tab.finger_move(control, x + across, 7.0 + down + top - tab.bounding_box(control).y)
  }
}

const speed_slider = "Slow walker’s speed"

test "a scroll that sets off from the walking speed at 45 degrees leaves it alone" {
  (across, up) = each((12.0, 12.0), (-12.0, 12.0), (20.0, 20.0))
  tab = open_on_phone()
  box = tab.bounding_box(speed_slider)
  stroke(tab, speed_slider, 300.0 - box.x, [(across, -up), (across, -up - 90.0)])
  tab.finger_up()
  expect tab.bounding_box(speed_slider).y < box.y - 50.0
  expect text_of(tab, "#speed-value") == "2.5 ft/s" and tab.value(speed_slider) == "25"
  expect marked_preset(tab) == "Quick fix" and tab.is_disabled("Undo")
}

test "a finger that only moves sideways sets the walking speed" {
  tab = open_on_phone()
  stroke(tab, speed_slider, 300.0 - tab.bounding_box(speed_slider).x, [(20.0, 0.0)])
  tab.finger_up()
  expect text_of(tab, "#speed-value") == "3.7 ft/s" and not tab.is_disabled("Undo")
}

// The browser takes over any stroke that sets off at 45 degrees or steeper. Each then goes on
// sideways, to tempt the control.
test "at any angle, on any control, a touch that scrolls changes nothing, then or as it lifts" {
  set_time_limit(120s)
  (across, down) =
    each((-16.0, -16.0), (16.0, -16.0), (-16.0, 16.0), (16.0, 16.0), (15.0, -16.0), (-6.0, 16.0))
  tab = open_on_phone()
  leave_work_to_redo(tab)
  at_first = proposal_in(tab)

  // A stroke is aimed from its control, and a red bar can shift by part of a pixel as the notes
  // above it change. That would tip exactly 45 degrees into a drag, so theirs are a little steeper.
  strokes = sliders().map(slider => (slider, across))
    + Signal.all.map(signal => (css("#handle-{signal.name}"), 0.9 * across))

  for (control, sideways) in strokes {
    tab.scroll_by(css("aside"), 0.0, tab.bounding_box(control).y - 680.0)  // Clear of the edges.
    stroke(tab, control, 25.0, [(sideways, down), (sideways + 30.0, 2.0 * down)])
    expect proposal_in(tab) == at_first
    tab.finger_up()
    expect proposal_in(tab) == at_first
  }

  expect_work_to_redo(tab)
}

test "a second finger that joins a scroll changes nothing, and nor does the first afterward" {
  (first, second) = each(
    (speed_slider, css("#count-hint")),
    (css("#count-hint"), speed_slider),
    (css("#summary h2"), speed_slider),
  )
  tab = open_on_phone()
  at_first = proposal_in(tab)
  stroke(tab, first, 250.0, [(-16.0, -16.0)])
  tab.finger_down(second, 20.0, 7.0, finger: 2)
  tab.finger_up(finger: 2)
  tab.finger_move(first, 200.0, 0.0)
  tab.finger_up()
  expect proposal_in(tab) == at_first
}

test "once a scroll is over, the keys and a finger set the slider again, each in one step" {
  tab = open_on_phone()
  stroke(tab, speed_slider, 276.0, [(16.0, -16.0), (20.0, -30.0)])
  if each(true, false) { tab.cancel_touch() } else { tab.finger_up() }
  if each(true, false) {
    tab.press_in(speed_slider, "end")
  } else {
    stroke(tab, speed_slider, 276.0, [(60.0, 0.0)])
    tab.finger_up()
  }

  wait(1s)
  expect tab.address() == address_with(40, 60)
  tab.tap("Undo")
  expect tab.value(speed_slider) == "25" and tab.is_disabled("Undo")
}
