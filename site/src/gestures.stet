// What happens as a finger lands, drags or scrolls, and lifts, in that order. A mouse takes the
// same steps, but never scrolls.
//
// A slider jumps to a finger as it lands, before the browser knows whether it's there to scroll. It
// can also go on following that finger, or another, once the scroll has begun. So a drag only
// counts when it's let go, and whatever a scroll did is taken back.
import browser
import ./proposal

// The count's field that last had the focus.
var count_field: HTMLElement? = none

// The panel of sliders, which scrolls by itself.
var panel: HTMLElement? = none

// From when the browser takes over a touch, to scroll or zoom, until the last finger lifts.
var is_scrolling = false

// Whether that scroll is still moving the panel, as it does for a while after a flick.
var is_coasting = false

// A scroll can start anywhere, so these listen to the whole page. The controls call the other
// steps.
pub fn follow_fingers(sliders_panel: HTMLElement) {
  @panel = sliders_panel
  document.on_pointerdown(event => land(event))
  document.on_pointercancel(event => start_scrolling(event))
  document.on_touchend(event => lift(event))
  document.on_touchcancel(event => lift(event))
}

pub fn focus_count() { @count_field = document.active_element?.as<HTMLElement>() }

// 1. A finger lands.

// On a slider, a chart or a red bar, it first leaves the count's field, which enters the count. A
// mouse would do that by itself, but a finger only moves the focus by a tap, and never on a slider.
// So the count is a step of its own, and isn't taken back with a drag that turns into a scroll.
pub fn grab() {
  if @count_field is some(field) { field.blur() }
}

// One that lands to stop a coasting panel is part of its scroll. Any other press starts afresh,
// since a finger isn't heard to lift if what it landed on has gone, as a notice does.
fn land(pointer: browser.PointerEvent) {
  if not pointer.is_primary { return }
  @is_scrolling = @is_coasting and pointer.pointer_type != "mouse"
  @is_coasting = false
}

// 2. It drags, and the proposal follows it.

// Comes after each move of a slider, which a scroll may have caused.
pub fn slide() {
  if @is_scrolling { proposal.abandon() }
}

// 3. The browser may take it over, to scroll or zoom.

// A drag in the panel or on a red bar then comes to nothing.
pub fn interrupt() { proposal.abandon() }

fn start_scrolling(pointer: browser.PointerEvent) {
  @is_scrolling = pointer.pointer_type != "mouse"
}

// 4. It lifts.

// A drag that's let go is one step to undo.
pub fn let_go() { proposal.settle() }

fn lift(touch: TouchEvent) {
  if touch.touches.is_empty() { @is_scrolling = false }
}

// 5. After a flick, the panel coasts until it stops, or until a finger lands again.

// It only listens during a scroll, since a listener for scrolls sends any page test to Chromium.
task follow_coasting {
  run while @is_scrolling or @is_coasting

  scrolled = @panel else panic("the panel is drawn before any scroll is heard")
  scrolled.on_scroll(_ => @is_coasting = true)
  scrolled.on_scrollend(_ => @is_coasting = false)
  await until not (@is_scrolling or @is_coasting)
}
