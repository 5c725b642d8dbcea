// Where the engineer types the counts for the period shown.
import browser
import widgets/shortcuts
import widgets/toasts
import ../model/counts { max_count, min_count, parse_count }
import ../model/street { Direction }
import ../proposal

const count_range = "{min_count} to {max_count.with_commas()}"

pub view CountFields() {
  <div class="counts">
    for direction in Direction.all {
      <CountField key={proposal.period} direction={direction}/>
    }
    <small id="count-hint">"Cars an hour in one lane, from {count_range}"</small>
  </div>
}

view CountField(direction: Direction) {
  // What has been typed, and not yet entered.
  var typed: Text? = none

  fn enter(text: Str) {
    @typed = none
    if parse_count(text) is some(count) {
      proposal.set_count(direction, count)
    } else {
      toasts.show("A count has to be a whole number from {count_range}.", kind: :warning)
    }
  }

  // The page's shortcuts leave a text field its own undo, which is only wanted until it's entered.
  fn press(key: KeyEvent) {
    if @typed is not none { return }
    match shortcuts.keys_of(key) else "" {
      "mod+z" => proposal.step_back()
      "mod+shift+z" => proposal.step_forward()
      else => return
    }

    key.prevent_default()
  }

  <label>
    {direction.title}
    <input
      inputmode="numeric"
      autocomplete="off"
      aria-label="{direction.title} count"
      aria-describedby="count-hint"
      value={@typed else "{proposal.counts.stream(direction).count}"}
      on.mount={leave_for_drags(element)}
      on.input={@typed = value}
      on.change={enter(value)}
      on.blur={@typed = none}
      on.keydown={press(event)}
    />
  </label>
}

// A mouse takes the focus to whatever it presses, which enters the count. A finger does that only
// by a tap, and never on a slider. This listens ahead of the control, so that the count is a step
// of its own before a drag begins, and isn't taken back with one that turns into a scroll.
fn leave_for_drags(field: HTMLElement) {
  document.on_pointerdown(event => if is_draggable(event.target) { field.blur() }, capture: true)
}

fn is_draggable(target: EventTarget?) -> Bool {
  target?.as<Element>()?.closest("[type=range], .chart") is not none
}
