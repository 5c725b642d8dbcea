// Where the engineer types the counts for the period shown.
import widgets/shortcuts
import widgets/toasts
import ../gestures
import ../model/counts { max_count, min_count, parse_count }
import ../model/street { Direction }
import ../proposal

const count_range = "{min_count} to {max_count.with_commas()}"

pub view CountFields() {
  <div class="counts">
    for direction in Direction.all {
      <CountField key={proposal.period} direction={direction}/>
    }
    <small id="count-hint">"Cars an hour in one lane, from {count_range}"</small>
  </div>
}

view CountField(direction: Direction) {
  // What has been typed, and not yet entered.
  var typed: Text? = none

  fn enter(text: Str) {
    @typed = none
    if parse_count(text) is some(count) {
      proposal.set_count(direction, count)
    } else {
      toasts.show("A count has to be a whole number from {count_range}.", kind: :warning)
    }
  }

  // The page's shortcuts leave a text field its own undo, which is only wanted until it's entered.
  fn press(key: KeyEvent) {
    if @typed is not none { return }
    match shortcuts.keys_of(key) else "" {
      "mod+z" => proposal.step_back()
      "mod+shift+z" => proposal.step_forward()
      else => return
    }

    key.prevent_default()
  }

  <label>
    {direction.title}
    <input
      inputmode="numeric"
      autocomplete="off"
      aria-label="{direction.title} count"
      aria-describedby="count-hint"
      value={@typed else "{proposal.counts.stream(direction).count}"}
      on.focus={gestures.focus_count()}
      on.input={@typed = value}
      on.change={enter(value)}
      on.blur={@typed = none}
      on.keydown={press(event)}
    />
  </label>
}
