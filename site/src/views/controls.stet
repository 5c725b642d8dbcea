// The panel of sliders.
import browser
import icons { Icon }
import widgets/tabs
import widgets/toasts
import ../gestures
import ../model/day { Period }
import ../model/plan { today }
import ../model/retiming { Preset }
import ../model/street { Signal }
import ../model/timing { Phase, Timing, max_cycle, min_cycle, min_green }
import ../model/walkers { max_slow_speed, min_speed }
import ../proposal
import ../wording
import ./count_fields { CountFields }

table describe_speed(tenths: Int) -> Str {
  15..=21 => "About the pace of someone with a walker"
  22..=27 => "About the pace of someone with a cane"
  28..=34 => "An older person, walking unaided"
  else    => "The pace that signals are often timed for"
}

pub view Controls() {
  <aside
    aria-label="Your proposal"
    on.mount={gestures.follow_fingers(element)}
    on.pointercancel={gestures.interrupt()}
  >
    <Speed/>
    <tabs.Tabs
      id="periods"
      class="periods"
      aria-label="Period"
      items={Period.all}
      selected={proposal.period}
      on.select={proposal.show_period(value)}
    >
      view label(period) { {period.title} }
    </tabs.Tabs>
    <tabs.Panel id="periods" class="period">
      <CountFields/>
      <Presets/>
      <CycleLength/>
      for signal in Signal.all {
        <SignalControls timing={proposal.plan.timing(signal)}/>
      }
    </tabs.Panel>
    <p class="legend proposal">
      <span><i class="phase-green"></i>"Avenue green"</span>
      <span><i class="phase-walk"></i>"Walk"</span>
      <span><i class="phase-flashing"></i>"Hand"</span>
      <span><i></i>"Fixed clearance"</span>
    </p>
    <Buttons/>
  </aside>
}

view Buttons() {
  <div class="buttons">
    <button
      class="small primary"
      data-tip="Search for offsets that cut the wait for drivers"
      on.click={line_up()}
    >
      "Line up the greens"
    </button>
    <button
      class="small icon"
      aria-label="Undo"
      data-tip="Undo"
      disabled={not proposal.can_undo}
      on.click={proposal.step_back()}
    >
      <Icon name={icons.undo_2}/>
    </button>
    <button
      class="small icon"
      aria-label="Redo"
      data-tip="Redo"
      disabled={not proposal.can_redo}
      on.click={proposal.step_forward()}
    >
      <Icon name={icons.redo_2}/>
    </button>
  </div>
}

fn line_up() {
  if not proposal.line_up() {
    toasts.show("The search found no better offsets than these.")
  }
}

view Presets() {
  <div class="setting presets">
    <strong>"Start from"</strong>
    <div class="segmented" role="group" aria-label="Start from">
      for preset in Preset.all {
        <button
          class="small"
          aria-pressed={proposal.preset == preset}
          on.click={proposal.start_from(preset)}
        >
          {preset.title}
        </button>
      }
    </div>
    <small>{proposal.preset?.summary else "Your own timing"}</small>
  </div>
}

view Speed() {
  live shown = "{wording.decimal(proposal.speed)} ft/s"

  <div class="setting">
    <label for="speed">"Slow walker’s speed"</label>
    <span id="speed-value">{@shown}</span>
    <Slider
      id="speed"
      min={min_speed}
      max={max_slow_speed}
      aria-valuetext={@shown}
      at={proposal.speed}
      on.slide={proposal.set_speed(value)}
    />
    <small>{describe_speed(proposal.speed)}</small>
  </div>
}

view CycleLength() {
  <div class="setting">
    <label for="cycle">"Cycle length"</label>
    <span id="cycle-value"><Change before={today.cycle} after={proposal.plan.cycle}/></span>
    <Slider
      id="cycle"
      min={min_cycle}
      max={max_cycle}
      at={proposal.plan.cycle}
      on.slide={proposal.set_cycle(value)}
    />
  </div>
}

view SignalControls(timing: Timing) {
  signal = timing.signal
  before = today.timing(signal)

  <div class="setting signal" id="controls-{signal.name}">
    <strong>{signal.title}</strong>
    <span class="walk">"Walk " <Change before={before.walk} after={timing.walk}/></span>
    <div class="line">
      <span>"Green"</span>
      <GreenShare timing={timing}/>
      <b class="share">{wording.percent(timing.green, timing.cycle)}</b>
    </div>
    <div class="line hand">
      <span>"Hand"</span>
      <Slider
        aria-label="Flashing hand at {signal.title}"
        aria-valuetext="{timing.hand} seconds of flashing hand, {timing.walk} of walk"
        min={before.hand}
        max={timing.max_hand()}
        at={timing.hand}
        on.slide={proposal.set_hand(signal, value)}
      />
      <div><Change before={before.hand} after={timing.hand}/></div>
    </div>
    <div class="line">
      <span>"Offset"</span>
      <Slider
        aria-label="Offset at {signal.title}"
        min="0"
        max={timing.cycle - 1}
        at={timing.offset}
        on.slide={proposal.set_offset(signal, value)}
      />
      <b class="offset">"{timing.offset} s"</b>
    </div>
  </div>
}

// The bar is one whole cycle. The slider lies over it, with its thumb at the end of the green.
view GreenShare(timing: Timing) {
  longest = timing.max_green()

  <div class="cycle proposal">
    for phase in Phase.all {
      <i class="phase-{phase.name}" style.width="{share_of(timing, timing.length(phase))}%">
        if phase is :green | :walk | :flashing { "{timing.length(phase)}" }
      </i>
    }
    <div
      class="travel"
      style.left="{share_of(timing, min_green)}%"
      style.width="{share_of(timing, longest - min_green)}%"
    >
      <Slider
        aria-label="Green share at {timing.signal.title}"
        aria-valuetext="{timing.green} seconds of green, {timing.walk} of walk"
        min={min_green}
        max={longest}
        at={timing.green}
        on.slide={proposal.set_green(timing.signal, value)}
      />
    </div>
  </div>
}

view Slider(at: Int, on.slide: Int, ...input) {
  <input
    type="range"
    ...
    value={at}
    on.pointerdown={gestures.grab()}
    on.input={
      on.slide(value)
      gestures.slide()
    }
    on.change={gestures.let_go()}
  />
}

fn share_of(timing: Timing, seconds: Int) -> F64 { F64(100 * seconds) / F64(timing.cycle) }

view Change(before: Int, after: Int) {
  if before != after { <span class="before">"{before} → "</span> }
  <b>"{after} s"</b>
}
