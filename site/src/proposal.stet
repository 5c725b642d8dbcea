// The engineer's proposal, and the only ways to change it.
import router
import extra/undo
import widgets/toasts
import ./link
import ./model/counts { morning_counts }
import ./model/plan { Plan, today }
import ./model/retiming
import ./model/street { Signal }
import ./model/timing { Cycle, Timing }
import ./model/traffic { Traffic }
import ./model/walkers { SlowSpeed, resident_speed }

pub table Preset | title: Str      | summary: Str {
  today          | "Today"         | "The signals as they run now"
  quick_fix      | "Quick fix"     | "Longer walks, taken out of the green"
  full_retiming  | "Full retiming" | "Longer walks, with a cycle and offsets to suit"
}

// `preset` is the one that was last chosen, until anything else is changed.
data Draft { plan: Plan, speed: SlowSpeed, preset: Preset? = none }

var draft = opening_draft(router.query("plan") else "")

// The draft as it was when the last gesture ended. A whole drag is one step to undo.
var settled = @draft
var history = undo.History<Draft>.new()

pub live can_undo = @history.can_undo()
pub live can_redo = @history.can_redo()
pub live plan = @draft.plan
pub live speed = @draft.speed
pub live preset = @draft.preset
pub live link_text = link.write(@settled.plan, @settled.speed)

fn opening_draft(from_link: Str) -> Draft {
  if link.parse(from_link) is some((plan, speed)) { return Draft { plan, speed } }
  Draft { plan: retiming.quick_fix(resident_speed), speed: resident_speed, preset: :quick_fix }
}

task report_broken_link {
  if router.query("plan") is some(text) and link.parse(text) is none {
    toasts.show(
      "That link’s timing couldn’t be read, so this is the quick fix.",
      kind: :warning,
      duration: 0s,
    )
  }
}

task keep_in_address {
  run while @can_undo or @can_redo
  restart on @link_text

  update_address()
}

action update_address() {
  skip if running

  while router.query("plan") != @link_text {
    router.replace("?plan={@link_text}")

    // Browsers limit how often an address may change, and a held arrow key would pass that limit.
    await sleep(300ms)
  }
}

fn Draft.looks_like(self, other: Draft) -> Bool {
  @speed == other.speed and Signal.all.all(it => @plan.timing(it) == other.plan.timing(it))
}

// A drag that comes back to where it began has changed nothing, not even the preset or a setting
// that the cycle has no room for.
fn change(make: fn(edit Draft)) {
  var next = Draft { ..@draft, preset: none }
  make(edit next)
  @draft = if next.looks_like(@settled) { @settled } else { next }
}

pub fn settle() {
  if @draft == @settled { return }
  @history.record(@settled)
  @settled = @draft
}

// Takes back a gesture that was interrupted.
pub fn abandon() { @draft = @settled }

pub fn step_back() {
  settle()
  @history.undo(edit @settled)
  @draft = @settled
}

pub fn step_forward() {
  settle()
  @history.redo(edit @settled)
  @draft = @settled
}

pub fn set_speed(chosen: SlowSpeed) { change(it => it.speed = chosen) }

pub fn set_cycle(cycle: Cycle) { change(it => it.plan.cycle = cycle) }

pub fn set_green(signal: Signal, green: Int) { change(it => it.plan.set_green(signal, green)) }

pub fn set_offset(signal: Signal, offset: Int) { change(it => it.plan.set_offset(signal, offset)) }

pub fn start_from(chosen: Preset) {
  started = match chosen {
    :today => today
    :quick_fix => retiming.quick_fix(@speed)
    :full_retiming => retiming.full_retiming(@speed, morning_counts)
  }

  @draft = Draft { plan: started, speed: @speed, preset: chosen }
  settle()
}

// Returns false if it found no better offsets.
pub fn line_up() -> Bool {
  lined_up = retiming.line_up(@plan, morning_counts)
  if lined_up == @plan { return false }
  change(it => it.plan = lined_up)
  settle()
  true
}

// The two plans that every chart compares. Today comes first, so that it's drawn underneath.
pub table Side | title: Str {
  today        | "Today"
  proposal     | "Proposal"
}

pub live traffic_today = Traffic(today, morning_counts)
pub live traffic = Traffic(@plan, morning_counts)

pub fn timing_of(side: Side, signal: Signal) -> Timing {
  if side == :today { today.timing(signal) } else { @plan.timing(signal) }
}
