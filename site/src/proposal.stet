// The engineer's proposal, and the only ways to change it.
import router
import extra/undo
import widgets/toasts
import ./link { Link }
import ./model/counts { Count }
import ./model/day { Day, Period }
import ./model/plan { Plan, today }
import ./model/retiming { Preset }
import ./model/street { Direction, Signal }
import ./model/timing { Cycle, Timing }
import ./model/traffic { Traffic }
import ./model/walkers { SlowSpeed, resident_speed }

// `presets` has the one that was last chosen for each period, until anything else about that period
// is changed, including the walking speed.
data Draft { day: Day, speed: SlowSpeed, presets: [Preset?; 3] = [none; 3] }

var opening_link = link.parse(router.query("plan") else "")
var draft = opening_draft(@opening_link)

// The period that's shown, and that the controls change. Choosing it isn't a step to undo.
pub var period = @opening_link?.period else Period.morning
var has_chosen_period = false

// The draft as it was when the last gesture ended. A whole drag is one step to undo.
var settled = @draft
var history = undo.History<Draft>.new()

pub live can_undo = @history.can_undo()
pub live can_redo = @history.can_redo()
pub live day = @draft.day
pub live plan = @day.setup(@period).plan
pub live counts = @day.setup(@period).counts
pub live speed = @draft.speed
pub live preset = @draft.presets[Int(@period)]
pub live link_text = link.write(Link { day: @settled.day, speed: @settled.speed, period: @period })

fn opening_draft(from_link: Link?) -> Draft {
  if from_link is some(linked) { return Draft { day: linked.day, speed: linked.speed } }
  quick_fix = retiming.quick_fix(resident_speed)
  Draft { day: Day(quick_fix), speed: resident_speed, presets: [Preset.quick_fix; 3] }
}

task report_broken_link {
  if router.query("plan") is some(text) and link.parse(text) is none {
    toasts.show(
      "That link couldn’t be read, so this is the quick fix.",
      kind: :warning,
      duration: 0s,
    )
  }
}

task keep_in_address {
  run while @can_undo or @can_redo or @has_chosen_period
  restart on @link_text

  update_address()
}

action update_address() {
  skip if running

  while router.query("plan") != @link_text {
    router.replace("?plan={@link_text}")

    // Browsers limit how often an address may change, and a held arrow key would pass that limit.
    await sleep(300ms)
  }
}

fn Draft.looks_like(self, other: Draft) -> Bool {
  @speed == other.speed and Period.all.all(compared => {
    (a, b) = (@day.setup(compared), other.day.setup(compared))
    a.counts == b.counts and Signal.all.all(it => a.plan.timing(it) == b.plan.timing(it))
  })
}

// A drag that comes back to where it began has changed nothing, not even the preset or a setting
// that the cycle has no room for.
fn change_to(take next: Draft) {
  @draft = if next.looks_like(@settled) { @settled } else { next }
}

fn change_period(make: fn(edit Day)) {
  var next = copy @draft
  make(edit next.day)
  next.presets[Int(@period)] = none
  change_to(next)
}

fn retime(make: fn(edit Plan)) {
  var retimed = copy @plan
  make(edit retimed)
  change_period(it => it.set_plan(@period, retimed))
}

pub fn settle() {
  if @draft == @settled { return }
  @history.record(@settled)
  @settled = @draft
}

// Takes back a gesture that was interrupted.
pub fn abandon() { @draft = @settled }

pub fn show_period(chosen: Period) {
  settle()
  @period = chosen
  @has_chosen_period = true
}

pub fn step_back() {
  settle()
  @history.undo(edit @settled)
  show_step()
}

pub fn step_forward() {
  settle()
  @history.redo(edit @settled)
  show_step()
}

// Goes to the period that an undo or a redo has changed. The walking speed belongs to no one
// period.
fn show_step() {
  changed = Period.all.first_where(it => {
    @draft.day.setup(it) != @settled.day.setup(it)
      or (@draft.speed == @settled.speed and @draft.presets[Int(it)] != @settled.presets[Int(it)])
  })

  @period = changed else @period
  @draft = @settled
}

pub fn set_speed(chosen: SlowSpeed) { change_to(Draft { day: @draft.day, speed: chosen }) }

pub fn set_cycle(cycle: Cycle) { retime(it => it.cycle = cycle) }

pub fn set_green(signal: Signal, green: Int) { retime(it => it.set_green(signal, green)) }

pub fn set_hand(signal: Signal, hand: Int) { retime(it => it.set_hand(signal, hand)) }

pub fn set_offset(signal: Signal, offset: Int) { retime(it => it.set_offset(signal, offset)) }

pub fn set_count(direction: Direction, count: Count) {
  change_period(it => it.set_count(@period, direction, count))
  settle()
}

pub fn start_from(chosen: Preset) {
  started = match chosen {
    :today => today
    :quick_fix => retiming.quick_fix(@speed)
    :full_retiming => retiming.full_retiming(@speed, @counts)
  }

  @draft.day.set_plan(@period, started)
  @draft.presets[Int(@period)] = chosen
  settle()
}

// Returns false if it found no better offsets.
pub fn line_up() -> Bool {
  lined_up = retiming.line_up(@plan, @counts)
  if lined_up == @plan { return false }
  retime(it => it = lined_up)
  settle()
  true
}

// The two plans that every chart compares. Today comes first, so that it's drawn underneath.
pub table Side | title: Str {
  today        | "Today"
  proposal     | "Proposal"
}

pub fn Side.pick<T>(self, todays: T, proposed: T) -> read T {
  if self == :today { todays } else { proposed }
}

pub live traffic_today = Traffic(today, @counts)
pub live traffic = Traffic(@plan, @counts)

pub fn timing_of(side: Side, signal: Signal) -> Timing { side.pick(today, @plan).timing(signal) }
