// The parts that the three charts have in common.
import ../gestures
import ../model/lane { horizon }
import ../model/timing { Phase, Timing }
import ../notes { Note }
import ../proposal { Side }
import ../scale { left }
import ../viewing
import ../wording

const axis_height = 24.0

pub view Figure(label: Str, note: Note, children: view(), ...section) {
  <section class="figure" aria-label={label} ...>
    <p class="kicker">{label}</p>
    <h2>{note.headline}</h2>
    <p class="note">{note.sentences.join(" ")}</p>
    children()
  </section>
}

// `plot` is cut off at the ends of the time axis, and `labels` are drawn over it and its margin.
pub view TimeChart(name: Literal, description: Str, height: F64, plot: view(), labels: view()) {
  fn point(event: PointerEvent) {
    viewing.mark(viewing.axis.second_at(event.x * viewing.axis.width / event.width))
  }

  <svg
    id="{name}-chart"
    class="chart"
    viewBox="0 0 {viewing.axis.width} {height + axis_height}"
    role="img"
    aria-label={description}
    on.pointerdown={
      gestures.grab()
      point(event)
    }
    on.pointermove={point(event)}
  >
    <clipPath id="{name}-clip">
      <rect x={left} width={viewing.axis.right() - left} height={height}/>
    </clipPath>
    <TimeAxis y={height}/>
    <g clip-path="url(#{name}-clip)">plot()</g>
    <Mark y={height}/>
    labels()
  </svg>
}

view TimeAxis(y: F64) {
  for second in 0..=horizon by 60 {
    x = viewing.axis.x(second)
    <line class="tick" x1={x} x2={x} y1={y} y2={y + 5.0}/>
    is_under_mark = (x - viewing.axis.x(viewing.second)).abs() < 28.0
    if not is_under_mark {
      <text class="time" x={x} y={y + 18.0}>{wording.clock(second)}</text>
    }
  }
}

view Mark(y: F64) {
  x = viewing.axis.x(viewing.second)

  <g class="mark">
    <line x1={x} x2={x} y1="0" y2={y + 6.0}/>
    <rect x={x - 16.0} y={y + 5.0} width="32" height="17" rx="2"/>
    <text x={x} y={y + 18.0}>{wording.clock(viewing.second)}</text>
  </g>
}

// Says in words what a chart shows at the marked second.
pub view Readout(describe: view(Side)) {
  <dl class="readout">
    for side in Side.all {
      <div class={side.name}>
        <dt>"{side.title} at {wording.clock(viewing.second)}"</dt>
        <dd>describe(side)</dd>
      </div>
    }
  </dl>
}

// A path of level strokes, each of which starts with a phase and lasts so many seconds.
pub fn bars(timing: Timing, from: Phase, seconds: Int, y: F64) -> Text {
  timing.starts_between(from, 1 - seconds, horizon)
    .map(start => "M{viewing.axis.x(start)},{y}H{viewing.axis.x(start + seconds)}")
    .join("")
}

// Shows when the avenue doesn't have a green.
pub view RedBars(timing: Timing, y: F64) {
  <path class="red" d={bars(timing, :yellow, timing.cycle - timing.green, y)}/>
}
