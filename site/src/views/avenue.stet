// Linden Avenue from above at the marked second, once for each plan.
import icons { Icon }
import ../gestures
import ../model/lane { horizon }
import ../model/street { Direction, Signal, home_signal }
import ../model/timing { Timing }
import ../model/traffic { Flow, Traffic }
import ../model/walkers { seconds_needed, since_walk_began, tenths_walked }
import ../proposal { Side }
import ../scale { left }
import ../viewing
import ../wording

const west_end = -300.0
const east_end = 3644.0

// Half of the avenue's width, in pixels. It's drawn much wider than life.
const half = 15.0

fn x_of(feet: F64) -> F64 {
  left + (feet - west_end) * (viewing.axis.right() - left) / (east_end - west_end)
}

fn signal_x(signal: Signal) -> F64 { x_of(F64(signal.feet())) }

pub view Avenue() {
  <section id="avenue" class.playing={viewing.is_playing} aria-label="Linden Avenue">
    <svg
      viewBox="0 0 {viewing.axis.width} 136"
      role="img"
      aria-label="The cars and the slow walkers, at the marked second"
    >
      <Landmarks/>
      <Road side={:today} traffic={proposal.traffic_today} y={58}/>
      <Road side={:proposal} traffic={proposal.traffic} y={110}/>
    </svg>
    <Player/>
  </section>
}

view Player() {
  <div class="player">
    <button class="small" on.click={viewing.play_or_pause()}>
      if viewing.is_playing {
        <Icon name={icons.pause}/> "Pause"
      } else {
        <Icon name={icons.play}/> "Play"
      }
    </button>
    <input
      type="range"
      aria-label="Marked second"
      aria-valuetext={wording.clock(viewing.second)}
      min="0"
      max={horizon}
      value={viewing.second}
      on.pointerdown={gestures.grab()}
      on.input={viewing.mark(value)}
    />
    <p>
      <b>{wording.clock(viewing.second)}</b>
      " into six minutes of {wording.traffic_in(proposal.period)}. Rings are slow walkers."
    </p>
  </div>
}

view Landmarks() {
  is_narrow = viewing.axis.is_narrow()

  for signal in Signal.all {
    <text class="street" x={signal_x(signal)} y="30">
      {if is_narrow { signal.short } else { signal.title }}
    </text>
  }
  if is_narrow {
    <text class="place" text-anchor="middle" x={signal_x(home_signal)} y="15">
      "Larkfield home"
    </text>
  } else {
    <g transform="translate({signal_x(home_signal) + 48.0} 41)">
      <path class="building" d="M0,0v-20l5,-7h12l8,-8l8,8h12l5,7v20zM0,-20h50M22,0v-8h6v8"/>
      <path class="windows" d="M5,-14.5h41M5,-6h13M32,-6h13"/>
      <text class="place" x="52" y="-26">"Larkfield retirement home"</text>
    </g>
    for tree in [380, 470, 640, 2720, 2890] {
      <path class="building" d="M{x_of(F64(tree))},41v-7a7,8 0 1 1 0.1,0"/>
    }
  }
}

view Road(side: Side, traffic: Traffic, y: Int) {
  <g id="avenue-{side.name}" class={side.name} transform="translate(0 {y})">
    <text class="plan" y="4">{side.title}</text>
    <rect
      class="asphalt"
      x={left}
      y={-half}
      width={viewing.axis.right() - left}
      height={2.0 * half}
    />
    <line class="center" x1={left} x2={viewing.axis.right()}/>
    for signal in Signal.all { <Junction timing={traffic.plan.timing(signal)}/> }
    for direction in Direction.all { <Cars flow={traffic.flow(direction)}/> }
  </g>
}

view Junction(timing: Timing) {
  signal = timing.signal
  seconds = since_walk_began(timing, viewing.second)
  progress = F64(tenths_walked(signal, proposal.speed, seconds)) / F64(signal.width * 10)

  <g class="at-{signal.name}" transform="translate({signal_x(signal)} 0)">
    <rect class="asphalt" x="-8" y={-half - 8.0} width="16" height={2.0 * half + 16.0}/>
    <path class="zebra" d="M0,{1.0 - half}V{half}"/>
    if not timing.is_green(viewing.second) {
      <path class="stop" d="M-8,0v{half}M8,0v{-half}"/>
    }
    if seconds < seconds_needed(signal, proposal.speed) {
      <circle class="walker" cy={half - 2.0 * half * progress} r="3.5"/>
      if seconds >= timing.until_release() {
        <text class="plan stranded" text-anchor="middle" y={half + 13.0}>"Stranded"</text>
      }
    }
  </g>
}

// The model's junctions have no width, so each lane is drawn shifted back to its own stop line.
view Cars(flow: Flow) {
  length = x_of(17.0) - x_of(0.0)
  (x, y) = if flow.lane.stream.direction == :eastbound {
    (-10.0 - length, 4.5)
  } else {
    (10.0, -10.5)
  }

  for car in flow.traces.filter_map(trace => trace.at(F64(viewing.second))) {
    if not (left <= x_of(car.feet) + x <= viewing.axis.right() - length) { continue }
    <rect
      class="car {flow.lane.stream.direction.name}"
      class.stopped={car.is_stopped}
      x={x}
      y={y}
      width={length}
      height="6"
      rx="1"
      style.transform="translateX({x_of(car.feet)}px)"
    />
  }
}
