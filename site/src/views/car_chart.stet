// The chart that traces cars through the lights. Time runs across it, and the street up it.
import ../model/lane { horizon }
import ../model/plan { Plan, today }
import ../model/street { Direction, Signal, drive_between }
import ../model/trace { Trace }
import ../model/traffic { Flow, green_band }
import ../notes
import ../proposal { Side }
import ../scale { left }
import ../viewing
import ../wording
import ./chart { Figure, Readout, RedBars, TimeChart }
import ./direction_switch { DirectionSwitch }
import ./offset_handle { OffsetHandle }

const height = 340.0
const feet_per_pixel = 12.0

fn y_of(feet: F64) -> F64 {
  height / 2.0 - (feet - F64(Signal.quarry.feet()) / 2.0) / feet_per_pixel
}

fn signal_y(signal: Signal) -> F64 { y_of(F64(signal.feet())) }

// The red lights lie just past the stop line, so that they don't hide the cars that wait at it.
fn bar_y(side: Side, signal: Signal) -> F64 {
  beyond = side.pick(9.5, 4.0)
  signal_y(signal) + (if viewing.direction == :eastbound { -beyond } else { beyond })
}

pub view CarChart() {
  var shows_today = true
  var shows_proposal = true
  live note =
    notes.on_wave(proposal.traffic_today, proposal.traffic, viewing.direction, proposal.period)

  <Figure id="cars" label="The drive" note={@note}>
    <div class="key">
      <p>
        "Each line is a car, and runs flat while it’s stopped. The shaded band is where the "
        "greens line up. Bars are red lights: drag a blue one sideways to change its offset."
      </p>
      <label class="today"><input type="checkbox" checked={edit @shows_today}/>"Today"</label>
      <label class="proposal">
        <input type="checkbox" checked={edit @shows_proposal}/>"Proposal"
      </label>
      <DirectionSwitch/>
    </div>
    <TimeChart
      name="cars"
      description="Each car’s way along the street, over six minutes"
      height={height}
    >
      view plot() {
        for signal in Signal.all {
          y = signal_y(signal)
          <line class="rule" x1={left} x2={viewing.axis.right()} y1={y} y2={y}/>
        }
        if @shows_today {
          <Cars side={:today} plan={today} flow={viewing.flow_today}/>
        }
        if @shows_proposal {
          <Cars side={:proposal} plan={proposal.plan} flow={viewing.flow}/>
        }
      }
      view labels() {
        for signal in Signal.all {
          <text class="name" y={signal_y(signal) + 4.0}>{signal.short}</text>
          <text y={signal_y(signal) + 18.0}>"{signal.feet().with_commas()} ft"</text>
          if @shows_proposal {
            <OffsetHandle signal={signal} y={bar_y(:proposal, signal)}/>
          }
        }
      }
    </TimeChart>
    <Readout>
      view describe(side) {
        {describe_trip(side.pick(viewing.flow_today, viewing.flow))}
      }
    </Readout>
  </Figure>
}

view Cars(side: Side, plan: Plan, flow: Flow) {
  <g id="cars-{side.name}" class={side.name}>
    <path class="band" d={bands(plan)}/>
    <path class="cars" d={flow.traces.map(trace => outline(trace)).join("")}/>
    <MarkedCar flow={flow}/>
    for signal in Signal.all {
      <g class="lights at-{signal.name}">
        <RedBars timing={plan.timing(signal)} y={bar_y(side, signal)}/>
      </g>
    }
  </g>
}

view MarkedCar(flow: Flow) {
  <path class="followed" d={outline(flow.traces[flow.lane.next_car(viewing.second)])}/>
}

fn outline(trace: Trace) -> Text {
  points = trace.corners.map(
    it => "{viewing.axis.exact_x(it.second).to_fixed(1)},{y_of(it.feet).to_fixed(1)}"
  )
  "M{points.join(" ")}"
}

fn bands(plan: Plan) -> Text {
  band = green_band(plan, viewing.direction)
  [first, _, _, last] = viewing.direction.route()
  drive = drive_between(first, last)

  var path = ""
  for cycle in -4..=horizon / plan.cycle {
    start = band.start + cycle * plan.cycle
    end = start + band.seconds
    path.add("M{viewing.axis.x(start)},{signal_y(first).to_fixed(1)}H{viewing.axis.x(end)}")
    path.add(
      "L{viewing.axis.x(end + drive)},{signal_y(last).to_fixed(1)}H{viewing.axis.x(start + drive)}Z"
    )
  }

  path
}

// A car never goes backward, so none of its line shows if it's short of the chart at the very end.
fn is_too_far_back(trace: Trace, direction: Direction) -> Bool {
  at_end = trace.at(F64(horizon)) else return false
  if direction == :eastbound { y_of(at_end.feet) >= height } else { y_of(at_end.feet) <= 0.0 }
}

fn describe_trip(flow: Flow) -> Text {
  car = flow.lane.next_car(viewing.second)
  lost = wording.seconds(flow.lane.delay(car))
  trip = match flow.traces[car].stops() {
    0 => "never stops"
    1 => "stops once, for {lost}"
    stops => "stops {stops} times, for {lost}"
  }

  direction = flow.lane.stream.direction
  look = if is_too_far_back(flow.traces[car], direction) {
    "too far back to show"
  } else {
    "in bold"
  }

  "The next car due at {direction.route()[0].short}, {look}, {trip}"
}
