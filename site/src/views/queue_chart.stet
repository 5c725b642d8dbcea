// The chart of queues building and clearing, with a row for each signal.
import ../model/lane { horizon }
import ../model/street { Signal }
import ../model/traffic { Flow }
import ../notes
import ../proposal { Side }
import ../scale { left }
import ../viewing
import ../wording
import ./chart { Figure, Readout, RedBars, TimeChart }
import ./direction_switch { DirectionSwitch }

const height = 270.0
const row_padding = 30.0

// A car is as tall in every row, so a long queue takes room from the rows that don't need it.
data Row { key signal: Signal, base: F64, per_car: F64 }

fn Row.y(self, cars: Int) -> F64 { @base - F64(cars) * @per_car }

live rows = stack_rows(viewing.flow_today, viewing.flow)

// East is at the top, as it is in the chart of cars.
fn stack_rows(a: Flow, b: Flow) -> List<Row> {
  peaks = Signal.all.map(signal => max(a.peak_at(signal).cars, b.peak_at(signal).cars))
  cars = F64(peaks.sum())
  per_car = min(8.0, (height - 4.0 * row_padding) / max(cars, 1.0))
  padding = (height - cars * per_car) / 4.0

  var stacked = List<Row>(), base = height - 9.0
  for signal in Signal.all {
    stacked.push(Row { signal, base, per_car })
    base -= F64(peaks[Int(signal)]) * per_car + padding
  }

  stacked
}

pub view QueueChart() {
  live note = notes.on_queues(proposal.traffic_today, proposal.traffic, viewing.direction)

  <Figure id="queues" label="The queues" note={@note}>
    <div class="key">
      <p>
        "Cars queuing in one lane, above bars for the red lights. Numbered dots count the cars "
        "that missed a green and carry over."
      </p>
      <DirectionSwitch/>
    </div>
    <TimeChart
      name="queues"
      description="The queue at each signal, over six minutes"
      height={height}
    >
      view plot() {
        for row in @rows {
          <line class="rule" x1={left} x2={viewing.axis.right()} y1={row.base} y2={row.base}/>
          <Queue side={:today} flow={viewing.flow_today} row={row}/>
          <Queue side={:proposal} flow={viewing.flow} row={row}/>
        }
      }
      view labels() {
        for row in @rows {
          <text class="name" y={row.base}>{row.signal.short}</text>
          <PeakLabel flow={viewing.flow} row={row}/>
          <LeftBehind side={:today} flow={viewing.flow_today} row={row}/>
          <LeftBehind side={:proposal} flow={viewing.flow} row={row}/>
          <MarkedQueue side={:today} flow={viewing.flow_today} row={row}/>
          <MarkedQueue side={:proposal} flow={viewing.flow} row={row}/>
        }
      }
    </TimeChart>
    <Readout>
      view describe(side) { {list_queues(side.pick(viewing.flow_today, viewing.flow))} }
    </Readout>
  </Figure>
}

fn list_queues(flow: Flow) -> Text {
  Signal.all
    .map(signal => "{flow.queues[Int(signal)][viewing.second]} at {signal.short}")
    .join(", ")
}

view Queue(side: Side, flow: Flow, row: Row) {
  <g id="queue-{side.name}-{row.signal.name}" class={side.name}>
    <path class="queue" d={steps(flow.queues[Int(row.signal)], row)}/>
    <RedBars
      timing={flow.lane.line_at(row.signal).timing}
      y={row.base + 3.0 + 3.0 * F64(Int(side))}
    />
  </g>
}

fn steps(queue: [Int], row: Row) -> Text {
  var path = "M{viewing.axis.x(-2)},{row.base}V{row.y(queue[0])}"
  for second in 1..=horizon {
    if queue[second] != queue[second - 1] {
      path.add("H{viewing.axis.x(second)}V{row.y(queue[second])}")
    }
  }

  "{path}H{viewing.axis.x(horizon + 2)}V{row.base}"
}

view LeftBehind(side: Side, flow: Flow, row: Row) {
  line = flow.lane.line_at(row.signal)

  for end in line.timing.starts_between(:yellow, 1, horizon) {
    cars = line.left_behind(end)
    if cars == 0 { continue }
    (x, y) = (viewing.axis.x(end), row.y(cars))
    <g class="left-behind {side.name}">
      <circle cx={x} cy={y} r="2.5"/>
      <text class="callout middle" x={x} y={if row.base - y > 17.0 { y + 14.0 } else { y - 8.0 }}>
        "{cars}"
      </text>
    </g>
  }
}

view PeakLabel(flow: Flow, row: Row) {
  cars = flow.peak_at(row.signal).cars

  // A peak at either end of the chart has its label nudged inward.
  if cars > 0 and flow.queues[Int(row.signal)].find(cars) is some(second) {
    <text
      class="peak callout middle proposal"
      x={viewing.axis.x(second).clamp(left + 20.0, viewing.axis.right() - 10.0)}
      y={row.y(cars) - 5.0}
    >
      {wording.cars(cars)}
    </text>
  }
}

view MarkedQueue(side: Side, flow: Flow, row: Row) {
  cars = flow.queues[Int(row.signal)][viewing.second]

  <circle class="marked {side.name}" cx={viewing.axis.x(viewing.second)} cy={row.y(cars)} r="4"/>
}
