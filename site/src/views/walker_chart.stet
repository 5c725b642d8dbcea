// The chart of walkers crossing at one signal, with a strip for each plan.
import ../model/lane { horizon }
import ../model/timing { Phase, Timing }
import ../model/walkers {
  Speed, brisk_speed, outcome, seconds_needed, since_walk_began, start_up, tenths_walked,
}
import ../notes
import ../proposal { Side, timing_of }
import ../scale { left }
import ../viewing
import ../wording
import ./chart { Figure, Readout, TimeChart, bars }
import ./crosswalks { CrosswalkTabs }

const strip_height = 98.0
const road_height = 60.0

// Walkers go up the strip, from the near curb to the far one.
data Strip { key side: Side, timing: Timing }

fn Strip.far(self) -> F64 { F64(Int(@side)) * strip_height + 19.0 }

fn Strip.near(self) -> F64 { @far() + road_height }

fn Strip.y(self, speed: Speed, seconds: Int) -> F64 {
  signal = @timing.signal
  @near() - road_height * F64(tenths_walked(signal, speed, seconds)) / F64(signal.width * 10)
}

live strips = Side.all.map(side => Strip { side, timing: timing_of(side, viewing.crossing) })

pub view WalkerChart() {
  live note = notes.on_crossing(@strips[0].timing, @strips[1].timing, proposal.speed)

  <Figure id="walkers" label="The crossing" note={@note}>
    <CrosswalkTabs><Crossings/></CrosswalkTabs>
  </Figure>
}

view Crossings() {
  <div class="key">
    <p>
      "Walkers crossing the {viewing.crossing.width} feet from curb to curb. Bars are walk signals, "
      "and the road is shaded while traffic has its green or yellow."
    </p>
  </div>
  <TimeChart
    name="walkers"
    description="How far slow and brisk walkers get, over six minutes"
    height={2.0 * strip_height}
  >
    view plot() {
      for strip in @strips { <Road strip={strip}/> }
    }
    view labels() {
      for strip in @strips {
        <Annotations strip={strip}/>
        <MarkedWalkers strip={strip}/>
      }
    }
  </TimeChart>
  <Readout>
    view describe(side) { {describe_moment(timing_of(side, viewing.crossing))} }
  </Readout>
}

view Road(strip: Strip) {
  timing = strip.timing
  walks = timing.starts_between(:walk, -2 * timing.cycle, horizon)
  release = timing.until_release()
  needed = seconds_needed(timing.signal, proposal.speed)

  <g id="road-{strip.side.name}" class={strip.side.name}>
    <path
      class="traffic"
      stroke-width={road_height}
      d={bars(timing, :green, timing.start(:all_red), strip.far() + road_height / 2.0)}
    />
    <path
      class="curb"
      d="M{left},{strip.far()}H{viewing.axis.right()}M{left},{strip.near()}H{viewing.axis.right()}"
    />
    <path class="walk-signal" d={bars(timing, :walk, timing.walk, strip.near() + 3.0)}/>
    <path
      class="brisk"
      d={walks.map(start => leg(strip, brisk_speed, start, start_up, release)).join("")}
    />
    <path
      class="slow"
      d={walks.map(start => leg(strip, proposal.speed, start, start_up, release)).join("")}
    />
    if needed > release {
      <path
        class="exposed"
        d={walks.map(start => leg(strip, proposal.speed, start, release, needed)).join("")}
      />
      for start in walks {
        (x, y) = (viewing.axis.x(start + release), strip.y(proposal.speed, release))
        <path class="caught" d="M{x - 4.0},{y - 4.0}l8,8m0,-8l-8,8"/>
      }
    }
  </g>
}

// The part of a walk between two times, which count from the `start` of its walk signal.
fn leg(strip: Strip, speed: Speed, start: Int, from: Int, to: Int) -> Text {
  arrival = F64(start_up) + F64(strip.timing.signal.width * 10) / F64(speed)
  end = viewing.axis.exact_x(F64(start) + min(F64(to), arrival))
  "M{viewing.axis.x(start + from)},{strip.y(speed, from).to_fixed(1)}"
    + "L{end.to_fixed(1)},{strip.y(speed, to).to_fixed(1)}"
}

// Labels the first whole crossing, and the wait that follows it.
view Annotations(strip: Strip) {
  timing = strip.timing
  start = timing.starts_between(:walk, 0, horizon)[0]
  slow_end = min(seconds_needed(timing.signal, proposal.speed), timing.until_release())
  brisk_x = viewing.axis.x(start + seconds_needed(timing.signal, brisk_speed))
  (wait_from, wait_to) = (viewing.axis.x(start + timing.walk), viewing.axis.x(start + timing.cycle))

  <g id="labels-{strip.side.name}" class={strip.side.name}>
    <text y={strip.far() + 4.0}>"Far curb"</text>
    <text class="name" y={strip.far() + 34.0}>{strip.side.title}</text>
    <text y={strip.near() + 4.0}>"Near curb"</text>
    <text x={brisk_x} y={strip.far() - 5.0} text-anchor="end">"Brisk"</text>
    <text
      class="callout"
      x={max(viewing.axis.x(start + slow_end) - 10.0, brisk_x + 8.0)}
      y={strip.far() - 5.0}
    >
      "Slow: {wording.margin(outcome(timing, proposal.speed))}"
    </text>
    <path class="wait" d="M{wait_from + 2.0},{strip.near() + 4.5}H{wait_to - 2.0}"/>
    <text class="callout middle" x={(wait_from + wait_to) / 2.0} y={strip.near() + 17.0}>
      "{walkers.longest_wait(timing)} s wait"
    </text>
  </g>
}

view MarkedWalkers(strip: Strip) {
  seconds = since_walk_began(strip.timing, viewing.second)
  speeds: [Speed; 2] = [brisk_speed, proposal.speed]

  for speed in speeds if seconds <= seconds_needed(strip.timing.signal, speed) {
    <circle
      class="marked {strip.side.name}"
      cx={viewing.axis.x(viewing.second)}
      cy={strip.y(speed, seconds)}
      r="4"
    />
  }
}

table describe_phase(phase: Phase) -> Str {
  :green                        => "Traffic has the green"
  :yellow or :all_red           => "Traffic is stopping"
  :walk                         => "The walk signal is on"
  :flashing                     => "The hand is flashing"
  :side_yellow or :side_all_red => "The light has changed"
}

fn describe_moment(timing: Timing) -> Text {
  phase = timing.phase_at(viewing.second)
  seconds = since_walk_began(timing, viewing.second)
  to_go = timing.signal.width - tenths_walked(timing.signal, proposal.speed, seconds) / 10
  walker = if to_go > 0 {
    "the slow walker has {wording.feet(to_go)} to go"
  } else if phase == :walk {
    "the slow walker is across"
  } else {
    "the next walk signal is in {wording.seconds(timing.cycle - seconds)}"
  }

  "{describe_phase(phase)}, and {walker}"
}
