// What a plan does to drivers: the figures that the charts and their notes are drawn from.
import ./capacity { shortfall }
import ./counts { Counts, Stream, seconds_an_hour }
import ./hour { blocked_stops, holds_a_car, the_hour_follows_only_the_greens, total_wait }
import ./lane { Lane, horizon }
import ./plan { Plan }
import ./stop_line { cars_per_green }
import ./street { Direction, Signal, drive_between }
import ./trace { Trace, traces }

// One direction's traffic. `queues` has each signal's queue at each second of the charts, and
// `total_delay` covers the whole hour.
pub data Flow { lane: Lane, traces: List<Trace>, queues: List<List<Int>>, total_delay: Int }

pub data Traffic { plan: Plan, counts: Counts, eastbound: Flow, westbound: Flow }

pub data Peak { signal: Signal, cars: Int }

// A signal that is sent more cars than its green can pass.
pub data Overload { signal: Signal, cars_per_green: Int, extra_cars_an_hour: Int }

// Why one direction's traffic backs up: the signals that are overloaded, or else those whose queues
// fill the blocks before them. Both are in the order that a driver gets there.
pub type Jam = short_greens(List<Overload>) | full_blocks(List<Signal>)

// The jams of both directions together. `signals` are where traffic backs up, from west to east.
pub data Jams { signals: List<Signal>, has_short_green: Bool }

// A car that leaves the first signal in the `seconds` from `start` meets only greens.
pub data Band { start: Int, seconds: Int }

spec fn Flow.obeys(self, plan: Plan, stream: Stream) -> Bool {
  @lane.stream == stream
    and @total_delay == total_wait(plan, stream)
    and every signal: Signal { @lane.line_at(signal).timing == plan.timing(signal) }
}

fn Flow.new(plan: Plan, stream: Stream) -> Flow {
  claim result.obeys(plan, stream)
  claim every signal: Signal {
    every second in 0..=horizon {
      result.queues[Int(signal)][second] == result.lane.line_at(signal).queue_at(second)
    }
  }

  lane = Lane(plan, stream)
  queues = Signal.all.map(signal => {
    line = lane.line_at(signal)
    List.filled_by(horizon + 1, second => line.queue_at(second))
  })

  Flow { traces: traces(lane), queues, lane, total_delay: total_wait(plan, stream) }
}

pub fn Flow.peak_at(self, signal: Signal) -> Peak {
  Peak { signal, cars: @queues[Int(signal)].max() else 0 }
}

pub fn Flow.peak(self) -> Peak { highest(Signal.all.map(signal => @peak_at(signal))) }

// Whether a signal's last green in the charts leaves more cars behind than its first.
pub fn Flow.visibly_worsens(self, signal: Signal) -> Bool {
  line = @lane.line_at(signal)
  ends = line.timing.starts_between(:yellow, 1, horizon)
  line.left_behind(ends[ends.size - 1]) > line.left_behind(ends[0])
}

pub fn Flow.average_delay(self) -> Int { rounded(@total_delay, @lane.stream.count) }

pub fn Traffic.new(plan: Plan, counts: Counts) -> Traffic {
  claim result.plan == plan and result.counts == counts
  claim every direction: Direction { result.flow(direction).obeys(plan, counts.stream(direction)) }

  Traffic {
    plan,
    counts,
    eastbound: Flow(plan, counts.stream(:eastbound)),
    westbound: Flow(plan, counts.stream(:westbound)),
  }
}

pub fn Traffic.flow(self, direction: Direction) -> read Flow {
  if direction == :eastbound { @eastbound } else { @westbound }
}

pub fn Traffic.peak(self) -> Peak { highest([@eastbound.peak(), @westbound.peak()]) }

// The mean over every driver, so the busier direction counts for more.
pub fn Traffic.average_delay(self) -> Int {
  cars = @counts.eastbound + @counts.westbound
  rounded(@eastbound.total_delay + @westbound.total_delay, cars)
}

fn highest(peaks: [Peak]) -> Peak { peaks.max_by(peak => peak.cars) else panic("no peaks") }

pub fn rounded(total: Int, count: Int) -> Int { (2 * total + count).floor_div(2 * count) }

// A signal is only sent what the ones before it let through. Flows are counted here as cars an hour
// times the cycle, which is always a whole number.
pub fn overloads(plan: Plan, stream: Stream) -> List<Overload> {
  claim result.is_empty() == Signal.all.all(signal => shortfall(plan.timing(signal), stream) <= 0)
  claim every overload in result { shortfall(plan.timing(overload.signal), stream) > 0 }

  var found = List<Overload>()
  var sent: Int = stream.count * plan.cycle
  for signal in stream.direction.route() {
    cars = cars_per_green(plan.timing(signal))
    passed = cars * seconds_an_hour
    if passed >= sent { continue }
    extra_cars_an_hour = rounded(sent - passed, plan.cycle)
    found.push(Overload { signal, cars_per_green: cars, extra_cars_an_hour })
    sent = passed
  }

  found
}

// The other signals whose greens pass fewer cars than enter the street. They only keep up because
// one before them doesn't.
pub fn next_to_back_up(plan: Plan, stream: Stream) -> List<Signal> {
  claim every signal: Signal {
    is_overloaded = overloads(plan, stream).any(overload => overload.signal == signal)
    result.has(signal) == (shortfall(plan.timing(signal), stream) > 0 and not is_overloaded)
  }

  overloaded = overloads(plan, stream)
  stream.direction.route().filter(signal => {
    is_short = cars_per_green(plan.timing(signal)) * seconds_an_hour < stream.count * plan.cycle
    is_short and not overloaded.any(overload => overload.signal == signal)
  })
}

spec fn has_a_shortfall(plan: Plan, stream: Stream) -> Bool {
  Signal.all.any(signal => shortfall(plan.timing(signal), stream) > 0)
}

// Whether a green is too short, or a full block holds one of the hour's cars on a green.
spec fn backs_up(plan: Plan, stream: Stream) -> Bool {
  has_a_shortfall(plan, stream) or any stop in 0..3 { holds_a_car(plan, stream, stop) }
}

pub spec fn has_jam(plan: Plan, counts: Counts) -> Bool {
  backs_up(plan, counts.stream(:eastbound)) or backs_up(plan, counts.stream(:westbound))
}

// Setting a hand keeps the greens, so it neither makes a jam nor clears one.
pub proof fn jams_follow_only_the_greens(a: Plan, b: Plan, counts: Counts) {
  require a.has_greens_of(b)
  claim has_jam(a, counts) == has_jam(b, counts)

  the_hour_follows_only_the_greens(a, b, counts.stream(:eastbound))
  the_hour_follows_only_the_greens(a, b, counts.stream(:westbound))
}

// A full block is only looked for if no green is too short.
pub fn find_jam(plan: Plan, stream: Stream) -> Jam? {
  claim (result is none) == not backs_up(plan, stream)
  claim (result is some(:short_greens(_))) == has_a_shortfall(plan, stream)
  claim signals_in(result).is_empty() == (result is none)

  overloaded = overloads(plan, stream)
  if not overloaded.is_empty() { return Jam.short_greens(overloaded) }
  filling = blocked_stops(plan, stream).map(stop => stream.direction.route()[stop + 1])
  if filling.is_empty() { none } else { Jam.full_blocks(filling) }
}

fn signals_in(jam: Jam?) -> List<Signal> {
  match jam {
    none => []
    some(:short_greens(overloaded)) => overloaded.map(overload => overload.signal)
    some(:full_blocks(signals)) => signals
  }
}

// Where one direction's traffic backs up, in the order that a driver gets there.
pub fn jams_along(plan: Plan, stream: Stream) -> List<Signal> {
  claim result.is_empty() == not backs_up(plan, stream)

  signals_in(find_jam(plan, stream))
}

pub fn Jams.new(plan: Plan, counts: Counts) -> Jams {
  claim result.signals.is_empty() == not has_jam(plan, counts)
  claim result.has_short_green == any way: Direction { has_a_shortfall(plan, counts.stream(way)) }

  east = find_jam(plan, counts.stream(:eastbound))
  west = find_jam(plan, counts.stream(:westbound))
  (eastbound, westbound) = (signals_in(east), signals_in(west))
  signals = Signal.all.filter(signal => eastbound.has(signal) or westbound.has(signal))
  prove eastbound.is_empty() or signals.has(eastbound[0])
  prove westbound.is_empty() or signals.has(westbound[0])
  Jams {
    signals,
    has_short_green: east is some(:short_greens(_)) or west is some(:short_greens(_)),
  }
}

pub fn jammed_at(plan: Plan, counts: Counts) -> List<Signal> {
  claim result.is_empty() == not has_jam(plan, counts)

  Jams(plan, counts).signals
}

// The widest green band, on an empty street.
pub fn green_band(plan: Plan, direction: Direction) -> Band {
  first = plan.timing(direction.route()[0])
  var widest = Band { start: first.offset, seconds: 0 }
  var run = 0
  for second in first.offset..first.offset + first.green {
    is_clear = Signal.all.all(
      signal => plan.timing(signal).is_green(second + drive_between(first.signal, signal))
    )
    run = if is_clear { run + 1 } else { 0 }
    if run > widest.seconds { widest = Band { start: second + 1 - run, seconds: run } }
  }

  widest
}
