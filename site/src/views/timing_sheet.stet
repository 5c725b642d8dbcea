// Every phase of both plans, for the council's papers.
import fields
import extra/data_table
import ../model/day { Period }
import ../model/plan { Plan, today }
import ../model/street { Signal }
import ../model/walkers { longest_wait, outcome }
import ../notes { Note }
import ../proposal { Side }
import ../wording
import ./chart { Figure }
import ./columns { number_column, text_column }

pub data Line {
  signal: Text,
  side: Side,
  green: Int,
  clearing: Int,
  walk: Int,
  flashing: Int,
  side_clearing: Int,
  cycle: Int,
  offset: Int,
  wait: Int,
  margin: Text,
}

pub Line is fields.Fields

const note = Note {
  headline: "Where every second goes",
  sentences: [
    "Each signal’s phases add up to the shared cycle. The three marked * are clearance intervals,",
    "which empty the junction and are never shorter than today’s. Only the flashing hand can be",
    "made longer.",
  ],
}

fn line_for(signal: Signal, side: Side, proposed: Plan) -> Line {
  timing = side.pick(today, proposed).timing(signal)
  Line {
    signal: signal.short,
    side,
    green: timing.green,
    clearing: timing.length(:yellow) + timing.length(:all_red),
    walk: timing.walk,
    flashing: timing.length(:flashing),
    side_clearing: timing.length(:side_yellow) + timing.length(:side_all_red),
    cycle: timing.cycle,
    offset: timing.offset,
    wait: longest_wait(timing),
    margin: wording.margin(outcome(timing, proposal.speed)),
  }
}

// The screen has the sheet for the period shown, and paper has all three.
pub view TimingSheet() {
  <Figure id="sheet" label="The timing sheet" note={note}>
    for period in Period.all {
      <div class="period-sheet" class.paper-only={period != proposal.period}>
        <h3>{period.title}</h3>
        <Timings period={period} proposed={proposal.day.setup(period).plan}/>
      </div>
    }
  </Figure>
}

view Timings(period: Period, proposed: Plan) {
  live columns = [
    text_column("signal", "Signal"),
    number_column("green", "Green"),
    number_column("clearing", "Yellow, red*"),
    number_column("walk", "Walk"),
    number_column("flashing", "Flashing*"),
    number_column("side_clearing", "Side yellow, red*"),
    number_column("cycle", "Cycle"),
    number_column("offset", "Offset"),
    number_column("wait", "Wait to walk"),
    text_column("margin", "Slow walker"),
  ]
  live lines = Signal.all.flat_map(signal => Side.all.map(side => line_for(signal, side, proposed)))
  live sheet = data_table.table(@lines, line => "{line.signal}-{line.side.name}", @columns)

  <data_table.Table
    table={@sheet}
    label="{period.title} timings, in seconds"
    cards={false}
    class="sheet pin-first"
  >
    view cell(line, field) {
      <span class={line.side.name}>
        {@sheet.cell_text(line, field)}
        if field == "signal" { ", {line.side.name}" }
      </span>
    }
  </data_table.Table>
}
