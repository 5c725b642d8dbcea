// The three periods side by side, and what they add up to.
import fields
import extra/data_table { Column }
import ../model/day { Period, Setup }
import ../model/driver_hours { Cost, total }
import ../model/plan { today }
import ../model/street { home_signal }
import ../model/walkers { longest_wait, stranded_at }
import ../notes
import ../proposal
import ../viewing
import ../wording
import ./chart { Figure }
import ./timing_sheet { number_column }

// In pixels, with the figures of the worst jam.
const widest_table = 710.0

// `crossings` and `wait` are the proposal's. The line of totals leaves out what doesn't add up.
pub data Line {
  period: Text,
  hours: Int,
  eastbound: Text = "",
  westbound: Text = "",
  cycle: Text = "",
  crossings: Text = "",
  wait: Text = "",
  cost_today: Text,
  cost: Text,
}

pub Line is fields.Fields

fn line_for(period: Period, setup: Setup, cost: Cost) -> Line {
  Line {
    period: period.title,
    hours: period.hours,
    eastbound: setup.counts.eastbound.with_commas(),
    westbound: setup.counts.westbound.with_commas(),
    cycle: "{setup.plan.cycle} s",
    crossings: "{4 - stranded_at(setup.plan, proposal.speed).size} of 4",
    wait: "{longest_wait(setup.plan.timing(home_signal))} s",
    cost_today: wording.driver_hours(cost.today),
    cost: wording.driver_hours(cost.proposal),
  }
}

fn line_of_totals(cost: Cost) -> Line {
  Line {
    period: "Whole day",
    hours: Period.all.sum(period => period.hours),
    cost_today: wording.driver_hours(cost.today),
    cost: wording.driver_hours(cost.proposal),
  }
}

// The driver-hours come last, unless that could put them off the side of the screen.
fn columns_for(is_cramped: Bool) -> List<Column> {
  period = data_table.column("period", "Period", sortable: false)
  details: List<Column> = [
    number_column("hours", "Hours"),
    number_column("eastbound", "Eastbound cars an hour"),
    number_column("westbound", "Westbound cars an hour"),
    number_column("cycle", "Proposed cycle"),
    number_column("crossings", "Crossings where she beats traffic"),
    number_column("wait", "Longest wait to walk at {home_signal.short}"),
  ]
  costs: List<Column> = [
    number_column("cost_today", "Driver-hours today"),
    number_column("cost", "Driver-hours proposed"),
  ]
  if is_cramped { [period] + costs + details } else { [period] + details + costs }
}

pub view DayTable() {
  live columns = columns_for(viewing.axis.width < widest_table)
  live costs = Period.all.map(period => Cost(proposal.day.setup(period), period))
  live lines = Period.all.map(it => line_for(it, proposal.day.setup(it), @costs[Int(it)]))
    + [line_of_totals(total(@costs))]
  live rows = data_table.table(@lines, line => line.period, @columns)

  <Figure id="day" label="The whole day" note={notes.on_day(@costs)}>
    <div class="key"><p>"An arrow goes from today’s figure to the proposal’s."</p></div>
    <data_table.Table
      table={@rows}
      label="The whole day, by period"
      cards={false}
      class="day pin-first"
    >
      view cell(line, field) {
        text = @rows.cell_text(line, field)
        if not text.is_empty() { <Cell field={field} text={text}/> }
      }
    </data_table.Table>
  </Figure>
}

view Cell(field: Str, text: Str) {
  if field == "crossings" {
    <span class="today">"{4 - stranded_at(today, proposal.speed).size} → "</span>
  } else if field == "wait" {
    <span class="today">"{longest_wait(today.timing(home_signal))} → "</span>
  }
  <span
    class.today={field == "cost_today"}
    class.proposal={field is "cycle" | "crossings" | "wait" | "cost"}
  >
    {text}
  </span>
}
