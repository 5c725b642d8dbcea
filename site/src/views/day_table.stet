// The three periods side by side, and what they add up to.
import fields
import extra/data_table { Column }
import ../model/day { Period, Setup }
import ../model/driver_hours { Cost, total }
import ../model/plan { today }
import ../model/street { home_signal }
import ../model/walkers { crossings_made, longest_wait_at_home }
import ../notes
import ../proposal
import ../viewing
import ../wording
import ./chart { Figure }
import ./columns { number_column, text_column }

// In pixels, with the figures of the worst jam.
const widest_table = 710.0

// A field that ends in `_today` is today's half of the one after it.
// The line of totals leaves out what doesn't add up.
pub data Line {
  period: Text,
  hours: Int,
  eastbound: Text = "",
  westbound: Text = "",
  cycle: Text = "",
  crossings_today: Text = "",
  crossings: Text = "",
  wait_today: Text = "",
  wait: Text = "",
  cost_today: Text,
  cost: Text,
}

pub Line is fields.Fields

fn line_for(period: Period, setup: Setup, cost: Cost) -> Line {
  Line {
    period: period.title,
    hours: period.hours,
    eastbound: setup.counts.eastbound.with_commas(),
    westbound: setup.counts.westbound.with_commas(),
    cycle: "{setup.plan.cycle} s",
    crossings_today: "{crossings_made(today, proposal.speed)}",
    crossings: "{crossings_made(setup.plan, proposal.speed)} of 4",
    wait_today: "{longest_wait_at_home(today)}",
    wait: "{longest_wait_at_home(setup.plan)} s",
    cost_today: wording.driver_hours(cost.today),
    cost: wording.driver_hours(cost.proposal),
  }
}

fn line_of_totals(cost: Cost) -> Line {
  Line {
    period: "Whole day",
    hours: Period.all.sum(period => period.hours),
    cost_today: wording.driver_hours(cost.today),
    cost: wording.driver_hours(cost.proposal),
  }
}

// The driver-hours come last, unless that could put them off the side of the screen.
fn columns_for(is_cramped: Bool) -> List<Column> {
  period = text_column("period", "Period")
  details: List<Column> = [
    number_column("hours", "Hours"),
    number_column("eastbound", "Eastbound cars an hour"),
    number_column("westbound", "Westbound cars an hour"),
    number_column("cycle", "Proposed cycle"),
    number_column("crossings", "Crossings where she beats traffic"),
    number_column("wait", "Longest wait to walk at {home_signal.short}"),
  ]
  costs: List<Column> = [
    number_column("cost_today", "Driver-hours today"),
    number_column("cost", "Driver-hours proposed"),
  ]
  if is_cramped { [period] + costs + details } else { [period] + details + costs }
}

pub view DayTable() {
  live columns = columns_for(viewing.axis.width < widest_table)
  live costs = Period.all.map(period => Cost(proposal.day.setup(period), period))
  live lines = Period.all.map(it => line_for(it, proposal.day.setup(it), @costs[Int(it)]))
    + [line_of_totals(total(@costs))]
  live rows = data_table.table(@lines, line => line.period, @columns)

  <Figure id="day" label="The whole day" note={notes.on_day(@costs)}>
    <div class="key"><p>"An arrow goes from today’s figure to the proposal’s."</p></div>
    <data_table.Table
      table={@rows}
      label="The whole day, by period"
      cards={false}
      class="day pin-first"
    >
      view cell(line, field) {
        text = @rows.cell_text(line, field)
        if text.is_empty() { return }
        match field {
          "crossings" => <Change before={line.crossings_today} after={text}/>
          "wait" => <Change before={line.wait_today} after={text}/>
          "cost_today" => <span class="today">{text}</span>
          "cycle" | "cost" => <span class="proposal">{text}</span>
          else => <span>{text}</span>
        }
      }
    </data_table.Table>
  </Figure>
}

view Change(before: Str, after: Str) {
  <span class="today">"{before} → "</span>
  <span class="proposal">{after}</span>
}
