// What a period costs drivers, and what a whole day does.
import ./counts { Counts, seconds_an_hour }
import ./day { Period, Setup }
import ./hour { total_wait }
import ./plan { Plan, today }
import ./traffic { has_jam, jammed_at, rounded }

// A jam can go on growing after the one hour that's modeled, so its figure is only a lower bound.
pub data DriverHours { tenths: Int, is_jammed: Bool }

pub data Cost { today: DriverHours, proposal: DriverHours }

// The hour's wait both ways, times the period's hours, to the nearest 360 seconds with halves up.
spec fn DriverHours.are_for(self, plan: Plan, counts: Counts, period: Period) -> Bool {
  wait = total_wait(plan, counts.stream(:eastbound)) + total_wait(plan, counts.stream(:westbound))
  -180 <= wait * period.hours - @tenths * 360 < 180 and @is_jammed == has_jam(plan, counts)
}

fn DriverHours.new(plan: Plan, counts: Counts, period: Period) -> DriverHours {
  claim result.are_for(plan, counts, period)

  wait = total_wait(plan, counts.stream(:eastbound)) + total_wait(plan, counts.stream(:westbound))
  DriverHours {
    tenths: rounded(wait * period.hours, seconds_an_hour / 10),
    is_jammed: not jammed_at(plan, counts).is_empty(),
  }
}

pub fn Cost.new(setup: Setup, period: Period) -> Cost {
  // Both timings get the same cars.
  claim result.today.are_for(today, setup.counts, period)
  claim result.proposal.are_for(setup.plan, setup.counts, period)

  Cost {
    today: DriverHours(today, setup.counts, period),
    proposal: DriverHours(setup.plan, setup.counts, period),
  }
}

// Adds up figures that are already rounded, so that the table adds up as it's printed.
pub fn total(costs: [Cost]) -> Cost {
  Cost { today: add_up(costs.map(it => it.today)), proposal: add_up(costs.map(it => it.proposal)) }
}

fn add_up(rows: [DriverHours]) -> DriverHours {
  DriverHours { tenths: rows.sum(row => row.tenths), is_jammed: rows.any(row => row.is_jammed) }
}
