// The three periods of the day, each with its own counts and its own proposed timing.
import ./counts { Count, Counts, morning_counts }
import ./plan { Plan }
import ./street { Direction }

pub table Period | title: Str | hours: Int | is_rush: Bool {
  morning        | "Morning"  | 2          | true
  midday         | "Midday"   | 6          | false
  evening        | "Evening"  | 2          | true
}

pub data Setup { plan: Plan, counts: Counts }

pub data Day { setups: [Setup; 3] }

// One timing all day, on the counts that the page opens with.
pub fn Day.new(plan: Plan) -> Day {
  setups = [
    Setup { plan, counts: morning_counts },
    Setup { plan, counts: Counts { eastbound: 400, westbound: 400 } },
    Setup { plan, counts: Counts { eastbound: 500, westbound: 780 } },
  ]
  Day { setups }
}

pub fn Day.setup(self, period: Period) -> read Setup { @setups[Int(period)] }

pub fn Day.set_plan(edit self, period: Period, take plan: Plan) {
  claim @setup(period) == Setup { plan, counts: (old self).setup(period).counts }
  claim every other: Period { other == period or @setup(other) == (old self).setup(other) }

  @setups[Int(period)].plan = plan
}

pub fn Day.set_count(edit self, period: Period, direction: Direction, count: Count) {
  spec before = (old self).setup(period)
  claim @setup(period).plan == before.plan
  claim every way: Direction {
    @setup(period).counts.stream(way).count
      == if way == direction { count } else { before.counts.stream(way).count }
  }
  claim every other: Period { other == period or @setup(other) == (old self).setup(other) }

  match direction {
    :eastbound => @setups[Int(period)].counts.eastbound = count
    :westbound => @setups[Int(period)].counts.westbound = count
  }
}
