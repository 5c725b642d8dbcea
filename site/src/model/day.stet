// The three periods of the day, each with its own counts and its own proposed timing.
import ./counts { Count, Counts }
import ./plan { Plan }
import ./street { Direction }
import ./traffic { has_jam, jammed_at }
import ./walkers { Speed, can_catch, catches_only_latecomers, stranded_at, strands }

pub table Period | title: Str | hours: Int {
  morning        | "Morning"  | 2
  midday         | "Midday"   | 6
  evening        | "Evening"  | 2
}

pub table opening_counts(period: Period) -> Counts {
  :morning => Counts { eastbound: 720, westbound: 450 }
  :midday  => Counts { eastbound: 400, westbound: 400 }
  :evening => Counts { eastbound: 500, westbound: 780 }
}

pub data Setup { plan: Plan, counts: Counts }

pub data Day { setups: [Setup; 3] }

// One timing all day, on the counts that the page opens with.
pub fn Day.new(plan: Plan) -> Day {
  setups = [
    Setup { plan, counts: opening_counts(:morning) },
    Setup { plan, counts: opening_counts(:midday) },
    Setup { plan, counts: opening_counts(:evening) },
  ]
  Day { setups }
}

pub fn Day.setup(self, period: Period) -> read Setup { @setups[Int(period)] }

pub fn Day.set_plan(edit self, period: Period, take plan: Plan) {
  claim @setup(period) == Setup { plan, counts: (old self).setup(period).counts }
  claim every other: Period { other == period or @setup(other) == (old self).setup(other) }

  @setups[Int(period)].plan = plan
}

pub fn Day.set_count(edit self, period: Period, direction: Direction, count: Count) {
  spec before = (old self).setup(period)
  claim @setup(period).plan == before.plan
  claim every way: Direction {
    @setup(period).counts.stream(way).count
      == if way == direction { count } else { before.counts.stream(way).count }
  }

  claim every other: Period { other == period or @setup(other) == (old self).setup(other) }

  match direction {
    :eastbound => @setups[Int(period)].counts.eastbound = count
    :westbound => @setups[Int(period)].counts.westbound = count
  }
}

// The periods in which the proposal strands a slow walker, those in which it only catches her if
// she sets off late in a walk signal, and those in which it jams.
pub data Troubles { stranding: List<Period>, catching: List<Period>, jamming: List<Period> }

pub fn Day.troubles_outside(self, shown: Period, speed: Speed) -> Troubles {
  claim every period: Period {
    result.stranding.has(period) == (period != shown and strands(@setup(period).plan, speed))
  }

  // No period in which she can be caught is left out, and none is listed as both.
  claim every period: Period {
    (result.stranding.has(period) or result.catching.has(period))
      == (period != shown and can_catch(@setup(period).plan, speed))
  }

  claim every period: Period {
    not (result.stranding.has(period) and result.catching.has(period))
  }

  claim every period: Period {
    setup = @setup(period)
    result.jamming.has(period) == (period != shown and has_jam(setup.plan, setup.counts))
  }

  others = Period.all.filter(period => period != shown)
  Troubles {
    stranding: others.filter(it => not stranded_at(@setup(it).plan, speed).is_empty()),
    catching: others.filter(it => catches_only_latecomers(@setup(it).plan, speed)),
    jamming: others.filter(it => not jammed_at(@setup(it).plan, @setup(it).counts).is_empty()),
  }
}
