// The plans that several tests start from. Their numbers are written out, so that they don't follow
// a slip in today's timing or in a preset.
import ./counts { Counts }
import ./day { Day, Setup }
import ./plan { Offset, Plan, Setting, Walk }
import ./timing { Cycle }

// The walks and offsets go from west to east, and the hands are today's.
pub fn plan_of(cycle: Cycle, walks: [Walk; 4], offsets: [Offset; 4] = [0; 4]) -> Plan {
  var settings = [Setting { walk: 7, offset: 0 }; 4]
  for at in 0..4 {
    settings[at] = Setting { walk: walks[at], offset: offsets[at] }
  }

  Plan { cycle, settings }
}

pub const todays_timing = plan_of(60, walks: [15, 7, 10, 15], offsets: [0, 24, 52, 16])

// Quick fix and the Morning's Full retiming, at 2.5 feet a second.
pub const quick_timing = plan_of(60, walks: [15, 19, 17, 15], offsets: [0, 24, 52, 16])
pub const retimed = plan_of(80, walks: [15, 19, 17, 15], offsets: [0, 8, 39, 48])

// Today's timing, with only 10 seconds of green at Mill Street.
pub const jam_at_mill = plan_of(60, walks: [33, 7, 10, 15], offsets: [0, 24, 52, 16])

// The longest cycle, with only 10 seconds of green at Orchard Lane.
pub const jam_at_orchard = plan_of(120, walks: [7, 120, 7, 7])

// Every green is long enough for 780 eastbound cars an hour, but Quarry Road's queue fills its
// block.
pub const full_block_at_quarry = plan_of(120, walks: [52, 42, 48, 53], offsets: [27, 28, 78, 55])

// A cycle so short that it has squeezed every walk and wrapped every offset.
pub const all_squeezed = plan_of(50, walks: [60; 4], offsets: [70, 80, 90, 110])

// The longest cycle with the shortest greens, and then that all day on the largest counts.
pub const worst_jam = plan_of(120, walks: [120; 4])

pub const worst_day = Day {
  setups: [Setup { plan: worst_jam, counts: Counts { eastbound: 1000, westbound: 1000 } }; 3],
}
