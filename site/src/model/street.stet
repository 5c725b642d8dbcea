// Linden Avenue, an invented street that runs from west to east through four signals.

// Traffic moves at 30 mph.
pub const feet_per_second = 44

// `drive` is how many seconds a car takes to get here from Mill Street, if nothing stops it.
// `width` is the length of the crosswalk over the avenue, in feet.
// `todays_hand` is how many seconds the flashing hand lasts there now. No plan may shorten it.
pub table Signal | title: Str      | short: Str | drive: Int | width: Int | todays_hand: Int {
  mill           | "Mill Street"   | "Mill"     | 0          | 44         | 6
  orchard        | "Orchard Lane"  | "Orchard"  | 24         | 72         | 13
  market         | "Market Street" | "Market"   | 52         | 60         | 10
  quarry         | "Quarry Road"   | "Quarry"   | 76         | 40         | 5
}

// The retirement home's residents cross here.
pub const home_signal = Signal.orchard

pub table Direction | title: Str {
  eastbound         | "Eastbound"
  westbound         | "Westbound"
}

// How far east of Mill Street the signal is.
pub fn Signal.feet(self) -> Int { @drive * feet_per_second }

pub fn drive_between(a: Signal, b: Signal) -> Int { (a.drive - b.drive).abs() }

// The signals, in the order that a driver meets them.
pub fn Direction.route(self) -> [Signal; 4] {
  match self {
    :eastbound => [:mill, :orchard, :market, :quarry]
    :westbound => [:quarry, :market, :orchard, :mill]
  }
}
