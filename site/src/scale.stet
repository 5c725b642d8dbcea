// The time axis that the three charts share, in pixels.
import ./model/lane { horizon }

pub const left = 64.0
const right_margin = 16.0

pub type Second = Int where 0 <= it <= horizon

pub data Scale { width: F64 }

// The charts are drawn at about the size that app.css shows them, so that their labels stay
// readable on a phone.
pub fn for_window(width: Int) -> Scale {
  room = if width >= 1000 { width - 380 } else { width - 32 }
  Scale { width: F64(room.clamp(300, 980)) }
}

pub fn Scale.is_narrow(self) -> Bool { @width < 600.0 }

pub fn Scale.right(self) -> F64 { @width - right_margin }

pub fn Scale.per_second(self) -> F64 { (@right() - left) / F64(horizon) }

pub fn Scale.exact_x(self, second: F64) -> F64 { left + second * @per_second() }

pub fn Scale.x(self, second: Int) -> F64 { @exact_x(F64(second)) }

pub fn Scale.second_at(self, x: F64) -> Second {
  ((x - left) / @per_second()).round().to_int_clamped(0, horizon)
}

expect [0.0, 64.9, 65.1, 264.0, 800.0].map(x => for_window(1180).second_at(x))
  == [0, 0, 1, 100, 360]
