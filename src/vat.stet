// One vat's record and its rules. R1 to R6 and P1 to P3 are the lines of SPEC.md.
import ./reply { Reply }

pub type Ph = Int where 0 <= it <= 1400           // in hundredths
pub type Temperature = Int where 0 <= it <= 1000  // in tenths of a degree Celsius
pub type Period = Int where 1 <= it <= 86_400     // in seconds

pub data Limits {
  ph_low: Ph,
  ph_high: Ph,
  temperature_low: Temperature,
  temperature_high: Temperature,
  hold: Period,
  gap: Period,
} where ph_low <= ph_high and temperature_low <= temperature_high

pub type Vat { limits: Limits }

pub fn Vat.new(limits: Limits) -> Vat { Vat { limits } }

pub fn Vat.status(self) -> Reply { :status(:waiting, 0) }
