// Helpers for any test that names times or draws zones.
import ./ship_time { Instant }

pub fn instant(text: Str) -> Instant { ship_time.parse_instant(text) else panic("not a time") }

// A zone of whole hours.
pub type ZoneHours = Int where -14 <= it <= 14

// Hours into a voyage: within its first day, and within its first three.
pub type Hour = Int where 0 <= it <= 24
pub type OrderHour = Int where 0 <= it <= 72
