// Helpers for any test that names times or draws zones.
import ./ship_time { Instant }

pub fn instant(text: Str) -> Instant { ship_time.parse_instant(text) else panic("not a time") }

// A zone of whole hours.
pub type ZoneHours = Int where -14 <= it <= 14
