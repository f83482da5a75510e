// A skill that one passed test piece has shown, and how long it stays current.
import ./ranges { Range }

pub type LapseDays = Int where 1 <= it <= 3_650

// `last_used` is when its test piece was passed, or when a weld was last finished under it.
pub data Qualification { range: Range, lapse_days: LapseDays, last_used: Moment }

pub type Status = current | lapsed

pub fn Qualification.lapses_at(self) -> Moment { @last_used + 24h * @lapse_days }

pub fn Qualification.status(self, now: Moment) -> Status {
  if now >= @lapses_at() { :lapsed } else { :current }
}
