// A skill that one passed test piece has shown, and how long it stays current.
import ./ranges { Features, Range }
import ./sampling { Policy, Results }

pub type LapseDays = Int where 1 <= it <= 3_650

// `last_used` is when its test piece was passed, or when a weld was last finished under it.
pub data Qualification {
  range: Range,
  lapse_days: LapseDays,
  inspection: Policy,
  last_used: Moment,
  results: Results = Results {},
}

pub type Status = current | lapsed

pub fn Qualification.lapses_at(self) -> Moment { @last_used + 24h * @lapse_days }

pub fn Qualification.status(self, now: Moment) -> Status {
  if now >= @lapses_at() { :lapsed } else { :current }
}

// Whether this one qualification lets its holder weld the joint.
pub fn Qualification.clears(self, joint: Features, now: Moment) -> Bool {
  claim result == (@range.covers(joint) and now < @last_used + 24h * @lapse_days)

  @status(now) is :current and @range.covers(joint)
}

pub data Held { id: Text, qualification: Qualification }

// Of the qualifications that each clear the joint alone, returns the one that would lapse first,
// since welding under it keeps it current.
pub fn choose(held: [Held], joint: Features, now: Moment) -> Held? {
  claim (result is not none) == held.any(one => one.qualification.clears(joint, now))
  claim if result is some(chosen) {
    held.has(chosen) and chosen.qualification.clears(joint, now) and every one in held {
      if one.qualification.clears(joint, now) {
        chosen.qualification.lapses_at() <= one.qualification.lapses_at()
      }
    }
  }

  held
    .filter(one => one.qualification.clears(joint, now))
    .min_by(one => one.qualification.lapses_at())
}
