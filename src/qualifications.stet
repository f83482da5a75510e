// A skill that one passed test piece has shown, and how long it stays current.
import ./ranges { Features, Range }
import ./sampling { Policy, Results }

pub type LapseDays = Int where 1 <= it <= 3_650

// `last_used` is when its test piece was passed, or when a weld was last finished under it.
pub data Qualification {
  range: Range,
  lapse_days: LapseDays,
  inspection: Policy,
  last_used: Moment,
  results: Results = Results {},
  revoked_at: Moment? = none,
  is_replaced: Bool = false,
}

pub type Status = current | lapsed | suspended | revoked | replaced

const failures_to_suspend = 2

pub fn Qualification.lapses_at(self) -> Moment { @last_used + 24h * @lapse_days }

pub fn Qualification.is_suspended(self) -> Bool { @results.failures >= failures_to_suspend }

pub fn Qualification.status(self, now: Moment) -> Status {
  // Several rules call this too, so they can't catch a slip here.
  claim (result is :current)
    == (now < @last_used + 24h * @lapse_days
      and @results.failures < 2
      and @revoked_at is none
      and not @is_replaced)
  claim (result is :suspended) == (@results.failures >= 2)
  claim (result is :revoked) == (@results.failures < 2 and @revoked_at is not none)
  claim (result is :replaced) == (@results.failures < 2 and @revoked_at is none and @is_replaced)

  if @is_suspended() { return :suspended }
  if @revoked_at is not none { return :revoked }
  if @is_replaced { return :replaced }
  if now >= @lapses_at() { :lapsed } else { :current }
}

// Whether this one qualification lets its holder weld the joint.
pub fn Qualification.clears(self, joint: Features, now: Moment) -> Bool {
  claim result
    == (@range.covers(joint)
      and now < @last_used + 24h * @lapse_days
      and @results.failures < 2
      and @revoked_at is none
      and not @is_replaced)

  @status(now) is :current and @range.covers(joint)
}

// A second failure suspends a qualification, and a first doesn't. No pass changes its status.
pub proof fn second_failure_suspends(held: Qualification, now: Moment) {
  require held.results.failures < 1 << 48  // Each failure is a stored weld.
  claim Qualification { ..held, results: held.results.after_failure() }.status(now)
    == if held.results.failures == 0 { held.status(now) } else { :suspended }
  claim Qualification { ..held, results: held.results.after_pass(held.inspection) }.status(now)
    == held.status(now)
}

pub data Held { id: Text, qualification: Qualification }

// Of the qualifications that each clear the joint alone, returns the one that would lapse first,
// since welding under it keeps it current.
pub fn choose(held: [Held], joint: Features, now: Moment) -> Held? {
  claim (result is not none) == held.any(one => one.qualification.clears(joint, now))
  claim if result is some(chosen) {
    held.has(chosen) and chosen.qualification.clears(joint, now) and every one in held {
      if one.qualification.clears(joint, now) {
        chosen.qualification.lapses_at() <= one.qualification.lapses_at()
      }
    }
  }

  held
    .filter(one => one.qualification.clears(joint, now))
    .min_by(one => one.qualification.lapses_at())
}
