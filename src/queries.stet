// What the routes and the rules ask of the stored data. A `spec fn` is for claims, and never runs.
// Where one looks like a query, it's kept apart so that one slip can't change both.
part of state

// These follow an id that's stored in another row.
pub fn State.joint(self, id: Str) -> Joint {
  @joints.get(id) else panic("a joint is never removed")
}

pub fn State.weld(self, id: Str) -> Weld { @welds.get(id) else panic("a weld is never removed") }

pub fn State.job(self, joint: Joint) -> Job {
  @jobs.get(joint.job) else panic("a job is never removed")
}

pub fn State.qualification(self, made: Claim) -> Qualification {
  @qualifications.get(made.qualification_key()) else panic("a qualification is never removed")
}

// The student's current qualifications.
pub fn State.held_by(self, student: Str, now: Moment) -> List<Held> {
  claim every one in result { @qualifications.row((student, one.id)) == one.qualification }
  claim every id: Text {
    if @qualifications.row((student, id)) is some(qualification)
        and qualification.status(now) is :current {
      result.has(Held { id, qualification })
    }
  }

  rows = @qualifications.all().under(student).to_list()
  prove every row in rows { row.0.0 == student and @qualifications.row(row.0) == row.1 }
  prove every id: Text {
    if @qualifications.row((student, id)) is some(held) { rows.has(((Text(student), id), held)) }
  }

  rows
    .filter(((_, qualification)) => qualification.status(now) is :current)
    .map((((_, id), qualification)) => Held { id, qualification })
}

// Whether any one of the student's qualifications clears them for the joint.
pub spec fn State.is_cleared(self, student: Str, joint: Joint, now: Moment) -> Bool {
  any id: Text {
    @qualifications.row((student, id)) is some(held) and held.clears(joint.features, now)
  }
}

// Whether none of the student's qualifications that clear the joint would lapse before that one.
pub spec fn State.lapses_first(
  self,
  student: Str,
  qualification: Str,
  joint: Joint,
  now: Moment,
) -> Bool {
  @qualifications.row((student, qualification)) is some(chosen) and every id: Text {
    if @qualifications.row((student, id)) is some(other) and other.clears(joint.features, now) {
      chosen.lapses_at() <= other.lapses_at()
    }
  }
}

// Whether the claim's qualification reaches those features, whatever its status.
pub fn State.is_in_range(self, made: Claim, features: Features) -> Bool {
  // The rule on corrections calls this and the next too, so it can't catch a slip in them.
  claim result
    == (@qualifications.row((made.student, made.qualification)) is some(held)
      and held.range.covers(features))

  @qualifications.get(made.qualification_key()) is some(held) and held.range.covers(features)
}

// A claim lasts only while its qualification is current. After that the joint is back on the board,
// with no change to its row.
pub fn State.live_claim(self, joint: Joint, now: Moment) -> Claim? {
  :claimed(made) = joint.stage else return none
  if @qualification(made).status(now) is :current { made } else { none }
}

pub fn State.is_on_board(self, joint: Joint, now: Moment) -> Bool {
  not @is_away(joint.job) and match joint.stage {
    :open => true
    :claimed(_) => @live_claim(joint, now) is none
    :welded(_) | :withdrawn => false
  }
}

// Whether the joint is in the workshop and still to be welded, and nobody has a claim on it that
// stands.
pub spec fn State.is_free(self, joint: Joint, now: Moment) -> Bool {
  if @has_gone(joint.job) { return false }
  joint.stage is :open
    or (joint.stage is :claimed(made)
      and @qualifications.row((made.student, made.qualification)) is some(held)
      and held.status(now) is not :current)
}

// Whether each of the joint's welds, failed or not, was made under a range that has those features.
pub fn State.welds_allow(self, joint: Str, features: Features) -> Bool {
  claim result == every id: Text {
    if @welds.row(id) is some(weld) and weld.joint == joint { @is_in_range(weld.made, features) }
  }

  welds = @welds.all_with_key(it => it.joint, joint).to_list()
  welds.all(((_, weld)) => @is_in_range(weld.made, features))
}

// Whether the joint has a weld, and each has a verdict. Only its latest can lack one, since a joint
// is welded again only after a failure.
pub fn State.is_inspected(self, joint: Str) -> Bool {
  // The rule on replacements calls this too, so it can't catch a slip here.
  claim result
    == ((any id: Text { @welds.row(id)?.joint == joint }) and every id: Text {
      if @welds.row(id) is some(weld) and weld.joint == joint { weld.verdict is not none }
    })

  welds = @welds.all_with_key(it => it.joint, joint).to_list()
  not welds.is_empty() and welds.all(((_, weld)) => weld.verdict is not none)
}

// Whether the weld is known to have been finished after all of its qualification's failing
// verdicts, of which there are `failures`.
pub fn State.follows_failures(self, id: Str, weld: Weld, failures: Size) -> Bool {
  // The sampling rule calls this too, so it can't catch a slip here.
  claim if failures == 0 { result }
  claim if failures > 0 and weld.failures_before is some(count) { result == (count == failures) }

  if failures == 0 { return true }
  if weld.failures_before is some(count) { return count == failures }

  // Saved times can't settle it, since the clock may have been set back. But ids are in order, and
  // a joint is welded again only after its failing verdict.
  @welds.all_with_key(it => it.student, weld.made.student).to_list().all(((other_id, other)) => {
    not other.has_failed()
      or other.made.qualification != weld.made.qualification
      or @welds.all_with_key(it => it.joint, other.joint).after(other_id).through(id).count() > 0
  })
}

// How many extra inspections are still waiting for a weld of the student's to be finished or
// return.
pub fn State.owed_by(self, student: Str) -> Size { @extras_owed.get(student) else 0 }

// A job's movements alternate, starting with a handover.
pub fn State.is_away(self, job: Str) -> Bool {
  claim result == @has_gone(job)

  @movements.count_under(job) % 2 == 1
}

// Claims use this form, since a proof doesn't know that `count_under` returns.
pub spec fn State.has_gone(self, job: Str) -> Bool { @movements.count_in(:under(job)) % 2 == 1 }

// The ids of all of the job's welds, oldest first.
pub fn State.welds_of(self, job: Str) -> List<Text> {
  claim every id: Text { result.has(id) == @is_weld_of(id, job) }

  joints = @joints.all_with_key(it => it.job, job).keys()
  var ids = List<Text>()
  for done, joint in joints {
    invariant every id: Text {
      ids.has(id) == (@welds.row(id) is some(weld) and joints[..done].has(weld.joint))
    }

    ids.append(@welds.all_with_key(it => it.joint, joint).keys())
  }

  ids.sorted()
}

pub spec fn State.is_weld_of(self, id: Str, job: Str) -> Bool {
  @welds.row(id) is some(weld) and @joints.row(weld.joint) is some(joint) and joint.job == job
}
