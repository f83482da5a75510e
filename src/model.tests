// Compares the workshop with a plain model of SPEC.md and NOTES.md, over a random term's work. The
// model keeps only lists of what happened, and calls none of the code that it checks.
import random
import ./board
import ./job_views
import ./jobs { NewJoint }
import ./joints { Correction }
import ./progress
import ./ranges { Features, Millimeters, Piece, Position, Process, Reach }
import ./sampling { Level, Policy }
import ./state { Name, Outcome, Standard }
import ./workshop { flat_6mm, flat_mag, Workshop }

// A standard. A pass qualifies for its own process, for flat and its own position, and from half
// its thickness to `widest` times that. `percents` has the reduced, normal and tightened rates.
data Terms {
  process: Process,
  position: Position,
  widest: Int,
  days: Int,
  percents: List<Int>,
  run: Int,
  extras: Int,
}

data Defined { id: Text, terms: Terms, is_retired: Bool = false }

// `first_to_count` is how many welds there were at its latest failure. If one of those passes
// afterward, it's left out of `verdicts`.
data Skill {
  id: Text,
  student: Text,
  standard: Text,
  terms: Terms,
  mm: Int,
  used: Moment,
  verdicts: List<Outcome> = [],
  first_to_count: Size = 0,
  is_revoked: Bool = false,
  is_replaced: Bool = false,
}

// `skill` and `holder` are positions in the list of skills, and `task` in the list of tasks. A job
// is taken in with one task, whose position is its `job`. Any others are replacements.
data Task {
  id: Text,
  job: Size,
  label: Name = "Hinge",
  processes: List<Process>,
  positions: List<Position>,
  mms: List<Int>,
  holder: Size? = none,
  is_withdrawn: Bool = false,
  is_away: Bool = false,
}

data Done { id: Text, task: Size, skill: Size, reason: Text?, outcome: Outcome? = none }

data Model {
  standards: List<Defined> = [],
  skills: List<Skill> = [],
  tasks: List<Task> = [],
  welds: List<Done> = [],
}

fn Skill.ends(self) -> Moment { @used + 24h * @terms.days }

fn Skill.status(self, now: Moment) -> Text {
  if @verdicts.count(outcome => outcome is :failed) >= 2 { return "suspended" }
  if @is_revoked { return "revoked" }
  if @is_replaced { return "replaced" }
  if now < @ends() { "current" } else { "lapsed" }
}

fn Skill.is_current(self, now: Moment) -> Bool { @status(now) == "current" }

fn Skill.covers(self, task: Task) -> Bool {
  task.processes.all(process => process == @terms.process)
    and task.positions.all(position => position is :flat or position == @terms.position)
    and task.mms.all(mm => @mm <= mm * 2 and mm <= @mm * @terms.widest)
}

fn Skill.percent(self) -> Int {
  last_failure = @verdicts.find_last_where(outcome => outcome is :failed)
  (start, passes) = if last_failure is some(at) {
    (2, @verdicts.size - at - 1)
  } else {
    (1, @verdicts.size)
  }

  @terms.percents[max(start - passes / @terms.run, 0)]
}

fn Model.best_skill(self, student: Str, task: Task, now: Moment) -> Size? {
  var best: Size? = none
  for at, skill in @skills {
    if skill.student != student or not skill.is_current(now) or not skill.covers(task) { continue }
    if best is some(other) and @skills[other].ends() <= skill.ends() { continue }
    best = at
  }

  best
}

// The task's weld that hasn't failed.
fn Model.good_weld(self, task: Size) -> Done? {
  @welds.first_where(weld => weld.task == task and weld.outcome is not some(:failed))
}

fn Model.status(self, task: Size, now: Moment) -> Text {
  if @tasks[task].is_withdrawn { return "withdrawn" }
  if @tasks[task].holder is some(skill) and @skills[skill].is_current(now) { return "claimed" }
  if @good_weld(task) is none { "open" } else { "welded" }
}

fn Model.is_free(self, task: Size, now: Moment) -> Bool {
  @status(task, now) == "open" and not @tasks[task].is_away
}

// The one task that's still wanted in this one's job.
fn Model.wanted(self, task: Size) -> Size? {
  @tasks.find_where(other => other.job == @tasks[task].job and not other.is_withdrawn)
}

fn Model.is_ready(self, task: Size) -> Bool {
  wanted = @wanted(task) else return true
  @good_weld(wanted) is some(weld) and (weld.reason is none or weld.outcome is some(:passed))
}

fn Model.job_status(self, task: Size) -> Text {
  if @tasks[task].is_away {
    return if @is_ready(task) { "handed_over" } else { "recalled" }
  }

  if @is_ready(task) { return "ready" }
  is_welded = @wanted(task) is some(wanted) and @good_weld(wanted) is not none
  if is_welded { "awaiting_inspection" } else { "in_progress" }
}

fn Model.move_job(edit self, job: Size, is_away: Bool) {
  for edit task in @tasks {
    if task.job == job { task.is_away = is_away }
  }
}

fn Model.can_take(self, weld: Done) -> Bool {
  weld.reason is none and weld.outcome is none and not @tasks[weld.task].is_away
}

fn Model.owed(self, student: Str) -> Int {
  theirs = @welds.filter(weld => @skills[weld.skill].student == student)
  failed = theirs.filter(weld => weld.outcome is some(:failed))
  failed.sum(weld => @skills[weld.skill].terms.extras)
    - theirs.count(weld => weld.reason == "extra")
}

fn Terms.standard(self) -> Standard {
  Standard {
    name: "Plate",
    piece: Piece { process: @process, position: @position, min_mm: 1, max_mm: 20 },
    qualifies: Reach {
      processes: [@process],
      positions: [:flat, @position],
      thinnest: :percent(50),
      thickest: :percent(@widest * 100),
    },
    lapse_days: @days,
    inspection: Policy {
      reduced_percent: @percents[0],
      normal_percent: @percents[1],
      tightened_percent: @percents[2],
      passes_to_lower: @run,
      extras_after_failure: @extras,
    },
  }
}

type Term { rng: random.Rng, shop: Workshop = Workshop {}, model: Model = Model {} }

fn Term.student(edit self) -> Text {
  if @rng.below(2) == 0 { "ann" } else { "bob" }
}

// Di is an instructor who welds.
fn Term.welder(edit self) -> Text {
  if @rng.below(6) == 0 { "di" } else { @student() }
}

fn Term.process(edit self) -> Process {
  if @rng.below(4) == 0 { :tig } else { :mag }
}

fn Term.position(edit self) -> Position {
  [Position.flat, :flat, :horizontal, :overhead][@rng.below(4)]
}

fn Term.mm(edit self) -> Int { [2, 4, 4, 8, 9][@rng.below(5)] }

fn Term.outcome(edit self) -> Outcome {
  if @rng.below(4) == 0 { :failed } else { :passed }
}

fn Term.terms(edit self) -> Terms {
  Terms {
    process: @process(),
    position: @position(),
    widest: 1 + @rng.below(3),
    days: 1 + @rng.below(7),
    percents: List.filled_by(3, _ => [1, 10, 30, 60, 100][@rng.below(5)]).sorted(),
    run: 1 + @rng.below(3),
    extras: 1 + @rng.below(4),
  }
}

// Half of the pieces are for a new standard, and the rest for any that there has been.
fn Term.test_piece(edit self) {
  is_new = @model.standards.is_empty() or @rng.below(2) == 0
  if is_new {
    terms = @terms()
    @model.standards.push(Defined { id: @shop.define(terms.standard()), terms })
  }

  count = @model.standards.size
  standard = @model.standards[if is_new { count - 1 } else { @rng.below(count) }]
  (student, mm, outcome, used) = (@welder(), @mm(), @outcome(), @shop.now)
  piece = @shop.test_piece(student, standard.id, Millimeters.units(mm * 100), outcome)
  expect (piece is none) == standard.is_retired
  if piece is some(id) and outcome is :passed {
    for edit skill in @model.skills {
      if skill.student == student and skill.standard == standard.id { skill.is_replaced = true }
    }

    @model.skills.push(Skill {
      id,
      student,
      standard: standard.id,
      terms: standard.terms,
      mm,
      used,
    })
  }
}

// Who tries something that's for instructors. Now and then it's a student.
fn Term.caller(edit self) -> Text {
  if @rng.below(5) == 0 { @student() } else { "tutor" }
}

fn Term.retire(edit self, standard: Size) {
  who = @caller()
  expect @shop.retire(who, @model.standards[standard].id) == (who == "tutor")
  if who == "tutor" { @model.standards[standard].is_retired = true }
}

fn Term.revoke(edit self, skill: Size) {
  who = @caller()
  expect @shop.revoke(who, @model.skills[skill].student, @model.skills[skill].id)
    == (who == "tutor")
  if who != "tutor" { return }
  @model.skills[skill].is_revoked = true
  for edit weld in @model.welds {
    if weld.skill == skill and weld.reason is none and weld.outcome is none {
      weld.reason = "revoked"
    }
  }
}

fn Term.withdraw(edit self, task: Size) {
  who = @caller()
  is_allowed = who == "tutor" and @model.status(task, @shop.now) != "welded"
  expect @shop.withdraw(who, @model.tasks[task].id) == is_allowed
  if is_allowed {
    @model.tasks[task].is_withdrawn = true
    @model.tasks[task].holder = none
  }
}

// A claim that has ended can still be handed back, until someone else takes the joint.
fn Term.release(edit self, task: Size) {
  who = if @rng.below(3) == 0 { "tutor" } else { @student() }
  is_allowed = @model.tasks[task].holder is some(skill)
    and (who == "tutor" or who == @model.skills[skill].student)
  expect @shop.release(who, @model.tasks[task].id) == is_allowed
  if is_allowed { @model.tasks[task].holder = none }
}

// Moves on a day, or to the moment of the next lapse, or to just before that.
fn Term.wait(edit self) {
  now = @shop.now
  next_lapse = @model.skills.map(skill => skill.ends()).filter(ends => ends > now).min()
  @shop.now = match (next_lapse, @rng.below(3)) {
    (some(ends), 0) => ends
    (some(ends), 1) => ends - 1ms
    else => now + 24h
  }
}

fn Task.features(self) -> Features {
  Features {
    processes: @processes,
    positions: @positions,
    thicknesses_mm: @mms.map(mm => Millimeters.units(mm * 100)),
  }
}

fn Term.add_joint(edit self) {
  processes = List.filled_by(1 + @rng.below(2), _ => @process())
  positions = List.filled_by(1 + @rng.below(2), _ => @position())
  mms = List.filled_by(1 + @rng.below(2), _ => @mm())
  var task = Task { id: "", job: @model.tasks.size, processes, positions, mms }
  task.id = @shop.add_joint(task.features())
  @model.tasks.push(task)
}

// It draws one thing afresh, so that a claimed or welded task often stays within range.
fn Term.correct(edit self, task: Size) {
  (who, changed) = (@caller(), @rng.below(4))
  var new = copy @model.tasks[task]
  match changed {
    0 => new.label = "Latch {@rng.below(2)}"
    1 => new.processes = [@process()]
    2 => new.positions = [@position()]
    else => new.mms = [@mm()]
  }

  if new.holder is some(skill)
      and not @model.skills[skill].is_current(@shop.now)
      and not @model.skills[skill].covers(new) {
    new.holder = none
  }

  relied_on = @model.welds.filter(weld => weld.task == task).map(weld => weld.skill)
  is_allowed = who == "tutor"
    and not new.is_withdrawn
    and relied_on.all(skill => @model.skills[skill].covers(new))
    and (new.holder.map(skill => @model.skills[skill].covers(new)) else true)
  sends_both = @rng.below(3) == 0
  correction = Correction {
    label: if sends_both or changed == 0 { new.label } else { none },
    features: if sends_both or changed != 0 { new.features() } else { none },
  }

  expect @shop.correct(who, new.id, correction) == is_allowed
  if is_allowed { @model.tasks[task] = new }
}

fn Term.replace_joint(edit self, task: Size) {
  (who, mm) = (@caller(), @mm())
  new = Task { ..@model.tasks[task], label: "Plate", mms: [mm], holder: none }
  is_allowed = who == "tutor"
    and not new.is_withdrawn
    and @model.welds.last_where(weld => weld.task == task)?.outcome is not none
  id = @shop.replace_joint(who, new.id, NewJoint { label: new.label, features: new.features() })
  expect (id is not none) == is_allowed
  @model.tasks.push(Task { ..new, id: id else return })
  @model.tasks[task].is_withdrawn = true
  @model.tasks[task].holder = none
}

fn Term.claim_joint(edit self, student: Str, task: Size) {
  skill = if @model.is_free(task, @shop.now) {
    @model.best_skill(student, @model.tasks[task], @shop.now)
  } else {
    none
  }

  expect @shop.claim_joint(student, @model.tasks[task].id) == skill.map(at => @model.skills[at].id)
  if skill is not none { @model.tasks[task].holder = skill }
}

fn Term.finish(edit self, student: Str, task: Size) {
  (now, roll) = (@shop.now, @rng.below(100))
  weld = @shop.finish(student, @model.tasks[task].id, roll)
  skill = @model.tasks[task].holder else {
    expect weld is none
    return
  }

  expect (weld is not none)
    == (@model.skills[skill].student == student and @model.skills[skill].is_current(now))
  id = weld else return

  is_replacement = @model.tasks[task].job != task
  reason: Text? = if is_replacement or @model.welds.any(earlier => earlier.task == task) {
    "rework"
  } else if @model.owed(student) > 0 {
    "extra"
  } else if roll < @model.skills[skill].percent() {
    "sample"
  } else if student == "di" {
    "instructor"
  } else {
    none
  }

  @model.welds.push(Done { id, task, skill, reason })
  @model.tasks[task].holder = none
  @model.skills[skill].used = now
}

fn Term.inspect(edit self, weld: Size) {
  outcome = @outcome()
  done = @model.welds[weld]
  expect (@shop.inspect(done.id, outcome) is none) == (done.outcome is not none)
  if done.outcome is not none { return }
  @model.welds[weld].outcome = outcome
  edit skill = @model.skills[done.skill]
  if outcome is :failed { skill.first_to_count = @model.welds.size }
  if outcome is :failed or weld >= skill.first_to_count { skill.verdicts.push(outcome) }

  student = @model.skills[done.skill].student
  for same_skill in [true, false] {
    for at in reverse 0..@model.welds.size {
      other = @model.welds[at]
      if @model.skills[other.skill].student == student
          and (other.skill == done.skill) == same_skill
          and @model.can_take(other)
          and @model.owed(student) > 0 {
        @model.welds[at].reason = "extra"
      }
    }
  }

  if outcome is :failed and @model.skills[done.skill].status(@shop.now) == "suspended" {
    @call_in_as_suspended(other => other.skill == done.skill)
  }
}

fn Term.call_in_as_suspended(edit self, is_due: fn(Done) -> Bool) {
  for at in 0..@model.welds.size {
    if is_due(@model.welds[at]) and @model.can_take(@model.welds[at]) {
      @model.welds[at].reason = "suspended"
    }
  }
}

fn Term.hand_over(edit self, task: Size) {
  who = @caller()
  is_allowed = who == "tutor" and @model.job_status(task) == "ready"
  expect @shop.hand_over(who, @shop.job_of(@model.tasks[task].id)) == is_allowed
  if is_allowed { @model.move_job(@model.tasks[task].job, true) }
}

fn Term.take_back(edit self, task: Size) {
  who = @caller()
  is_allowed = who == "tutor" and @model.tasks[task].is_away
  expect @shop.take_back(who, @shop.job_of(@model.tasks[task].id)) == is_allowed
  if not is_allowed { return }
  jobs_of = @model.tasks.map(one => one.job)
  @model.move_job(jobs_of[task], false)
  for at in reverse 0..@model.welds.size {
    weld = @model.welds[at]
    if jobs_of[weld.task] == jobs_of[task]
        and @model.can_take(weld)
        and @model.owed(@model.skills[weld.skill].student) > 0 {
      @model.welds[at].reason = "extra"
    }
  }

  statuses = @model.skills.map(skill => skill.status(@shop.now))
  @call_in_as_suspended(
    weld => jobs_of[weld.task] == jobs_of[task] and statuses[weld.skill] == "suspended"
  )
}

fn Term.step(edit self) {
  match @rng.below(90) {
    0..=6 => @test_piece()
    7..=15 => @add_joint()
    16..=18 => @wait()
    19..=27 => if not @model.welds.is_empty() { @inspect(@rng.below(@model.welds.size)) }
    28 => if not @model.standards.is_empty() { @retire(@rng.below(@model.standards.size)) }
    29..=30 => if not @model.skills.is_empty() { @revoke(@rng.below(@model.skills.size)) }
    31..=40 => if not @model.tasks.is_empty() { @hand_over(@rng.below(@model.tasks.size)) }
    41..=46 => if not @model.tasks.is_empty() { @take_back(@rng.below(@model.tasks.size)) }
    47..=52 => if not @model.tasks.is_empty() { @correct(@rng.below(@model.tasks.size)) }
    53..=56 => for task in 0..@model.tasks.size {
      if @model.tasks[task].holder is not none { @correct(task) }  // Few are claimed at once.
    }
    57..=60 => if not @model.welds.is_empty() {
      @replace_joint(@model.welds[@rng.below(@model.welds.size)].task)
    }
    else => if not @model.tasks.is_empty() {
      (student, task) = (@welder(), @rng.below(@model.tasks.size))
      if @rng.below(5) > 0 { @claim_joint(student, task) }
      if @rng.below(6) == 0 { @release(task) }
      if @rng.below(20) == 0 { @withdraw(task) }
      if @rng.below(20) == 0 { @replace_joint(task) }
      if @rng.below(3) > 0 { @finish(student, task) }
    }
  }
}

fn Term.compare(self) {
  (state, now) = (@shop.state, @shop.now)
  for weld in @model.welds {
    expect state.weld(weld.id).called_for.map(reason => Text(reason.name)) == weld.reason
  }

  for skill in @model.skills {
    held = state.qualifications.get((skill.student, skill.id)) else panic("it was earned")
    expect held.lapses_at() == skill.ends()
    expect held.status(now).name == skill.status(now)
    expect held.inspection.percent(held.results.level) == skill.percent()
  }

  for at, task in @model.tasks {
    joint = state.joint(task.id)
    expect joint.label == task.label and joint.features == task.features()
    expect job_views.joint_view(state, task.id, joint, now).status.name == @model.status(at, now)
    expect progress.is_ready(state, joint.job) == @model.is_ready(at)
    expect progress.status(state, joint.job).name == @model.job_status(at)
  }

  for student in ["ann", "bob", "di"] {
    expect state.owed_by(student) == @model.owed(student)
    var offers = List<(Moment, Size, Text)>()
    for at, task in @model.tasks {
      if @model.is_free(at, now) and @model.best_skill(student, task, now) is some(skill) {
        offers.push((@model.skills[skill].ends(), at, task.id))
      }
    }

    expect board.offers(state, student, now).map(offer => offer.joint)
      == offers.sorted().map(offer => offer.2)
  }
}

test "a term's work agrees with the model" (seed: u32) {
  set_time_limit(120s)
  var term = Term { rng: random.new(seed) }
  for _ in 0..450 {
    term.step()
    term.compare()
  }
}

type Event = weld | pass(u8) | failure(u8) | clock_forward | clock_back

// A term seldom has a run of passes after a failure, so this draws one qualification's work alone.
// A verdict's number picks one of the welds that have none yet.
test "the sampling eases only by passes of welds made since the latest failure" (
  events: List<Event>,
) {
  var shop = Workshop {}, passes = 0, start = Level.normal
  var unjudged = List<(Text, Bool)>()  // each with whether it was made since the latest failure
  held = shop.test_piece("ann", shop.define(flat_mag), 10, :passed) else panic("refused")
  for event in [Event.weld, :weld] + events.first_items(40) {
    match event {
      :clock_forward => shop.now += 1h
      :clock_back => shop.now -= 2h
      :weld => {
        joint = shop.add_joint(flat_6mm)
        if shop.claim_joint("ann", joint) is none { continue }  // She has been suspended.
        unjudged.push((shop.finish("ann", joint, 99) else panic("refused"), true))
      }
      :pass(pick) => if not unjudged.is_empty() {
        (weld, is_since) = unjudged.remove(pick % unjudged.size)
        expect shop.inspect(weld, :passed) is not none
        if is_since { passes += 1 }
      }
      :failure(pick) => if not unjudged.is_empty() {
        expect shop.inspect(unjudged.remove(pick % unjudged.size).0, :failed) is not none
        for edit other in unjudged { other.1 = false }
        passes = 0
        start = :tightened
      }
    }

    results = shop.state.qualifications.get(("ann", held))?.results else panic("it was earned")
    expect Int(results.level) == max(Int(start) - passes / 2, 0) and results.run == passes % 2
  }
}
