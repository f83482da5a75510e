// Compares the workshop with a plain model of SPEC.md and NOTES.md, over a random term's work. The
// model keeps only lists of what happened, and calls none of the code that it checks.
import random
import ./board
import ./ranges { Features, Millimeters, Piece, Position, Process, Reach }
import ./sampling { Policy }
import ./state { Outcome, Standard }
import ./workshop { Workshop }

// A pass qualifies for its own process, for flat and its own position, and from half its thickness
// to double.
data Skill {
  id: Text,
  student: Text,
  process: Process,
  position: Position,
  mm: Int,
  used: Moment,
  verdicts: List<Outcome> = [],
}

// `skill` and `holder` are positions in the list of skills, and `task` in the list of tasks.
data Task {
  id: Text,
  processes: List<Process>,
  positions: List<Position>,
  mms: List<Int>,
  holder: Size? = none,
}

data Done { id: Text, task: Size, skill: Size, reason: Text?, outcome: Outcome? = none }

data Model { skills: List<Skill> = [], tasks: List<Task> = [], welds: List<Done> = [] }

fn Skill.is_current(self, now: Moment) -> Bool {
  now - @used < 96h and @verdicts.count(outcome => outcome is :failed) < 2
}

fn Skill.covers(self, task: Task) -> Bool {
  task.processes.all(process => process == @process)
    and task.positions.all(position => position is :flat or position == @position)
    and task.mms.all(mm => @mm <= mm * 2 and mm <= @mm * 2)
}

fn Skill.percent(self) -> Int {
  last_failure = @verdicts.find_last_where(outcome => outcome is :failed)
  (start, passes) = if last_failure is some(at) {
    (2, @verdicts.size - at - 1)
  } else {
    (1, @verdicts.size)
  }

  [10, 30, 60][max(start - passes / 2, 0)]
}

fn Model.best_skill(self, student: Str, task: Task, now: Moment) -> Size? {
  var best: Size? = none
  for at, skill in @skills {
    if skill.student != student or not skill.is_current(now) or not skill.covers(task) { continue }
    if best is some(other) and @skills[other].used <= skill.used { continue }
    best = at
  }

  best
}

fn Model.is_free(self, task: Size, now: Moment) -> Bool {
  if @tasks[task].holder is some(skill) and @skills[skill].is_current(now) { return false }
  not @welds.any(weld => weld.task == task and weld.outcome is not some(:failed))
}

fn Model.owed(self, student: Str) -> Int {
  theirs = @welds.filter(weld => @skills[weld.skill].student == student)
  2 * theirs.count(weld => weld.outcome is some(:failed))
    - theirs.count(weld => weld.reason == "extra")
}

fn standard_for(process: Process, position: Position) -> Standard {
  Standard {
    name: "Plate",
    piece: Piece { process, position, min_mm: 1, max_mm: 20 },
    qualifies: Reach {
      processes: [process],
      positions: [:flat, position],
      thinnest: :percent(50),
      thickest: :percent(200),
    },
    lapse_days: 4,
    inspection: Policy {
      reduced_percent: 10,
      normal_percent: 30,
      tightened_percent: 60,
      passes_to_lower: 2,
      extras_after_failure: 2,
    },
  }
}

type Term { rng: random.Rng, shop: Workshop = Workshop {}, model: Model = Model {} }

fn Term.student(edit self) -> Text {
  if @rng.below(2) == 0 { "ann" } else { "bo" }
}

fn Term.process(edit self) -> Process {
  if @rng.below(4) == 0 { :tig } else { :mag }
}

fn Term.position(edit self) -> Position {
  [Position.flat, :flat, :horizontal, :overhead][@rng.below(4)]
}

fn Term.mm(edit self) -> Int { [2, 4, 4, 8, 9][@rng.below(5)] }

fn Term.outcome(edit self) -> Outcome {
  if @rng.below(4) == 0 { :failed } else { :passed }
}

fn Term.test_piece(edit self) {
  (student, process, position, mm, outcome) =
    (@student(), @process(), @position(), @mm(), @outcome())
  (standard, used) = ("{process} {position}", @shop.now)
  @shop.state.standards.put(standard, standard_for(process, position))
  id = @shop.test_piece(student, standard, Millimeters.units(mm * 100), outcome)
    else panic("refused")
  if outcome is :passed {
    @model.skills.push(Skill { id, student, process, position, mm, used })
  }
}

fn Term.add_joint(edit self) {
  processes = List.filled_by(1 + @rng.below(2), _ => @process())
  positions = List.filled_by(1 + @rng.below(2), _ => @position())
  mms = List.filled_by(1 + @rng.below(2), _ => @mm())
  id = @shop.add_joint(Features {
    processes,
    positions,
    thicknesses_mm: mms.map(mm => Millimeters.units(mm * 100)),
  })

  @model.tasks.push(Task { id, processes, positions, mms })
}

fn Term.claim_joint(edit self, student: Str, task: Size) {
  skill = if @model.is_free(task, @shop.now) {
    @model.best_skill(student, @model.tasks[task], @shop.now)
  } else {
    none
  }

  expect @shop.claim_joint(student, @model.tasks[task].id) == skill.map(at => @model.skills[at].id)
  if skill is not none { @model.tasks[task].holder = skill }
}

fn Term.finish(edit self, student: Str, task: Size) {
  (now, roll) = (@shop.now, @rng.below(100))
  weld = @shop.finish(student, @model.tasks[task].id, roll)
  skill = @model.tasks[task].holder else {
    expect weld is none
    return
  }

  expect (weld is not none)
    == (@model.skills[skill].student == student and @model.skills[skill].is_current(now))
  id = weld else return

  reason: Text? = if @model.owed(student) > 0 {
    "extra"
  } else if @model.welds.any(earlier => earlier.task == task) {
    "rework"
  } else if roll < @model.skills[skill].percent() {
    "sample"
  } else {
    none
  }

  @model.welds.push(Done { id, task, skill, reason })
  @model.tasks[task].holder = none
  @model.skills[skill].used = now
}

fn Term.inspect(edit self, weld: Size) {
  outcome = @outcome()
  done = @model.welds[weld]
  expect (@shop.inspect(done.id, outcome) is none) == (done.outcome is not none)
  if done.outcome is not none { return }
  @model.welds[weld].outcome = outcome
  @model.skills[done.skill].verdicts.push(outcome)

  student = @model.skills[done.skill].student
  for same_skill in [true, false] {
    for at in reverse 0..@model.welds.size {
      other = @model.welds[at]
      if @model.skills[other.skill].student == student
          and (other.skill == done.skill) == same_skill
          and other.reason is none
          and other.outcome is none
          and @model.owed(student) > 0 {
        @model.welds[at].reason = "extra"
      }
    }
  }
}

fn Term.step(edit self) {
  match @rng.below(20) {
    0..=1 => @test_piece()
    2..=4 => @add_joint()
    5 => @shop.now += 24h
    6..=8 => if not @model.welds.is_empty() { @inspect(@rng.below(@model.welds.size)) }
    else => if not @model.tasks.is_empty() {
      (student, task) = (@student(), @rng.below(@model.tasks.size))
      if @rng.below(5) > 0 { @claim_joint(student, task) }
      if @rng.below(3) > 0 { @finish(student, task) }
    }
  }
}

fn Term.compare(self) {
  (state, now) = (@shop.state, @shop.now)
  for weld in @model.welds {
    expect state.weld(weld.id).called_for.map(reason => Text(reason.name)) == weld.reason
  }

  for student in ["ann", "bo"] {
    expect state.owed_by(student) == @model.owed(student)
    var offers = List<(Moment, Size, Text)>()
    for at, task in @model.tasks {
      if @model.is_free(at, now) and @model.best_skill(student, task, now) is some(skill) {
        offers.push((@model.skills[skill].used, at, task.id))
      }
    }

    expect board.offers(state, student, now).map(offer => offer.joint)
      == offers.sorted().map(offer => offer.2)
  }
}

test "a term's work agrees with the model" (seed: u32) {
  set_time_limit(120s)
  var term = Term { rng: random.new(seed) }
  for _ in 0..300 {
    term.step()
    term.compare()
  }
}
