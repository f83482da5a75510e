// How closely the welds under one qualification are inspected, and how their results change that.
import json { Json }

pub type Rate = Int where 1 <= it <= 100
pub type Count = Int where 1 <= it <= 100

// The instructors' settings. Each rate is the percentage of welds that are sampled at that level.
pub data Policy is Json {
  reduced_percent: Rate,
  normal_percent: Rate,
  tightened_percent: Rate,
  passes_to_lower: Count,
  extras_after_failure: Count,
}
  where reduced_percent <= normal_percent <= tightened_percent,
    "has to sample at least as much at each level as at the one below"

pub type Level = reduced | normal | tightened

// `run` is how many passes have counted since the last failure or the last step down.
pub data Results { level: Level = :normal, run: Size = 0, failures: Size = 0 }

pub fn Policy.percent(self, level: Level) -> Rate {
  // The other claims about rates call this too, so they can't catch a slip here.
  claim result == [@reduced_percent, @normal_percent, @tightened_percent][Int(level)]

  match level {
    :reduced => @reduced_percent
    :normal => @normal_percent
    :tightened => @tightened_percent
  }
}

// A number that's drawn at random as a weld is finished, so that its welder can't know it earlier.
pub type Roll = Int where 0 <= it < 100

pub fn Policy.samples(self, level: Level, roll: Roll) -> Bool { roll < @percent(level) }

table below(level: Level) -> Level {
  :tightened          => :normal
  :normal or :reduced => :reduced
}

pub fn Results.after_pass(self, policy: Policy) -> Results {
  // Passes don't wipe out a failure, and never bring more inspection.
  claim result.failures == @failures
  claim policy.percent(result.level) <= policy.percent(@level)

  // Inspection eases only after a full run of passes, and by one level.
  claim (result.level != @level) == (@run + 1 >= policy.passes_to_lower and @level is not :reduced)
  claim if @level is :tightened { result.level is not :reduced }
  claim result.run == if @run + 1 >= policy.passes_to_lower { 0 } else { @run + 1 }

  if @run + 1 >= policy.passes_to_lower {
    Results { ..self, level: below(@level), run: 0 }
  } else {
    Results { ..self, run: @run + 1 }
  }
}

pub fn Results.after_failure(self) -> Results {
  claim result.failures == @failures + 1 and result.run == 0

  // No level samples more than the one that a failure brings.
  claim every policy: Policy {
    every level: Level { policy.percent(result.level) >= policy.percent(level) }
  }

  Results { level: :tightened, run: 0, failures: @failures + 1 }
}
