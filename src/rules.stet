// How the stored data may change. Each subject has a file in rules/, whose `enforce` lists its
// rules. The tests beside it break them on purpose, in the same order. The routes never do, so
// nothing else would notice if a rule were weakened.
part of state

import server/saved_state { Tx }
import ./rules/call_ins
import ./rules/extras
import ./rules/joints
import ./rules/lapses
import ./rules/movements
import ./rules/records
import ./rules/roles
import ./rules/test_pieces
import ./rules/verdicts
import ./rules/work
import ./soundness { is_sound }

pub State is saved_state.Stored {
  keeps_members = true

  // This runs after every change, whichever route made it. If a rule is broken, nothing is saved.
  fn rules(before: State, after: State, edit tx: Tx) {
    // A new table won't compile until it's listed here.
    State {
      standards: _,
      test_pieces: _,
      qualifications: _,
      jobs: _,
      movements: _,
      joints: _,
      welds: _,
      extras_owed: _,
    } = after

    // This comes first, since the proofs of some rules rest on it. Only the tests that break a rule
    // on purpose skip the proofs, and package.stet lets no route do so.
    if not tx.skips_proof {
      proved require if is_sound(before) { is_sound(after) }
    }

    roles.enforce(before, after, edit tx)
    records.enforce(before, after, edit tx)
    test_pieces.enforce(before, after, edit tx)
    joints.enforce(before, after, edit tx)
    work.enforce(before, after, edit tx)
    lapses.enforce(before, after, edit tx)
    verdicts.enforce(before, after, edit tx)
    extras.enforce(before, after, edit tx)
    call_ins.enforce(before, after, edit tx)
    movements.enforce(before, after, edit tx)
  }
}
