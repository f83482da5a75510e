// The stored data, and the rules that every change to it has to follow.
import server/saved_state { Tx }
import server/store
import ./access
import ./ranges { Piece, Reach }

pub type Name = Text where 1 <= it.size <= 200
pub type LapseDays = Int where 1 <= it <= 3_650

// The instructors' rule for one kind of test piece.
pub data Standard { name: Name, piece: Piece, qualifies: Reach, lapse_days: LapseDays }

pub type State { pub standards: store.Table<Text, Standard> = store.Table() }
pub State is store.Tables

pub const database = saved_state.Database<State>.new()

pub State is saved_state.Stored {
  keeps_members = true

  // This runs after every change, whichever route made it. If a rule is broken, nothing is saved.
  fn rules(before: State, after: State, edit tx: Tx) {
    State { standards } = after  // A new table won't compile until it's listed here.

    by_instructor = access.is_instructor(tx.role)
    tx.guard_rule(
      "only instructors set standards",
      standards.all_changes(before.standards, (_, _, _) => by_instructor),
    )
  }
}
