// Questions about a change that the rules of several subjects ask.
import server/store { Indexes, Place, SavedKey, Table }
import ../state { Joint, Verdict, Weld }

// Whether some row was added, edited or removed in a way that passes the test. The store can only
// say that all of a table's changes pass one, so this asks whether it's false that they all fail.
pub inline fn any_change<K: SavedKey, V: Copy + Owned + Equal, In: Place<V>, By: Indexes<K, V>>(
  before: Table<K, V, In, By>,
  after: Table<K, V, In, By>,
  is_wanted: fn(K, V?, V?) -> Bool,
) -> Bool {
  not after.all_changes(before, (key, was, now) => not is_wanted(key, was, now))
}

pub inline fn is_corrected(earlier: Joint, joint: Joint) -> Bool {
  joint.label != earlier.label or joint.features != earlier.features
}

// A weld that was judged earlier still changes as its job comes and goes.
pub inline fn new_verdict(was: Weld?, weld: Weld) -> Verdict? {
  if was?.verdict is none { weld.verdict } else { none }
}
