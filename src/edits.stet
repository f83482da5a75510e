// How a claim says what a loop has done to a table.
import server/store { Indexes, InMemory, SavedKey, Table }

// Whether each row that's due has had that edit, and the rest of the table is as it was.
pub spec fn edits_just<K: SavedKey, V: Copy + Owned + Equal, By: Indexes<K, V>>(
  before: Table<K, V, InMemory, By>,
  after: Table<K, V, InMemory, By>,
  is_due: fn(K, V) -> Bool,
  edited: fn(V) -> V,
) -> Bool {
  every key: K {
    if before.row(key) is some(row) and is_due(key, row) {
      after.row(key) == edited(row)
    } else {
      after.row(key) == before.row(key)
    }
  }
}
