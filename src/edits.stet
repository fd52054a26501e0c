// What a change has edited in a table.
import server/store

// Returns the keys of the rows that this change has added, edited or removed.
pub fn changed_keys<K: store.SavedKey + Key + Copy, V: Copy + Owned + Equal, In: store.Place<V>, By: store.Indexes<K, V>>(
  before: store.Table<K, V, In, By>,
  after: store.Table<K, V, In, By>,
) -> List<K> {
  claim if after.has_same_origin(before) {
    every key: K { after.row(key) == before.row(key) or result.has(key) }
  }

  var keys = Set<K>()
  _ = after.all_changes(before, (key, _, _) => {
    keys.add(key)
    true
  })

  // A proof follows what `all_changes` answers, but not what its function collects.
  if not after.all_changes(before, (key, _, _) => keys.has(key)) { panic("it visits every edit") }
  keys.keys()
}
