// Changes to a script's items.
import ./items
import ./references
import ./script { Id, Script }

// The titles of the items that still refer to the one that was to be removed.
pub data InUse { users: List<Text> }

// An item that's in use is kept. If a fact took its conditions with it, news that depended on it
// would be offered whether or not it was true.
pub fn remove(edit script: Script, id: Id) {
  claim if fails { identical(script, old script) }

  users = references.users(script, id)
  if not users.is_empty() { fail InUse { users } }

  others = items.all(script).filter(it => it.id() != id)
  items.set_all(edit script, others)
}
