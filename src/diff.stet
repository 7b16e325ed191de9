// What differs between two sets of keys.
import json { Json }
import ./step { Keys, Name, Value }

// `before` is none for a key that's added, and `after` for one that's gone.
pub data Change { key: Name, before: Value?, after: Value? }
pub Change is Json { writes_null = true }

// The changes are in order of their keys.
pub fn between(before: Keys, after: Keys) -> List<Change> {
  // Each change that's shown is real.
  claim every change in result {
    change.before == before.get(change.key)
      and change.after == after.get(change.key)
      and change.before != change.after
  }

  // None is left out.
  claim every name: Name {
    before.get(name) == after.get(name) or any change in result { change.key == name }
  }

  names = before.keys() + after.keys().filter(name => not before.has(name))
  changed = names.filter(name => before.get(name) != after.get(name)).sorted()
  prove every name: Name { before.get(name) == after.get(name) or changed.has(name) }
  changed.map(key => Change { key, before: before.get(key), after: after.get(key) })
}
