// One version's upgrade step, and what it does to a config's keys.
import json { Json }

pub const max_keys = 500

const name_chars = ascii_set_where(c => c is 'a'..='z' | 'A'..='Z' | '0'..='9' | '_' | '.' | '-')

pub type Name = Text
  where 1 <= it.size <= 128 and it.bytes.all(c => name_chars.has(c)),
    "must be 1 to 128 letters, digits, dots, dashes or underscores"

pub type Value = Text where it.size <= 4_096
pub type Keys = Map<Name, Value>

pub data Split is Json { separator: Value, into: List<Name> }
  where not separator.is_empty(), "needs a separator",
    into.size >= 2 and Set.of(into).size == into.size, "must go into two or more different keys"

// The declarations are a set, so their order doesn't matter. Renames, splits and removals all name
// keys of the old version, and happen at once. Defaults then fill in keys that are still missing.
pub data Step is Json {
  renames: Map<Name, Name> = Map(),
  splits: Map<Name, Split> = Map(),
  removals: List<Name> = [],
  defaults: Keys = Map(),
}
  where renames.all((name, _) => not splits.has(name))
      and removals.all(name => not renames.has(name) and not splits.has(name)),
    "can only do one of renaming, splitting and removing to a key"

pub type Conflict =
  | collision(Name)  // Two values would land on this key, so one would be lost.
  | bad_split(Name)  // This key's value doesn't have one piece for each key that it's split into.
  | too_many_keys

pub type Applied = applied(Keys) | conflict(Conflict)

// Whether the step renames, splits or removes this key.
pub spec fn Step.declares(self, name: Name) -> Bool {
  @renames.has(name) or @splits.has(name) or @removals.has(name)
}

// Whether some of the old key `name` belongs in the new key `target`.
spec fn Step.sends(self, name: Name, target: Name) -> Bool {
  if @splits.get(name) is some(split) { return split.into.has(target) }
  if @renames.get(name) is some(new_name) { return target == new_name }
  target == name and not @removals.has(name)
}

// Whether `after` has all of an old key's value where it belongs, unless the step removes it.
pub spec fn Step.accounts_for(self, name: Name, value: Value, after: Keys) -> Bool {
  if @splits.get(name) is some(split) {
    pieces = value.text_parts(split.separator)
    return pieces.size == split.into.size and every at in 0..pieces.size {
      after.get(split.into[at]) is some(held) and held.bytes == pieces[at]
    }
  }

  if @renames.get(name) is some(new_name) { return after.get(new_name) == value }
  @removals.has(name) or after.get(name) == value
}

// How many keys the step makes of the old key `name`.
spec fn Step.target_count(self, name: Name) -> Int {
  if @splits.get(name) is some(split) { return split.into.size }
  if @removals.has(name) { 0 } else { 1 }
}

// Whether some old key's value goes to the new key `target`.
spec fn Step.fills(self, before: Keys, target: Name) -> Bool {
  any name, _ in before { @sends(name, target) }
}

// How many keys the config has after the step, if no two values collide.
spec fn Step.size_after(self, before: Keys) -> Int {
  before.keys().sum(name => @target_count(name))
    + @defaults.keys().count(name => not @fills(before, name))
}

// Whether `after` has each old value where it belongs, each default that's needed, and no more.
pub spec fn Step.turns(self, before: Keys, after: Keys) -> Bool {
  keeps_values = every name, value in before { @accounts_for(name, value, after) }
  has_defaults = every name, _ in @defaults { after.has(name) }
  invents_none = every target, value in after {
    @fills(before, target) or @defaults.get(target) == value
  }

  keeps_values and has_defaults and invents_none
}

// Whether this really stands in the step's way.
pub spec fn Step.has_conflict(self, before: Keys, conflict: Conflict) -> Bool {
  match conflict {
    :collision(target) => any one, _ in before {
      @sends(one, target) and any other, _ in before { other != one and @sends(other, target) }
    }
    :bad_split(name) => before.get(name) is some(value)
      and @splits.get(name) is some(split)
      and value.text_parts(split.separator).size != split.into.size
    // The limit is written out, so that a slip in `max_keys` can't change it here too.
    :too_many_keys => @size_after(before) > 500
  }
}

pub fn Step.apply(self, before: Keys) -> Applied {
  // No key is dropped silently.
  claim if result is :applied(after) {
    every name, value in before { @accounts_for(name, value, after) }
  }

  // Every default's key is there, and no key comes from nowhere.
  claim if result is :applied(after) {
    every name, _ in @defaults { after.has(name) }
  }

  claim if result is :applied(after) {
    every target, value in after {
      @defaults.get(target) == value or any name, _ in before { @sends(name, target) }
    }
  }

  // A conflict that's reported is a real one, so a step that has none is applied.
  claim if result is :conflict(conflict) { @has_conflict(before, conflict) }

  // None is overlooked, not even a collision of two equal values.
  claim if result is :applied(_) {
    every conflict: Conflict { not @has_conflict(before, conflict) }
  }

  claim if result is :applied(after) { after.size == @size_after(before) }

  removed = Set.of(@removals)
  var out = Keys()
  for name, value in before {
    invariant every done, held in before { _rest.has(done) or @accounts_for(done, held, out) }
    invariant every target, _ in out {
      any done, _ in before { not _rest.has(done) and @sends(done, target) }
    }

    invariant every one, _ in before {
      every target: Name {
        if not _rest.has(one) and @sends(one, target) { out.has(target) }
      }
    }

    invariant every one, _ in before {
      every other, _ in before {
        every target: Name {
          _rest.has(one)
            or _rest.has(other)
            or one == other
            or not @sends(one, target)
            or not @sends(other, target)
        }
      }
    }

    invariant out.size + _rest.keys().sum(key => @target_count(key))
      == before.keys().sum(key => @target_count(key))

    spec earlier = out
    if @splits.get(name) is some(split) {
      pieces = value.split_text(split.separator)
      if pieces.size != split.into.size { return :conflict(:bad_split(name)) }
      for at, target in split.into {
        invariant every key, held in earlier { out.get(key) == held }
        invariant every key, _ in out { earlier.has(key) or split.into[..at].has(key) }
        invariant every i in 0..at { out.get(split.into[i]) == pieces[i] }
        invariant every i in 0..at { not earlier.has(split.into[i]) }
        invariant out.size == earlier.size + at

        if out.has(target) { return :conflict(:collision(target)) }
        out[target] = pieces[at]
      }
    } else if not removed.has(name) {
      target = @renames.get(name) else name
      if out.has(target) { return :conflict(:collision(target)) }
      out[target] = value
    }
  }

  spec carried = out
  for name, value in @defaults {
    invariant every key, held in carried { out.get(key) == held }
    invariant every key, _ in _rest { out.has(key) == @fills(before, key) }
    invariant out.size + _rest.keys().count(key => not @fills(before, key)) == @size_after(before)

    if not out.has(name) { out[name] = value }
  }

  if out.size > max_keys { :conflict(:too_many_keys) } else { :applied(out) }
}
