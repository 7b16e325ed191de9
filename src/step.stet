// One version's upgrade step, and what it does to a config's keys.
import json { Json }

pub const max_keys = 500

const name_chars = ascii_set_where(c => c is 'a'..='z' | 'A'..='Z' | '0'..='9' | '_' | '.' | '-')

pub type Name = Text
  where 1 <= it.size <= 128 and it.bytes.all(c => name_chars.has(c)),
    "must be 1 to 128 letters, digits, dots, dashes or underscores"

pub type Value = Text where it.size <= 4_096
pub type Keys = Map<Name, Value>

pub data Split is Json { separator: Value, into: List<Name> }
  where not separator.is_empty(), "needs a separator",
    into.size >= 2 and Set.of(into).size == into.size, "must go into two or more different keys"

// The declarations are a set, so their order doesn't matter. Renames, splits and removals all name
// keys of the old version, and happen at once. Defaults then fill in keys that are still missing.
pub data Step is Json {
  renames: Map<Name, Name> = Map(),
  splits: Map<Name, Split> = Map(),
  removals: List<Name> = [],
  defaults: Keys = Map(),
}
  where renames.all((name, _) => not splits.has(name))
      and removals.all(name => not renames.has(name) and not splits.has(name)),
    "can only do one of renaming, splitting and removing to a key"

pub type Conflict =
  | collision(Name)  // Two values would land on this key, so one would be lost.
  | bad_split(Name)  // This key's value doesn't have one piece for each key that it's split into.
  | too_many_keys

pub type Applied = applied(Keys) | conflict(Conflict)

// Whether the step renames, splits or removes this key.
pub spec fn Step.declares(self, name: Name) -> Bool {
  @renames.has(name) or @splits.has(name) or @removals.has(name)
}

// Whether some of the old key `name` belongs in the new key `target`.
spec fn Step.sends(self, name: Name, target: Name) -> Bool {
  if @splits.get(name) is some(split) { return split.into.has(target) }
  if @renames.get(name) is some(new_name) { return target == new_name }
  target == name and not @removals.has(name)
}

// Whether `after` has all of an old key's value where it belongs, unless the step removes it.
pub spec fn Step.accounts_for(self, name: Name, value: Value, after: Keys) -> Bool {
  if @splits.get(name) is some(split) {
    pieces = value.text_parts(split.separator)
    return pieces.size == split.into.size and every at in 0..pieces.size {
      after.get(split.into[at]) is some(held) and held.bytes == pieces[at]
    }
  }

  if @renames.get(name) is some(new_name) { return after.get(new_name) == value }
  @removals.has(name) or after.get(name) == value
}

pub fn Step.apply(self, before: Keys) -> Applied {
  // No key is dropped silently.
  claim if result is :applied(after) {
    every name, value in before { @accounts_for(name, value, after) }
  }

  // Every default's key is there, and no key comes from nowhere.
  claim if result is :applied(after) {
    every name, _ in @defaults { after.has(name) }
  }

  claim if result is :applied(after) {
    every target, value in after {
      @defaults.get(target) == value or any name, _ in before { @sends(name, target) }
    }
  }

  // A conflict that's reported is a real one.
  claim if result is :conflict(:collision(target)) {
    any one, _ in before {
      @sends(one, target) and any other, _ in before { other != one and @sends(other, target) }
    }
  }

  claim if result is :conflict(:bad_split(name)) {
    before.get(name) is some(value)
      and @splits.get(name) is some(split)
      and value.text_parts(split.separator).size != split.into.size
  }

  removed = Set.of(@removals)
  var out = Keys()
  for name, value in before {
    invariant every done, held in before { _rest.has(done) or @accounts_for(done, held, out) }
    invariant every target, _ in out {
      any done, _ in before { not _rest.has(done) and @sends(done, target) }
    }

    spec earlier = out
    if @splits.get(name) is some(split) {
      pieces = value.split_text(split.separator)
      if pieces.size != split.into.size { return :conflict(:bad_split(name)) }
      for at, target in split.into {
        invariant every key, held in earlier { out.get(key) == held }
        invariant every key, _ in out { earlier.has(key) or split.into[..at].has(key) }
        invariant every i in 0..at { out.get(split.into[i]) == pieces[i] }

        if out.has(target) { return :conflict(:collision(target)) }
        out[target] = pieces[at]
      }
    } else if not removed.has(name) {
      target = @renames.get(name) else name
      if out.has(target) { return :conflict(:collision(target)) }
      out[target] = value
    }
  }

  spec carried = out
  for name, value in @defaults {
    invariant every key, held in carried { out.get(key) == held }

    if not out.has(name) { out[name] = value }
  }

  if out.size > max_keys { :conflict(:too_many_keys) } else { :applied(out) }
}
