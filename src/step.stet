// One version's upgrade step, and what it does to a config's keys.
import json { Json }

pub const max_keys = 500

const name_chars = ascii_set_where(c => c is 'a'..='z' | 'A'..='Z' | '0'..='9' | '_' | '.' | '-')

pub type Name = Text
  where 1 <= it.size <= 128 and it.bytes.all(c => name_chars.has(c)),
    "must be 1 to 128 letters, digits, dots, dashes or underscores"

pub type Value = Text where it.size <= 4_096
pub type Keys = Map<Name, Value>

pub data Split is Json { separator: Value, into: List<Name> }
  where not separator.is_empty(), "needs a separator",
    into.size >= 2 and Set.of(into).size == into.size, "must go into two or more different keys"

// The declarations are a set, so their order doesn't matter. Renames, splits and removals all name
// keys of the old version, and happen at once. Defaults then fill in keys that are still missing.
pub data Step is Json {
  renames: Map<Name, Name> = Map(),
  splits: Map<Name, Split> = Map(),
  removals: List<Name> = [],
  defaults: Keys = Map(),
}
  where renames.all((name, _) => not splits.has(name))
      and removals.all(name => not renames.has(name) and not splits.has(name)),
    "can only do one of renaming, splitting and removing to a key"

pub type Conflict =
  | collision(Name)  // Two values would land on this key, so one would be lost.
  | bad_split(Name)  // This key's value doesn't have one piece for each key that it's split into.
  | too_many_keys

pub type Applied = applied(Keys) | conflict(Conflict)

pub fn Step.apply(self, before: Keys) -> Applied {
  removed = Set.of(@removals)
  var after = Keys()
  for name, value in before {
    if @splits.get(name) is some(split) {
      pieces = value.split_text(split.separator)
      if pieces.size != split.into.size { return :conflict(:bad_split(name)) }
      for at, target in split.into {
        if after.has(target) { return :conflict(:collision(target)) }
        after[target] = pieces[at]
      }
    } else if not removed.has(name) {
      target = @renames.get(name) else name
      if after.has(target) { return :conflict(:collision(target)) }
      after[target] = value
    }
  }

  for name, value in @defaults {
    if not after.has(name) { after[name] = value }
  }

  if after.size > max_keys { :conflict(:too_many_keys) } else { :applied(after) }
}
