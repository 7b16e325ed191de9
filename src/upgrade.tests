import ./step { Split }

fn config(version: Version, keys: Str) -> Config {
  Config { version, keys: json.decode<Keys>(keys) }
}

fn sample_steps() -> Steps {
  Map.of_pairs([
    (2, json.decode<Step>(`{"renames":{"tty":"console"},"defaults":{"timeout":"5"}}`)),
    (3, json.decode<Step>(`{"splits":{"console":{"separator":",","into":["port","baud"]}}}`)),
    (4, json.decode<Step>(`{"removals":["timeout"]}`)),
  ])
}

test "a config goes through each step on the way, and no others" {
  (steps, first) = (sample_steps(), config(1, `{"tty":"S0,9600"}`))
  expect upgrade(steps, first, 1).outcome == :upgraded(first)
  expect upgrade(steps, first, 2).outcome
    == :upgraded(config(2, `{"console":"S0,9600","timeout":"5"}`))
  expect upgrade(steps, first, 4).outcome == :upgraded(config(4, `{"port":"S0","baud":"9600"}`))
  expect upgrade(steps, config(2, `{"tty":"x"}`), 3).outcome == :upgraded(config(3, `{"tty":"x"}`))
}

test "a refusal says which step stopped the upgrade" {
  steps = sample_steps()
  expect upgrade(steps, config(3, `{}`), 2).outcome == :refused(:downgrade)
  expect upgrade(steps, config(3, `{}`), 1_000).outcome == :refused(:no_step(5))
  expect upgrade(steps, config(1, `{"tty":"S0"}`), 4).outcome
    == :refused(:conflict(3, :bad_split("console")))
}

test "a config has to fit at every version that it passes through" {
  steps: Steps = Map.of_pairs([
    (2, json.decode<Step>(`{"defaults":{"extra":""}}`)),
    (3, json.decode<Step>(`{"removals":["extra"]}`)),
  ])

  var keys = Keys()
  for n in 0..499 { keys["k{n}"] = "" }
  expect upgrade(steps, Config { version: 1, keys }, 3).outcome
    == :upgraded(Config { version: 3, keys })
  keys["last"] = ""
  expect upgrade(steps, Config { version: 1, keys }, 3).outcome
    == :refused(:conflict(2, :too_many_keys))
}

// ## A plain model
// With so few names and values, random steps often meet the same keys.

type Letter = a | b | c | d
type Fate = kept | removed | renamed(Letter) | split(Letter, Letter)
type Contents = whole | two_pieces
data ModelStep { fates: Map<Letter, Fate>, defaults: Set<Letter> }

fn ModelStep.to_step(self) -> Step? {
  var renames = Map<Name, Name>(), splits = Map<Name, Split>(), removals = List<Name>()
  var defaults = Keys()
  for letter, fate in @fates {
    match fate {
      :kept => {}
      :removed => removals.push(letter.name)
      :renamed(to) => renames[letter.name] = to.name
      :split(left, right) => {
        if left == right { return none }  // No such step can be declared.
        splits[letter.name] = Split { separator: ",", into: [left.name, right.name] }
      }
    }
  }

  for letter in @defaults { defaults[letter.name] = "default,{letter}" }
  Step { renames, splits, removals, defaults }
}

// Returns none for a refusal.
fn ModelStep.run(self, before: [(Letter, Text)]) -> List<(Letter, Text)>? {
  var after = List<(Letter, Text)>()
  for (letter, value) in before {
    match @fates.get(letter) else Fate.kept {
      :kept => after.push((letter, value))
      :removed => {}
      :renamed(to) => after.push((to, value))
      :split(left, right) => {
        (head, tail) = value.cut(',')
        after.append([(left, copy head), (right, copy try tail)])
      }
    }
  }

  for letter in Letter.all {
    held = after.count(entry => entry.0 == letter)
    if held > 1 { return none }
    if held == 0 and @defaults.has(letter) { after.push((letter, "default,{letter}")) }
  }

  after
}

fn as_keys(entries: [(Letter, Text)]) -> Keys {
  var keys = Keys()
  for (letter, value) in entries { keys[letter.name] = value }
  keys
}

test "an upgrade agrees with the model" (start: Map<Letter, Contents>, history: List<ModelStep>) {
  var entries: List<(Letter, Text)> = start.map((letter, contents) => {
    (letter, if contents is :whole { "{letter}" } else { "{letter}1,{letter}2" })
  })

  first = Config { version: 1, keys: as_keys(entries) }

  var steps = Steps()
  for model in history.first_items(20) {
    version = steps.size + 2
    steps[version] = model.to_step() else continue
    outcome = upgrade(steps, first, version).outcome
    entries = model.run(entries) else {
      expect outcome is :refused(:conflict(at, _)) and at == version
      return
    }

    expect outcome == :upgraded(Config { version, keys: as_keys(entries) })
  }
}
