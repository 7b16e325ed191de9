import ./upgrade { Config, Steps, Version }

fn units_of_upgrade(keys: Str, target: Version) -> Int {
  steps: Steps = Map.of_pairs([
    (2, json.decode<Step>(`{"removals":["x","y"],"defaults":{"b":"2"}}`)),
    (3, json.decode<Step>(`{"renames":{"a":"b"}}`)),
  ])

  upgrade.upgrade(steps, Config { version: 1, keys: json.decode<Keys>(keys) }, target).work.units
}

test "a step costs a unit, and one for each key that comes out, removal and default" {
  expect units_of_upgrade(`{}`, 1) == 0
  expect units_of_upgrade(`{}`, 2) == 5
  expect units_of_upgrade(`{}`, 3) == 7
}

test "a step costs a unit for each 512 bytes of names and values that come out" {
  expect units_of_upgrade(json.object().put("b", "v".repeat(510)).finish(), 2) == 5
  expect units_of_upgrade(json.object().put("b", "v".repeat(511)).finish(), 2) == 6
}

test "a refused upgrade costs the steps before the one that refused it" {
  expect units_of_upgrade(`{"a":"1"}`, 3) == 6
}
