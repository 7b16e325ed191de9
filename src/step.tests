fn apply(step: Str, before: Str) -> Applied {
  json.decode<Step>(step).apply(json.decode<Keys>(before))
}

fn keys(text: Str) -> Applied { :applied(json.decode<Keys>(text)) }

const split_console: Str = `{"splits":{"console":{"separator":",","into":["port","baud"]}}}`

test "a step renames, removes and fills in keys, and carries the rest along" {
  step = `{"renames":{"a":"b"},"removals":["c"],"defaults":{"d":"new","e":"new"}}`
  expect apply(step, `{"a":"1","c":"2","d":"3","z":""}`)
    == keys(`{"b":"1","d":"3","e":"new","z":""}`)
  expect apply(step, `{}`) == keys(`{"d":"new","e":"new"}`)
}

test "renames happen at once" {
  expect apply(`{"renames":{"a":"b","b":"a"}}`, `{"a":"1","b":"2"}`) == keys(`{"a":"2","b":"1"}`)
  expect apply(`{"renames":{"a":"b","b":"c"}}`, `{"a":"1"}`) == keys(`{"b":"1"}`)
  expect apply(`{"renames":{"a":"b"},"removals":["b"]}`, `{"a":"1","b":"2"}`) == keys(`{"b":"1"}`)
}

test "a default never replaces a value, even a renamed or an empty one" {
  expect apply(`{"renames":{"a":"b"},"defaults":{"b":"new"}}`, `{"a":""}`) == keys(`{"b":""}`)
}

test "a key that's both removed and given a default is reset" {
  expect apply(`{"removals":["a"],"defaults":{"a":"new"}}`, `{"a":"old"}`) == keys(`{"a":"new"}`)
}

test "two values can't land on one key" {
  before = each(`{"a":"1","b":"2"}`, `{"b":"2","a":"1"}`, `{"a":"same","b":"same"}`)
  expect apply(`{"renames":{"a":"b"}}`, before) == :conflict(:collision("b"))
  expect apply(`{"renames":{"a":"c","b":"c"}}`, before) == :conflict(:collision("c"))
  expect apply(split_console, `{"baud":"1","console":"tty,2"}`) == :conflict(:collision("baud"))
}

test "a split needs exactly one piece for each new key" {
  expect apply(split_console, `{"console":"ttyS0,9600"}`) == keys(`{"port":"ttyS0","baud":"9600"}`)
  expect apply(split_console, `{"console":","}`) == keys(`{"port":"","baud":""}`)

  before = each(`{"console":""}`, `{"console":"ttyS0"}`, `{"console":"ttyS0,9600,n8"}`)
  expect apply(split_console, before) == :conflict(:bad_split("console"))
}

test "a separator can be several bytes long" {
  step = `{"splits":{"a":{"separator":"→ ","into":["a","b"]}}}`
  expect apply(step, `{"a":"é→→ x y"}`) == keys(`{"a":"é→","b":"x y"}`)
}

test "a step can fill a config, but not overfill it" {
  step = json.decode<Step>(`{"defaults":{"new":""}}`)
  var before = Keys()
  for n in 1..max_keys { before["k{n}"] = "" }
  expect step.apply(before) is :applied(after) and after.size == 500
  before["last"] = ""
  expect step.apply(before) == :conflict(:too_many_keys)
}

test "a step that contradicts itself can't be read" {
  text = each(
    `{"renames":{"a":"b"},"removals":["a"]}`,
    `{"renames":{"a":"b"},"splits":{"a":{"separator":",","into":["c","d"]}}}`,
    `{"removals":["a"],"splits":{"a":{"separator":",","into":["c","d"]}}}`,
    `{"splits":{"a":{"separator":",","into":["c","c"]}}}`,
    `{"splits":{"a":{"separator":",","into":["c"]}}}`,
    `{"splits":{"a":{"separator":"","into":["c","d"]}}}`,
    `{"renames":{"a":"b","a":"c"}}`,
    `{"renames":{"a b":"c"}}`,
    `{"renames":{"a":""}}`,
  )
  expect json.try_decode<Step>(text) is none
}
