test "a diff lists the keys that are added, changed or gone, once each and in order" {
  before = json.decode<Keys>(`{"same":"1","gone":"","changed":"old"}`)
  after = json.decode<Keys>(`{"changed":"new","same":"1","added":""}`)
  expect between(before, after) == [
    Change { key: "added", before: none, after: "" },
    Change { key: "changed", before: "old", after: "new" },
    Change { key: "gone", before: "", after: none },
  ]
  expect between(before, before).is_empty()
}
