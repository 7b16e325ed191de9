// The steps and machines that scenes begin with.
import json
import server/scenarios { TestClient }
import ./requests { add_machine, add_step, issue_key, log_in, with_key }

pub fn many_keys(count: Int) -> Text {
  json.encode(Map.of_pairs(List.filled_by(count, n => ("k{n}", "v"))))
}

// Returns a signed-in admin, a machine whose `disk` step 2 renames, and a client that has its key.
pub fn set_up_gate() -> (TestClient, Text, TestClient) {
  admin = log_in("root")
  _ = add_step(admin, 2, `{"renames":{"disk":"root"}}`)
  machine = add_machine(admin, "gate", 1, `{"disk":"sda1"}`)
  gate = with_key(issue_key(admin, machine))
  (admin, machine, gate)
}

// Returns a signed-in admin, and a client for a machine that has the keys a and b. Steps 2 and 3
// do nothing.
pub fn set_up_two_keys() -> (TestClient, TestClient) {
  admin = log_in("root")
  _ = (add_step(admin, 2, `{}`), add_step(admin, 3, `{}`))
  gate = with_key(issue_key(admin, add_machine(admin, "gate", 1, `{"a":"1","b":"2"}`)))
  (admin, gate)
}

pub const first_keys: Str = `{"tty":"ttyS0,9600","quiet":"yes","root":"sda1"}`
pub const second_keys: Str = `{"console":"ttyS0,9600","root":"sda1","timeout":"5"}`
pub const third_keys: Str = `{"port":"ttyS0","baud":"9600","root":"sda1","timeout":"5"}`

// Returns a signed-in admin, and a machine at the first of three versions.
pub fn set_up_three_versions() -> (TestClient, Text) {
  admin = log_in("root")
  _ = add_step(
    admin,
    2,
    `{"renames":{"tty":"console"},"removals":["quiet"],"defaults":{"timeout":"5"}}`,
  )
  _ = add_step(admin, 3, `{"splits":{"console":{"separator":",","into":["port","baud"]}}}`)
  machine = add_machine(admin, "gate", 1, first_keys)
  (admin, machine)
}

pub const disk_step: Str =
  `{"renames":{"disk":"root"},"splits":{"console":{"separator":",","into":["port","baud"]}}}`

// Returns a signed-in admin, and a client for each of the machines a, b, c and d. Their ids are 1
// to 4, and they're all at version 1. Step 2 is the last, and c can't take it.
pub fn set_up_four() -> (TestClient, List<TestClient>) {
  admin = log_in("root")
  _ = add_step(admin, 2, disk_step)
  configs: List<(Text, Text)> = [
    ("a", `{"disk":"sda1","console":"ttyS0,9600"}`),
    ("b", `{"disk":"sdb1"}`),
    ("c", `{"console":"tty0"}`),
    ("d", `{"disk":"sdd1"}`),
  ]

  fleet =
    configs.map(((name, held)) => with_key(issue_key(admin, add_machine(admin, name, 1, held))))
  (admin, fleet)
}
