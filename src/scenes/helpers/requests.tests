// The requests that scenes send. A `machine` that's text is its path, such as /machines/1.
import json
import server/scenarios { Reply, TestClient, anonymous, as_user }

// ## Admins

pub const password: Str = "a password for tests"

pub fn try_login(name: Str, given: Str) -> Reply {
  anonymous().post("/login", json.object().put("name", name).put("password", given).finish())
}

pub fn log_in(name: Str) -> TestClient { as_user(name).with_login(try_login(name, password)) }

pub fn change_password(admin: TestClient, given: Str, new_password: Str) -> Reply {
  body = json.object().put("password", given).put("new_password", new_password)
  admin.post("/password", body.finish())
}

pub fn add_admin(by: TestClient, name: Str, given: Str = password) -> Reply {
  body = json.object().put("name", name).put("first_password", password).put("password", given)
  by.post("/admins", body.finish())
}

// ## Steps

pub fn add_step(admin: TestClient, version: Int, step: Str) -> Reply {
  admin.post("/steps", "\{\"version\":{version},\"step\":{step}}")
}

pub fn edit_step(admin: TestClient, version: Int, revision: Int, step: Str) -> Reply {
  admin.put("/steps/{version}", "\{\"revision\":{revision},\"step\":{step}}")
}

// ## Machines

pub fn try_add_machine(admin: TestClient, name: Str, version: Int, held: Str) -> Reply {
  admin.post("/machines", "\{\"name\":\"{name}\",\"version\":{version},\"keys\":{held}}")
}

// Returns the machine's path.
pub fn add_machine(admin: TestClient, name: Str, version: Int, held: Str) -> Text {
  "/machines/{try_add_machine(admin, name, version, held).int_at("id")}"
}

pub fn edit_config(
  admin: TestClient,
  machine: Str,
  revision: Int,
  version: Int,
  held: Str,
) -> Reply {
  admin.put(machine, "\{\"revision\":{revision},\"version\":{version},\"keys\":{held}}")
}

pub fn undo(admin: TestClient, machine: Str, revision: Int) -> Reply {
  admin.post("{machine}/undo", json.object().put("revision", revision).finish())
}

pub fn delete_machine(admin: TestClient, machine: Str, revision: Int) -> Reply {
  admin.delete("{machine}?revision={revision}")
}

// ## API keys and boots

pub fn issue_key(admin: TestClient, machine: Str, given: Str = password) -> Reply {
  body = json.object().put("label", "factory").put("password", given)
  admin.post("{machine}/api-keys", body.finish())
}

pub fn with_key(issued: Reply) -> TestClient {
  as_user("machine").with_header("authorization", "Bearer {issued.text_at("key")}")
}

pub fn boot_at(machine: TestClient, version: Int) -> Reply {
  machine.get("/boot?version={version}")
}

pub fn probe(machine: TestClient, version: Int) -> Reply {
  machine.call("HEAD", "/boot?version={version}", "")
}

// ## Upgrades

pub fn preview(admin: TestClient, machine: Str, version: Int) -> Reply {
  admin.get("{machine}/upgrade?version={version}")
}

pub fn preview_id_of(admin: TestClient, machine: Str, version: Int) -> Text {
  preview(admin, machine, version).text_at("preview_id")
}

pub fn save(admin: TestClient, machine: Str, version: Int, preview_id: Str) -> Reply {
  body = json.object().put("version", version).put("preview_id", preview_id)
  admin.post("{machine}/upgrade", body.finish())
}

pub fn preview_and_save(admin: TestClient, machine: Str, version: Int) -> Reply {
  save(admin, machine, version, preview_id_of(admin, machine, version))
}

// ## Rollouts

pub fn preview_rollout(admin: TestClient, version: Int) -> Reply {
  admin.get("/rollout?version={version}")
}

// A machine's id, and the `preview_id` to send for it.
pub type Pick = (Int, Text)

pub fn pick(listed: Reply, at: Int) -> Pick {
  (listed.int_at("items.{at}.id"), listed.text_at("items.{at}.preview_id"))
}

pub fn roll_out(admin: TestClient, version: Int, picks: [Pick]) -> Reply {
  listed = picks.map(
    ((id, preview_id)) => json.object().put("id", id).put("preview_id", preview_id).finish()
  )
  admin.post("/rollout", "\{\"version\":{version},\"machines\":[{listed.join(",")}]}")
}
