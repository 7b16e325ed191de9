// Checking replies, and reading what the server holds.
import server/scenarios { Reply, TestClient }

pub fn expect_error(reply: Reply, status: Int, code: Str) {
  expect reply.status() == status
  expect reply.text_at("code") == code
}

pub fn expect_bad_field(reply: Reply, field: Str) {
  expect reply.status() == 400
  expect reply.text_at("field") == field
}

pub fn expect_about(reply: Reply, code: Str, id: Int) {
  expect_error(reply, 409, code)
  expect reply.text_at("field") == "machines.{id}"
}

// One field of each of a reply's items, as JSON.
pub fn column(listed: Reply, field: Str) -> List<Text> {
  List.filled_by(listed.int_at("items.size"), at => listed.json_at("items.{at}.{field}"))
}

pub fn frozen_versions(admin: TestClient) -> List<Int> { frozen_in_page(admin.get("/steps")) }

pub fn frozen_in_page(listed: Reply) -> List<Int> {
  List
    .filled_by(listed.int_at("items.size"), at => at)
    .filter(at => listed.json_at("items.{at}.is_frozen") == "true")
    .map(at => listed.int_at("items.{at}.version"))
}

// All that an admin can see of the machines and the steps.
pub fn everything(admin: TestClient) -> List<Text> {
  ids = column(admin.get("/machines"), "id")
  ids.map(id => admin.get("/machines/{id}").body) + [admin.get("/steps").body]
}
