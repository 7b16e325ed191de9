// These tests run the real server beside an empty database, on a simulated network and clock.
import json
import keys { FakeKeys }
import server/db { Schema }
import server/scenarios { Reply, anonymous }
import server/test_db

with scenarios

const password: Str = "a password for tests"

// The test database accepts any client, so its password is empty.
with Keys, KeyChecks = FakeKeys.with_keys([("DATABASE_URL", "".bytes)])

fn with_server(scene: fn()) {
  settings: List<Text> = ["ADMIN_NAME=root", "ADMIN_PASSWORD={password}"]
  test_db.run(main, database.Migrations.steps, settings: settings, scene)
}

fn try_login(name: Str, given: Str) -> Reply {
  anonymous().post("/login", json.object().put("name", name).put("password", given).finish())
}

test "the first admin signs in with the password from the settings" {
  with_server(() => {
    expect try_login("root", password).text_at("token") != ""
    expect try_login("root", "some other password").status() == 401
    expect try_login("nobody", password).status() == 401
  })
}
