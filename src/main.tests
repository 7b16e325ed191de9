// Runs the real server beside a database of its own, on a simulated network and clock. The tests
// that use this are in scenes/, with a file for each subject.
import sql { Sql }
import server/db { Schema }
import server/test_db
import ./scenes/helpers/requests { password }

const first_owner: List<Text> = ["ADMIN_NAME=root", "ADMIN_PASSWORD={password}"]

pub fn with_server(scene: fn()) {
  test_db.run(main, database.Migrations.steps, settings: first_owner, scene)
}

// Each had only the first so many of the migrations in database.stet.
pub table OlderBuild | migrations: Int {
  before_booted      | 16
  before_last_edit   | 19
  before_saved_from  | 20
}

// Starts the server on a database that an older build left, with the rows that `inserts` add.
pub fn with_server_after(build: OlderBuild, inserts: [Sql], scene: fn()) {
  migrations = database.Migrations.steps[..build.migrations]
  test_db.run(main, migrations, settings: first_owner, inserts: inserts, scene)
}
