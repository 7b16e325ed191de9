// Reaching the scene's database directly.
import sql
import tasks
import server/db
import server/test_db

// Runs the statement without going through the server, and keeps its locks for `hold`. Returns how
// many rows it reached.
pub fn run_sql(statement: sql.Statement, hold: Duration = 0s) -> Int {
  var connection = test_db.of_scene()
  connection.idle_transaction_timeout = none
  with db.Pool = db.new_pool(), db.Db = connection {
    db.transaction_no_retry(tx => {
      count = tx.execute_and_count(statement)
      _ = tasks.sleep(hold)
      count
    })
  }
}
