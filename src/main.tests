// Starts the real server for the tests in server_tests/, which has a file for each subject.
import sql
import server/db { Schema }
import server/test_db

pub const all_migrations: List<db.Step> = database.Migrations.steps

// The database has had `migrations` and then `inserts`, and the server does the rest as it starts.
pub fn with_server(migrations: [db.Step] = all_migrations, inserts: [Sql] = [], steps: fn()) {
  test_db.run(main, migrations, inserts: inserts, steps)
}

// The migrations of the last version that didn't have this table, index or rule.
pub fn migrations_before(name: Str) -> List<db.Step> {
  first = all_migrations.find_where(step => step.statement().with_placeholders().contains(name))
    else panic("no migration has that name in it")

  copy all_migrations[..first]
}
