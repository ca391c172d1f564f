// The settings that the server refuses to start with.
import keys { FakeKeys }
import server/db { Schema }
import server/scenarios
import server/test_db
import /src/database
import /src/main

with scenarios

const no_password: (Str, [u8]) = ("DATABASE_URL", "".bytes)

fn expect_no_start() {
  test_db.run(main.main, database.Migrations.steps, autostart: false, () => {
    ended = scenarios.run_command("")
    expect ended.exit_code == 2 and ended.stderr.contains("ADMIN_TOKEN")
  })
}

test "the server doesn't start without an admin's token"
    with Keys, keys.KeyChecks = FakeKeys.with_keys([no_password]) {
  expect_no_start()
}

test "the server doesn't start with an admin's token of 15 bytes"
    with Keys, keys.KeyChecks =
      FakeKeys.with_keys([no_password, ("ADMIN_TOKEN", "a".repeat(15).bytes)]) {
  expect_no_start()
}
