// These tests run the real server beside an empty database, on a simulated network and clock.
import keys { FakeKeys }
import server/db { Schema }
import server/scenarios { TestClient, anonymous, as_user }
import server/test_db

with scenarios

const auditor_token: Str = "the auditors' token for tests"

// The test database accepts any client, so its password is empty.
with Keys, KeyChecks =
  FakeKeys.with_keys([("DATABASE_URL", "".bytes), ("AUDITOR_TOKEN", auditor_token.bytes)])

fn with_server(scene: fn()) { test_db.run(main, database.Migrations.steps, scene) }

fn auditor() -> TestClient {
  as_user("auditor").with_header("authorization", "Bearer {auditor_token}")
}

test "a new audit starts at position 0" {
  with_server(() => { expect auditor().get("/status").int_at("next_position") == 0 })
}

test "only the auditors' token opens the reports" {
  with_server(() => {
    stranger = as_user("stranger").with_header("authorization", "Bearer a guess at the token")
    for path in ["/status"] {
      expect auditor().get(path).status() == 200
      expect anonymous().get(path).status() == 401
      expect stranger.get(path).status() == 401
    }
  })
}
