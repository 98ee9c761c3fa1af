// These tests run the real server beside an empty database, on a simulated network and clock.
import json
import keys { FakeKeys }
import server/db { Schema }
import server/scenarios { Reply, TestClient, anonymous, as_user }
import server/test_db

with scenarios

const admin_token: Str = "the admin's token for tests"

// The test database accepts any client, so its password is empty.
with Keys, KeyChecks =
  FakeKeys.with_keys([("DATABASE_URL", "".bytes), ("ADMIN_TOKEN", admin_token.bytes)])

fn with_server(scene: fn()) { test_db.run(main, database.Migrations.steps, scene) }

fn with_token(name: Str, token: Str) -> TestClient {
  as_user(name).with_header("authorization", "Bearer {token}")
}

fn admin() -> TestClient { with_token("admin", admin_token) }

// ## Accounts

fn add_account(client: TestClient, name: Str, role: Str) -> Reply {
  client.post("/accounts", json.object().text("name", name).text("role", role).finish())
}

fn add_maintainer(name: Str) -> TestClient {
  with_token(name, add_account(admin(), name, "maintainer").text_at("token"))
}

test "only an administrator adds accounts" {
  with_server(() => {
    expect add_account(anonymous(), "eve", "maintainer").status() == 401
    expect add_account(with_token("eve", "a guess at a long token"), "eve", "maintainer").status()
      == 401
    expect add_account(add_maintainer("ann"), "eve", "administrator").status() == 403

    root = with_token("root", add_account(admin(), "root", "administrator").text_at("token"))
    expect add_account(root, "bo", "maintainer").status() == 201
    expect add_account(root, "bo", "maintainer").text_at("code") == "name_taken"
    expect add_account(root, "Bo", "maintainer").status() == 400
  })
}
