// These tests run the real server beside an empty database, on a simulated network and clock.
import json
import keys { FakeKeys }
import server/db { Schema }
import server/scenarios { Reply, TestClient, anonymous, as_user }
import server/test_db

with scenarios

const admin_token: Str = "the admin's token for tests"

// The test database accepts any client, so its password is empty.
with Keys, KeyChecks =
  FakeKeys.with_keys([("DATABASE_URL", "".bytes), ("ADMIN_TOKEN", admin_token.bytes)])

fn with_server(scene: fn()) { test_db.run(main, database.Migrations.steps, scene) }

fn with_token(name: Str, token: Str) -> TestClient {
  as_user(name).with_header("authorization", "Bearer {token}")
}

fn admin() -> TestClient { with_token("admin", admin_token) }

// ## Accounts

fn add_account(client: TestClient, name: Str, role: Str) -> Reply {
  client.post("/accounts", json.object().text("name", name).text("role", role).finish())
}

fn add_maintainer(name: Str) -> TestClient {
  with_token(name, add_account(admin(), name, "maintainer").text_at("token"))
}

test "only an administrator adds accounts" {
  with_server(() => {
    expect add_account(anonymous(), "eve", "maintainer").status() == 401
    expect add_account(with_token("eve", "a guess at a long token"), "eve", "maintainer").status()
      == 401
    expect add_account(add_maintainer("ann"), "eve", "administrator").status() == 403

    root = with_token("root", add_account(admin(), "root", "administrator").text_at("token"))
    expect add_account(root, "bo", "maintainer").status() == 201
    expect add_account(root, "bo", "maintainer").text_at("code") == "name_taken"
    expect add_account(root, "Bo", "maintainer").status() == 400
  })
}

test "only an administrator replaces a token, and that ends the last one" {
  with_server(() => {
    ann = add_maintainer("ann")
    expect ann.get("/packages").status() == 200 and anonymous().get("/packages").status() == 401
    expect ann.post("/accounts/admin/token", "").status() == 403
    expect admin().post("/accounts/nobody/token", "").status() == 404

    token = admin().post("/accounts/ann/token", "").text_at("token")
    expect ann.get("/packages").status() == 401
    expect with_token("ann", token).get("/packages").status() == 200
  })
}

// ## Ownership

fn assign(client: TestClient, package: Str, maintainer: Str) -> Reply {
  client.put("/packages/{package}", json.object().text("maintainer", maintainer).finish())
}

test "only an administrator assigns a package" {
  with_server(() => {
    (ann, bo) = (add_maintainer("ann"), add_maintainer("bo"))
    expect assign(ann, "lib", "ann").status() == 403
    expect assign(admin(), "lib", "nobody").text_at("code") == "no_such_account"
    expect ann.get("/packages/lib").status() == 404

    expect assign(admin(), "lib", "ann").text_at("maintainer") == "ann"
    expect assign(bo, "lib", "bo").status() == 403 and assign(ann, "lib", "bo").status() == 403
    expect bo.get("/packages/lib").text_at("maintainer") == "ann"

    expect assign(admin(), "lib", "bo").status() == 200
    expect ann.get("/packages/lib").text_at("maintainer") == "bo"
  })
}

test "packages are listed by name, a page at a time" {
  with_server(() => {
    for name in ["zlib", "g++", "mail%20reader"] { _ = assign(admin(), name, "admin") }
    first = admin().get("/packages?limit=2")
    expect first.text_at("items.0.name") == "g++" and first.text_at("items.1.name") == "mail reader"
    expect admin().get("/packages?after={first.text_at("next")}").text_at("items.0.name") == "zlib"
  })
}
