// Every route is tried as a maintainer who has no right to it.
import server/access_test { Customer }
import server/test_db
import ../main { with_server }
import ./calls { admin, approve, cancel, opened, promote, promote_proposal, retire, withdraw }
import ./setups { maintainer_of }

with main

fn set_up_maintainer(name: Str) -> Customer {
  client = maintainer_of(name, [
    "{name}-lib 1",
    "{name}-app 1, requires {name}-lib",
    "{name}-app 2",
    "{name}-tool 1",
    "{name}-tool 2",
    "{name}-old 1",
  ])
  rival = maintainer_of("rival-of-{name}", ["rival-{name} 1", "rival-{name} 2"])
  _ = promote(client, ["{name}-lib 1", "{name}-app 1"])
  _ = promote(rival, ["rival-{name} 1"])
  _ = promote(client, ["{name}-old 1"])
  _ = retire(client, "{name}-old 1")
  _ = client.get("/promotions?after={client.get("/promotions?limit=1").text_at("next")}")

  // The rival has approved a proposal of their own, but not the one that they share.
  own = opened(client, ["{name}-tool 1"])
  _ = approve(client, own)
  _ = promote_proposal(client, own)
  _ = approve(rival, opened(rival, ["rival-{name} 2"]))
  _ = approve(client, opened(client, ["{name}-tool 2", "rival-{name} 2"]))
  dropped = opened(client, ["{name}-app 2"])
  _ = withdraw(client, dropped)
  _ = cancel(client, dropped)
  _ = client.get("/proposals?after={client.get("/proposals?limit=1").text_at("next")}")
  _ = admin().get("/accounts?after={admin().get("/accounts?limit=1").text_at("next")}")
  _ = client.get("/packages/{name}-lib/dependents")
  _ = client.get("/packages/{name}-lib/versions/1")
  Customer {
    people: [client],
    staff: [admin()],
    refused: [(client, "GET /accounts"), (client, "POST /accounts/*"), (client, "PUT /packages/*")],
    never_changes: [
      ([client], "select id, name, role, token_hash::text from account"),
      ([client], "select * from package"),
      (
        [client],
        "select proposed_version.* from proposed_version join account on account.id = approved_by where name <> {name}",
      ),
      (
        [client],
        "select version.* from version join package on package.id = package_id where name not like {name} || '-%'",
      ),
    ],
  }
}

// This finds each route by itself, including any that's added later. Everyone may read everything
// but the accounts.
test "no route lets a maintainer change accounts, ownership or another's package" {
  set_time_limit(5m)
  access_test.run(with_server, set_up_maintainer, [:shared("/*")], read_rows: test_db.rows)
}
