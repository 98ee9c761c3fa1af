// Calls each of the server's routes, and reads its replies. A release is written as notation.tests
// describes, and a batch's item is a name and a version, as in "lib 2".
import json { Json }
import server/scenarios { Reply, TestClient, as_user }
import ../main { admin_token }
import ../notation
import ../releases { Release }

// ## Clients

pub fn with_token(name: Str, token: Str) -> TestClient {
  as_user(name).with_header("authorization", "Bearer {token}")
}

pub fn admin() -> TestClient { with_token("admin", admin_token) }

// ## Accounts and packages

pub fn add_account(client: TestClient, name: Str, role: Str) -> Reply {
  client.post("/accounts", json.object().text("name", name).text("role", role).finish())
}

pub fn add_maintainer(name: Str) -> TestClient {
  with_token(name, add_account(admin(), name, "maintainer").text_at("token"))
}

pub fn add_administrator(name: Str) -> TestClient {
  with_token(name, add_account(admin(), name, "administrator").text_at("token"))
}

pub fn replace_token(name: Str) -> Reply { admin().post("/accounts/{name}/token", "") }

// Replaces an account's token, and returns a client that has the new one.
pub fn with_new_token(name: Str) -> TestClient {
  with_token(name, replace_token(name).text_at("token"))
}

pub fn assign(client: TestClient, package: Str, maintainer: Str) -> Reply {
  client.put("/packages/{package}", json.object().text("maintainer", maintainer).finish())
}

pub fn upload(client: TestClient, text: Str) -> Reply {
  upload_release(client, notation.release(text))
}

pub fn upload_release(client: TestClient, release: Release) -> Reply {
  body = json.object()
    .put("version", release.version)
    .put("requires", release.requires)
    .put("conflicts", release.conflicts)
    .put("provides", release.provides.keys())
  client.post("/packages/{release.name}/versions", body.finish())
}

// ## Promotions and retirements

data Wanted is Json { package: Text, version: Text }

pub fn batch_body(items: [Text]) -> Text {
  wanted = items.map(text => {
    release = notation.release(text)
    Wanted { package: release.name, version: "{release.version}" }
  })

  json.object().put("versions", wanted).finish()
}

pub fn promote(client: TestClient, items: [Text]) -> Reply {
  client.post("/promotions", batch_body(items))
}

pub fn retire(client: TestClient, item: Str) -> Reply {
  client.post("/packages/{item.replace(" ", "/versions/")}/retire", "")
}

// ## Proposals

pub fn propose(client: TestClient, items: [Text]) -> Reply {
  client.post("/proposals", batch_body(items))
}

// Returns the new proposal's id.
pub fn opened(client: TestClient, items: [Text]) -> Int {
  reply = propose(client, items)
  expect reply.status() == 201
  reply.int_at("id")
}

pub fn proposal(id: Int) -> Reply { admin().get("/proposals/{id}") }

pub fn proposal_ids(query: Str) -> List<Int> {
  page = admin().get("/proposals?{query}")
  List.filled_by(page.int_at("items.size"), at => page.int_at("items.{at}.id"))
}

pub fn approve(client: TestClient, id: Int) -> Reply { client.post("/proposals/{id}/approval", "") }

pub fn withdraw(client: TestClient, id: Int) -> Reply { client.delete("/proposals/{id}/approval") }

pub fn cancel(client: TestClient, id: Int) -> Reply { client.post("/proposals/{id}/cancel", "") }

pub fn check_proposal(client: TestClient, id: Int) -> Reply { client.get("/proposals/{id}/check") }

pub fn promote_proposal(client: TestClient, id: Int) -> Reply {
  client.post("/proposals/{id}/promote", "")
}

// ## Replies

// Such as "201", or "409 not_open".
pub fn outcome(reply: Reply) -> Text {
  if reply.status() < 400 { "{reply.status()}" } else { "{reply.status()} {reply.text_at("code")}" }
}

// Each item of a list of packages in a reply, as in "lib 2.0.0 of ann".
pub fn listed(reply: Reply, list: Str) -> List<Text> {
  List
    .filled_by(reply.int_at("{list}.size"), at => {
      (package, version) =
        (reply.text_at("{list}.{at}.package"), reply.text_at("{list}.{at}.version"))
      "{package} {version} of {reply.text_at("{list}.{at}.maintainer")}"
    })
    .sorted()
}

pub fn would_break(reply: Reply) -> List<Text> {
  expect reply.status() == 409 and reply.text_at("code") == "would_break"
  List.filled_by(reply.int_at("would_break.size"), at => reply.text_at("would_break.{at}.package"))
}

pub fn waiting_for(reply: Reply) -> List<Text> {
  List.filled_by(reply.int_at("waiting_for.size"), at => reply.text_at("waiting_for.{at}"))
}

pub fn not_approved(reply: Reply) -> List<Text> {
  expect outcome(reply) == "409 not_approved"
  waiting_for(reply)
}

// Who approved each version of a proposal or a promotion, or "-" if nobody has.
pub fn approvers(reply: Reply) -> List<Text> {
  json.parse(reply.body).at("versions").items().map(it => it.at("approved_by").opt_text() else "-")
}

// ## The repository

// What's in an area, by name, as in "app 1.0.0, lib 2.0.0".
pub fn area(name: Str) -> Text {
  page = admin().get("/versions?area={name}")
  labels = List.filled_by(page.int_at("items.size"), at => {
    "{page.text_at("items.{at}.package")} {page.text_at("items.{at}.version")}"
  })

  labels.sorted().join(", ")
}

pub fn history_size() -> Int { admin().get("/promotions").int_at("items.size") }

// Stable as a mirror would have it, from nothing but the history.
pub fn mirrored() -> Text {
  var stable = Map<Text, Text>()
  for summary in json.parse(admin().get("/promotions?limit=500").body).at("items").items() {
    entry = admin().get("/promotions/{summary.at("id").int()}")
    if summary.at("retired").at("package").opt_text() is some(package) {
      expect stable.swap_remove(package) == entry.text_at("retired.version")
    }

    for moved in json.parse(entry.body).at("versions").items() {
      package = moved.at("package").text()
      expect stable.swap_remove(package) == moved.at("replaced").opt_text()
      stable[package] = moved.at("version").text()
    }
  }

  stable.map((package, version) => "{package} {version}").sorted().join(", ")
}
