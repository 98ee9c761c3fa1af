// Accounts and their tokens.
import json
import random
import tasks
import server/scenarios { TestClient, anonymous, wait }
import server/test_db
import server/two_worlds
import ../main { with_server }
import ./by_hand { each_while_uncommitted, other_promotion }
import ./calls {
  add_account, add_administrator, add_maintainer, admin, area, assign, promote, replace_token,
  upload, with_token,
}
import ./setups { maintainer_of }

with main

// ## Accounts

test "only an administrator adds accounts" {
  with_server(() => {
    expect add_account(anonymous(), "eve", "maintainer").status() == 401
    expect add_account(with_token("eve", "a guess at a long token"), "eve", "maintainer").status()
      == 401
    expect add_account(add_maintainer("ann"), "eve", "administrator").status() == 403

    root = add_administrator("root")
    expect add_account(root, "bo", "maintainer").status() == 201
    expect add_account(root, "bo", "maintainer").text_at("code") == "name_taken"
    expect add_account(root, "Bo", "maintainer").status() == 400
  })
}

test "an administrator who was added with a stolen ADMIN_TOKEN can be found" {
  with_server(() => {
    ann = add_maintainer("ann")
    eve = add_administrator("eve")
    expect add_account(eve, "bea", "administrator").status() == 201
    Keys.put("ADMIN_TOKEN", "another token for the admin".bytes)
    scenarios.start([])

    owner = with_token("admin", "another token for the admin")
    three = `{"name":"admin","role":"administrator"},{"name":"ann","role":"maintainer"},`
      + `{"name":"eve","role":"administrator"}`
    bea = `{"name":"bea","role":"administrator"}`
    for client in [owner, eve] {
      expect client.get("/accounts").status() == 200
      expect client.get("/accounts").json_at("items") == "[{three},{bea}]"
    }

    first = owner.get("/accounts?limit=3")
    expect first.json_at("items") == "[{three}]"
    expect owner.get("/accounts?after={first.text_at("next")}").json_at("items") == "[{bea}]"
    expect ann.get("/accounts").status() == 403 and anonymous().get("/accounts").status() == 401
  })
}

test "whoever adds an account, it's listed once, in its turn and with its role" (seed: u16) {
  with_server(() => {
    var rng = random.new(u64(seed)), admins: List<TestClient> = [admin()]
    var expected: List<Text> = ["admin administrator"]
    for at in 0..rng.below(8) {
      name = "{rng.below(10)}-{at}"
      role: Str = if rng.below(2) == 0 { "administrator" } else { "maintainer" }
      var token = add_account(admins[rng.below(admins.size)], name, role).text_at("token")
      if rng.below(2) == 0 { token = replace_token(name).text_at("token") }
      if role == "administrator" { admins.push(with_token(name, token)) }
      expected.push("{name} {role}")
    }

    (client, limit) = (admins[rng.below(admins.size)], 1 + rng.below(4))
    var found = List<Text>(), after: Text = ""
    loop {
      reply = client.get("/accounts?limit={limit}&after={after}")
      expect reply.status() == 200
      page = json.parse(reply.body)
      found.extend(
        page.at("items").items().map(it => "{it.at("name").text()} {it.at("role").text()}")
      )
      after = page.at("next").opt_text() else break
    }

    expect found == expected
  })
}

// ## Tokens

test "only an administrator replaces a token, and that ends the last one" {
  with_server(() => {
    ann = add_maintainer("ann")
    expect ann.get("/packages").status() == 200 and anonymous().get("/packages").status() == 401
    expect ann.post("/accounts/admin/token", "").status() == 403
    expect admin().post("/accounts/nobody/token", "").status() == 404

    token = admin().post("/accounts/ann/token", "").text_at("token")
    expect ann.get("/packages").status() == 401
    expect with_token("ann", token).get("/packages").status() == 200
  })
}

test "no administrator can replace admin's token, since it's a setting" {
  with_server(() => {
    eve = add_administrator("eve")
    accounts = test_db.rows("select account::text from account order by id")
    for client in [admin(), eve] {
      refusal = client.post("/accounts/admin/token", "")
      expect refusal.status() == 409 and refusal.text_at("code") == "token_is_a_setting"
      expect refusal.text_at("error").contains("change ADMIN_TOKEN")
      expect not refusal.body.contains(`"token"`)
    }

    expect test_db.rows("select account::text from account order by id") == accounts
    expect add_maintainer("ann").post("/accounts/admin/token", "").status() == 403
    expect admin().post("/accounts/eve/token", "").status() == 201
    expect eve.get("/packages").status() == 401
  })
}

test "changing ADMIN_TOKEN ends the last one" {
  with_server(() => {
    next = "another token for the admin"
    Keys.put("ADMIN_TOKEN", next.bytes)
    scenarios.start([])
    expect admin().get("/packages").status() == 401
    expect add_account(with_token("admin", next), "ann", "maintainer").status() == 201
  })
}

test "nobody else can tell anything about a token" {
  set_time_limit(5m)
  two_worlds.run(with_server, worlds => {
    (ann, bo) = (maintainer_of("ann", ["lib 1", "lib 2"]), maintainer_of("bo", ["app 1"]))
    _ = promote(ann, ["lib 1"])
    _ = worlds.secretly(
      owner: ann,
      outsiders: [bo, anonymous()],
      () => admin().post("/accounts/ann/token", ""),
    )

    // These refusals are about what's hers.
    expect promote(bo, ["lib 2"]).status() == 403 and upload(bo, "lib 3").status() == 403
  })
}

test "the database doesn't hold a token, and what it holds doesn't sign anyone in" {
  with_server(() => {
    token = add_account(admin(), "ann", "maintainer").text_at("token")
    stored = test_db.rows("""
      select account::text, encode(token_hash, 'escape'), encode(token_hash, 'hex'), encode(token_hash, 'base64')
      from account where name = 'ann'
      """)[0]
      .filter_map(value => value)
    expect stored.size == 4 and not stored.any(value => value.contains(token))
    for guess in stored[2..] {
      expect with_token("eve", guess).get("/packages").status() == 401
    }
  })
}

// ## Replacing a token partway through a request

test "a token that's replaced while its request is arriving adds no administrator" {
  with_server(() => {
    thief = add_administrator("root")
    statuses = tasks.map_index(2, at => {
      if at == 0 {
        return add_account(thief.with_slow_body(2s), "eve", "administrator").status()
      }

      wait(1s)
      replace_token("root").status()
    })

    expect statuses == [401, 201]
    expect assign(admin(), "lib", "eve").text_at("code") == "no_such_account"
  })
}

test "a token that's replaced while its batch is in the queue promotes nothing" {
  with_server(() => {
    (thief, bo) = (maintainer_of("ann", ["lib 1"]), maintainer_of("bo", ["app 1"]))
    statuses = each_while_uncommitted(other_promotion, 3, at => match at {
      0 => promote(bo, ["app 1"]).status()
      1 => promote(thief, ["lib 1"]).status()
      else => replace_token("ann").status()
    })

    expect statuses == [201, 401, 201] and area("stable") == "app 1.0.0"
  })
}

test "a token's later requests don't get ahead of its replacement" {
  with_server(() => {
    thief = maintainer_of("ann", ["lib 1"])
    _ = assign(admin(), "app", "ann")

    // The promotion is under way, so the replacement is only answered once that's over.
    statuses = each_while_uncommitted(other_promotion, 3, at => match at {
      0 => promote(thief, ["lib 1"]).status()
      1 => {
        status = replace_token("ann").status()
        expect area("stable") == "lib 1.0.0"
        status
      }
      else => upload(thief, "app 1").status()
    })

    expect statuses == [201, 201, 401]
  })
}

test "an administrator can replace their own token, and of two who replace each other's, one wins" {
  with_server(() => {
    names = ["root", "toor"]
    var admins = names.map(name => add_administrator(name))
    admins[0] = with_token("root", admins[0].post("/accounts/root/token", "").text_at("token"))

    statuses = each_while_uncommitted("select from account for update", 2, at => {
      admins[at].post("/accounts/{names[1 - at]}/token", "").status()
    })

    expect statuses.sorted() == [201, 401]
  })
}
