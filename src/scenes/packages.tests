// Who maintains a package, its uploads, and its dependents.
import server/scenarios { anonymous }
import ../main { with_server }
import ./by_hand { each_while_uncommitted, other_promotion }
import ./calls { add_maintainer, admin, assign, promote, upload }
import ./setups { maintainer_of }

with main

// ## Ownership

test "only an administrator assigns a package" {
  with_server(() => {
    (ann, bo) = (add_maintainer("ann"), add_maintainer("bo"))
    expect assign(ann, "lib", "ann").status() == 403
    expect assign(admin(), "lib", "nobody").text_at("code") == "no_such_account"
    expect ann.get("/packages/lib").status() == 404

    expect assign(admin(), "lib", "ann").text_at("maintainer") == "ann"
    expect assign(bo, "lib", "bo").status() == 403 and assign(ann, "lib", "bo").status() == 403
    expect bo.get("/packages/lib").text_at("maintainer") == "ann"

    expect assign(admin(), "lib", "bo").status() == 200
    expect ann.get("/packages/lib").text_at("maintainer") == "bo"
  })
}

test "packages are listed by name, a page at a time" {
  with_server(() => {
    for name in ["zlib", "g++", "mail%20reader"] { _ = assign(admin(), name, "admin") }
    first = admin().get("/packages?limit=2")
    expect first.text_at("items.0.name") == "g++" and first.text_at("items.1.name") == "mail reader"
    expect admin().get("/packages?after={first.text_at("next")}").text_at("items.0.name") == "zlib"
  })
}

test "a maintainer's later uploads don't get ahead of a handover" {
  with_server(() => {
    ann = maintainer_of("ann", ["lib 1"])
    statuses = each_while_uncommitted(other_promotion, 3, at => match at {
      0 => promote(ann, ["lib 1"]).status()
      1 => assign(admin(), "lib", "admin").status()
      else => upload(ann, "lib 2").status()
    })

    expect statuses == [201, 200, 403]
  })
}

// ## Uploads

test "an upload goes to testing, and reads back as it was sent" {
  with_server(() => {
    (ann, bo) = (add_maintainer("ann"), add_maintainer("bo"))
    _ = assign(admin(), "exim", "ann")
    requires =
      `[{"name":"tls","range":{"at_least":"3.0.0","below":"4.0.0"}},{"name":"libc","range":{}}]`
    conflicts = `[{"name":"mail server","range":{"above":"1.0.0","at_most":"2.0.0"}}]`
    relations =
      `"requires":` + requires + `,"conflicts":` + conflicts + `,"provides":["mail server"]}`
    expect ann.post("/packages/exim/versions", `{"version":"4.9",` + relations).status() == 201
    expect bo.get("/packages/exim/versions/4.9.0").body
      == `{"id":1,"package":"exim","version":"4.9.0","area":"testing","maintainer":"ann",`
        + relations

    expect bo.get("/packages/exim/versions/5").status() == 404
    expect bo.get("/versions?area=testing&package=exim").text_at("items.0.version") == "4.9.0"
    expect bo.get("/versions?area=stable").int_at("items.size") == 0
    expect bo.get("/versions?package=tls").int_at("items.size") == 0
  })
}

test "an upload keeps a repeated requirement, and has each virtual name once" {
  with_server(() => {
    ann = add_maintainer("ann")
    _ = assign(admin(), "exim", "ann")
    body = `{"version":"1","requires":[{"name":"zlib"},{"name":"tls"},{"name":"zlib"}],`
      + `"provides":["mta","mail server","mta"]}`
    expect ann.post("/packages/exim/versions", body).status() == 201

    exim = ann.get("/packages/exim/versions/1")
    expect exim.json_at("requires")
      == `[{"name":"zlib","range":{}},{"name":"tls","range":{}},{"name":"zlib","range":{}}]`
    expect exim.json_at("provides") == `["mta","mail server"]`
  })
}

test "only a package's present maintainer uploads it" {
  with_server(() => {
    (ann, bo) = (add_maintainer("ann"), add_maintainer("bo"))
    expect upload(ann, "lib 1").status() == 404
    _ = assign(admin(), "lib", "ann")
    expect upload(bo, "lib 1").status() == 403 and upload(admin(), "lib 1").status() == 403
    expect upload(ann, "lib 1").status() == 201

    _ = assign(admin(), "lib", "bo")
    refusal = upload(ann, "lib 2")
    expect refusal.text_at("code") == "not_yours" and refusal.text_at("package") == "lib"
    expect upload(bo, "lib 2").status() == 201
  })
}

test "a version can't be uploaded again, however it's spelled" {
  with_server(() => {
    _ = assign(admin(), "lib", "admin")
    _ = upload(admin(), "lib 1, requires libc")
    expect admin().post("/packages/lib/versions", `{"version":"01.0"}`).text_at("code")
      == "version_taken"
    expect admin().get("/packages/lib/versions/1").text_at("requires.0.name") == "libc"
  })
}

test "a malformed upload is refused" {
  with_server(() => {
    _ = assign(admin(), "lib", "admin")
    for body in [
      `{"version":"one"}`,
      `{"version":"1","requires":[{"name":""}]}`,
      `{"version":"1","requires":[{"name":"libc","range":{"atleast":"2"}}]}`,
      `{"version":"1","conflicts":[{"name":"libc","range":{"below":"2.x"}}]}`,
      `{"version":"1","provides":["Mail"]}`,
    ] {
      expect admin().post("/packages/lib/versions", body).status() == 400
    }
  })
}

// ## Dependents

test "a package's stable dependents are listed with their maintainers, nearest first" {
  with_server(() => {
    ann = maintainer_of("ann", [
      "tls 3",
      "exim 4, provides mail, requires tls",
      "draft 1, requires tls",
    ])
    bo = maintainer_of("bo", ["cron 1, requires mail", "cron 2", "loner 1, conflicts tls"])
    _ = promote(ann, ["tls 3", "exim 4"])
    _ = promote(bo, ["cron 1", "loner 1"])

    reply = bo.get("/packages/tls/dependents")
    expect reply.int_at("dependents.size") == 2
    expect reply.json_at("dependents.0")
      == `{"package":"exim","version":"4.0.0","maintainer":"ann","is_direct":true,"through":"tls"}`
    expect reply.json_at("dependents.1")
      == `{"package":"cron","version":"1.0.0","maintainer":"bo","is_direct":false,"through":"exim"}`

    // What a superseded version required no longer counts.
    _ = promote(bo, ["cron 2"])
    expect bo.get("/packages/tls/dependents").int_at("dependents.size") == 1
    expect bo.get("/packages/draft/dependents").body == `{"dependents":[]}`
    expect bo.get("/packages/nothing/dependents").status() == 404
    expect anonymous().get("/packages/tls/dependents").status() == 401
  })
}
