# Package Repository Promotion Gate

An HTTP service on Postgres for a software repository with two areas. Maintainers upload to
*testing*, and promote batches of their own packages to *stable*. A batch moves whole, and only if
every stable package can still be installed afterward. A refusal says what would break and why.

## Running it

Build it with `stet release`, which writes the program to out/. It needs Postgres 14 or later, and
creates its own tables. Any number of copies can share one database.

| Setting | |
|-|-|
| `DATABASE_URL` | The Postgres database |
| `ADMIN_TOKEN` | The token of the first administrator, `admin`. At least 16 bytes |
| `HOST`, `PORT` | Where to listen. The default is 127.0.0.1:8080 |
| `HOSTS` | The domain names that it answers to, if any |

With the server running, and `ADMIN_TOKEN` in your shell too:

```sh
call() { curl -s -X "$2" "127.0.0.1:8080$3" -H "Authorization: Bearer $1" ${4:+--json "$4"}; echo; }

ANN=$(call "$ADMIN_TOKEN" POST /accounts '{"name": "ann", "role": "maintainer"}' | sed 's/.*"token":"\([^"]*\)".*/\1/')
call "$ADMIN_TOKEN" PUT /packages/exim '{"maintainer": "ann"}'
call "$ADMIN_TOKEN" PUT /packages/tls '{"maintainer": "ann"}'

call "$ANN" POST /packages/tls/versions '{"version": "3.1"}'
call "$ANN" POST /packages/exim/versions '{"version": "4.9",
  "requires": [{"name": "tls", "range": {"at_least": "3", "below": "4"}}],
  "provides": ["mail server"], "conflicts": [{"name": "mail server"}]}'
call "$ANN" POST /promotions '{"versions": [{"package": "tls", "version": "3.1"}, {"package": "exim", "version": "4.9"}]}'
call "$ANN" GET /packages/tls/dependents

call "$ANN" POST /packages/tls/versions '{"version": "4"}'
call "$ANN" POST /promotions '{"versions": [{"package": "tls", "version": "4"}]}'
```

The last call gets 409:

```json
{"error": "this batch would leave packages in stable that can't be installed", "code": "would_break",
 "would_break": [{"package": "exim", "version": "4.9.0", "maintainer": "ann",
   "why": ["exim 4.9.0 requires tls >= 3.0.0 and < 4.0.0, but stable would have tls 4.0.0"],
   "is_cut_short": false}]}
```

## The API

| Route | Who | |
|-|-|-|
| `POST /accounts` | Administrator | Adds a `maintainer` or an `administrator`, and shows their token once |
| `POST /accounts/:name/token` | Administrator | Replaces a token |
| `PUT /packages/:name` | Administrator | Creates a package, or hands it to another maintainer |
| `POST /packages/:name/versions` | Its maintainer | Uploads a version to testing |
| `POST /promotions` | Their maintainer | Promotes a batch |
| `GET /packages`, `/packages/:name` | Signed in | Packages and their maintainers |
| `GET /versions?area=&package=` | Signed in | What's in `testing` or `stable`, or is `superseded` |
| `GET /packages/:name/versions/:version` | Signed in | A version's requirements, conflicts and virtual names |
| `GET /packages/:name/dependents` | Signed in | The stable packages that depend on it, directly or not, and their maintainers |
| `GET /promotions?package=`, `/promotions/:id` | Signed in | The history |
| `GET /healthz` | Anyone | Whether the server is up |

The three lists take `limit`, and `after` with the last page's `next`.

A version is one to three numbers, compared from the left, and `2` is `2.0.0`. A `range` may have
any of `at_least`, `above`, `at_most` and `below`. Stable holds one version of each package.

| A promotion's refusal | `code` |
|-|-|
| 403 | `not_yours`, with the `package` |
| 404 | `no_such_package` or `no_such_version`, with the `package` |
| 409 | `not_in_testing`, with the `package`; `would_break`; or `undecided`, if the search gave up |
| 503 | `busy`, after a minute behind other promotions |

With 60,000 stable packages, a promotion or a list of dependents takes under a second on a small
machine, and a batch of 28,000 takes about three. Promotions run one at a time.

## What's proved, and what's tested

src/installs.stet defines "installable". The proofs are about lists of releases in memory. They take
as given whether one release matches a requirement or a conflict, which is only tested.

**Proved**
- If every package was installable before a change that the gate allows, every package is installable
  after it. The search itself isn't proved: its installations are checked on every call, by a check
  that is.
- A package that a refusal names really couldn't be installed, and a refusal names at least one unless
  the search gave up. The search's reasoning is likewise checked on every call.
- The walk that finds dependents leaves none out.
- A promotion asks for the lock before it reads stable, and saves only after the gate has said yes.

**Checked by the database at each commit**
- A package has at most one stable version, and a version only moves from testing to stable to
  superseded, with a line in the history for each move. A saved requirement, conflict or line
  of history can't be changed or deleted.

**Only tested**
- That the gate is given stable and the batch as they're stored, that just that batch is saved, and
  that the reply reports the gate's answer. Random batches go through the whole server, beside a
  model that tries every subset.
- That a batch moves whole under crashes and lost connections, and that racing batches can't break
  stable, on one copy of the server or on two.
- That the search seldom gives up, that a refusal names *every* package that would break, and the
  wording of its reasons.
- That a list of dependents has nothing extra, and the right maintainers.
- Who may do what, the order of versions, and the history's contents.
