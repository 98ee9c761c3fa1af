# Package Repository Promotion Gate

This is an HTTP service for a software repository, which keeps its data in Postgres. It makes sure that
every package that people rely on can be installed.

The repository has two areas. Maintainers upload new versions to *testing*, and promote batches of their
own packages to *stable*. A batch moves whole, and only if every stable package can still be installed
afterward. That check is called the *gate*, and when it refuses a batch, it says what would break and why.
A package is *installable* if some set of stable packages that includes it meets all of their requirements
without a conflict.

Maintainers whose upgrades need each other promote them together, by a *proposal*. A maintainer can also
*retire* a version from stable, if nothing there needs it. Administrators add accounts, and say who
maintains each package.

## Trying it

You need Stet, curl, and Postgres 14 or later. From this folder, start the server and wait for `ok`. So long
as `DATABASE_URL` isn't set, `stet run` also starts Postgres, with an empty database.

```sh
export ADMIN_TOKEN=only-for-this-example
stet run > server.log 2>&1 &
curl -s --retry 300 --retry-delay 1 --retry-connrefused 127.0.0.1:8080/healthz; echo
```

In the same shell, have the administrator add Ann, and give her two packages. `call` takes a token, a
method, a path and a body.

```sh
call() { curl -s -X "$2" "127.0.0.1:8080$3" -H "Authorization: Bearer $1" -H "Content-Type: application/json" -d "${4-}"; echo; }

ANN=$(call "$ADMIN_TOKEN" POST /accounts '{"name": "ann", "role": "maintainer"}' | sed 's/.*"token":"\([^"]*\)".*/\1/')
call "$ADMIN_TOKEN" PUT /packages/exim '{"maintainer": "ann"}'
call "$ADMIN_TOKEN" PUT /packages/tls '{"maintainer": "ann"}'
```

Ann uploads a library and a mail server that needs it, and promotes them together. The reply is the first
entry in the history. She then sees that `exim` depends on `tls`.

```sh
call "$ANN" POST /packages/tls/versions '{"version": "3.1"}'
call "$ANN" POST /packages/exim/versions '{"version": "4.9",
  "requires": [{"name": "tls", "range": {"at_least": "3", "below": "4"}}],
  "provides": ["mail server"], "conflicts": [{"name": "mail server"}]}'
call "$ANN" POST /promotions '{"versions": [{"package": "tls", "version": "3.1"}, {"package": "exim", "version": "4.9"}]}'
call "$ANN" GET /packages/tls/dependents
```

Next she tries to promote a `tls` that's too new for `exim`.

```sh
call "$ANN" POST /packages/tls/versions '{"version": "4"}'
call "$ANN" POST /promotions '{"versions": [{"package": "tls", "version": "4"}]}'
```

The gate refuses it with 409, and stable stays as it was.

```json
{"error": "this batch would leave packages in stable that can't be installed", "code": "would_break",
 "would_break": [{"package": "exim", "version": "4.9.0", "maintainer": "ann",
   "why": ["exim 4.9.0 requires tls >= 3.0.0 and < 4.0.0, but stable would have tls 4.0.0"],
   "is_cut_short": false}]}
```

Stop the server with `kill %1`. To start again with an empty database, remove the database's folder,
which is named near the top of server.log.

## The API

A caller signs in with the header `Authorization: Bearer TOKEN`. Bodies and replies are JSON.

| Route | Who may call it | What it does or shows |
|-|-|-|
| `POST /accounts` | Administrator | Adds a `maintainer` or an `administrator`, and shows their token once |
| `GET /accounts` | Administrator | Each account's `name` and `role`, oldest first |
| `POST /accounts/:name/token` | Administrator | Replaces a token. For `admin`, it gets 409 `token_is_a_setting` |
| `PUT /packages/:name` | Administrator | Creates a package, or hands it to another maintainer |
| `POST /packages/:name/versions` | Its maintainer | Uploads a version to testing |
| `POST /promotions` | Their maintainer | Promotes a batch |
| `POST /packages/:name/versions/:version/retire` | Its maintainer | Takes a version out of stable |
| `POST /proposals` | Member | Opens a proposal. It takes the same body as a promotion |
| `POST`, `DELETE /proposals/:id/approval` | Member | Approves the caller's versions in it, or withdraws that |
| `POST /proposals/:id/promote` | Member | Promotes it, once every version is approved |
| `POST /proposals/:id/cancel` | Its opener, or an administrator | Cancels it |
| `GET /proposals/:id/check` | Signed in | `{"is_safe": true}`, or the refusal that promoting would get if it were approved |
| `GET /proposals?state=&waiting_for=`, `/proposals/:id` | Signed in | Proposals, and whom each waits for |
| `GET /packages`, `/packages/:name` | Signed in | Packages and their maintainers |
| `GET /versions?area=&package=` | Signed in | What's in `testing` or `stable`, or is `superseded` or `retired` |
| `GET /packages/:name/versions/:version` | Signed in | A version's requirements, conflicts and virtual names |
| `GET /packages/:name/dependents` | Signed in | The stable packages that depend on it, directly or not, and their maintainers |
| `GET /promotions?package=`, `/promotions/:id` | Signed in | The history of promotions and retirements |
| `GET /healthz` | Anyone | Whether the server is up |

The lists of accounts, packages, versions, proposals and promotions come a page at a time. They take
`limit`, and `after` with the last page's `next`.

### Versions and what they declare

A version is one to three numbers, compared from the left, and `2` is `2.0.0`. Stable holds one version
of each package.

An upload may list what it `requires`, what it `conflicts` with, and the virtual names that it `provides`,
such as "mail server". A requirement or a conflict has a `name`, and may have a `range` with any of
`at_least`, `above`, `at_most` and `below`. A conflict with a name also rules out everything that provides
it, whatever the range.

**A provided name meets any requirement on that name, whatever the range, even if it's a real
package's name.** So any maintainer's package that provides `tls` stands in for `tls >= 3`, and the gate
may then allow a change to the real `tls` that it would have refused.

### Promoting a batch

A promotion that goes through gets 201, with its entry in the history. Otherwise nothing moves, and the
reply's `code` says why.

| Status | `code` |
|-|-|
| 403 | `not_yours`, with the `package` |
| 404 | `no_such_package` or `no_such_version`, with the `package` |
| 409 | `not_in_testing`, with the `package`; `would_break`; `undecided`, if the search gave up; or `stable_full` |
| 503 | `busy`, if it waited too long for its turn |

When very much would break, most explanations are cut short. To find the cause, look for one with
`is_cut_short` false that doesn't say that another package "couldn't be installed either". There's always
one, unless it would take over 10,000 sentences.

### Proposals

A proposal is a batch that may hold several maintainers' packages. A *member* is anyone who now
maintains one of them. A member opens it, each member approves it, and any member then promotes it.
It needn't be safe when it's opened, and a check shows who else has to join.

```json
{"id": 1, "opened_by": "ann", "state": "open", "waiting_for": ["bob"],
 "versions": [{"package": "curl", "version": "8.0.0", "maintainer": "bob"},
   {"package": "ssl", "version": "3.0.0", "maintainer": "ann", "approved_by": "ann"}]}
```

An approval covers the versions whose packages the caller maintains at that moment, in that proposal
alone. **It can't be narrowed by naming some in a body, since a route that takes no body ignores one.**
While the proposal is open, it ends if the package is handed to someone else, even if it's then
handed back, or if the approver's token is replaced. **Changing `ADMIN_TOKEN` doesn't end `admin`'s
approvals.**

Refusals come in this order: 404, 403 `not_yours`, 409 `not_open`, and then the rest. Promoting gets 409
`not_approved`, with `waiting_for`, until every version is approved. It's then judged like any batch,
and a refusal leaves the proposal as it was. The promotion shows its `proposal`, and each version's
`approved_by`. A check saves and reserves nothing.

A proposal is `open` until it's `promoted`, when it shows its `promotion`, or `cancelled`, or `stale`
because another promotion took one of its versions out of testing. It then keeps its state and its
approvals for good, and waits for nobody.

### Retiring a version

Retiring takes a version out of stable at once, and puts nothing in its place. It has no body, and
answers 201 with an entry in the history, which is numbered in turn with the promotions:

```json
{"id": 5, "promoted_by": "bob", "promoted_at": "2027-03-01T09:00:00Z",
 "retired": {"package": "wget", "version": "1.0.0"}, "versions": []}
```

The list of promotions shows its `retired` too, and no other entry has one. The version can still be
read, but never uploaded, proposed or promoted again. Its package keeps its maintainer, its versions in
testing and its open proposals, and the next version that's promoted shows no `replaced`.

Refusals come in this order: 404 `no_such_package` or `no_such_version`, 403 `not_yours`, even for an
administrator, and 409 `not_in_stable`. So a request that's sent twice never takes out a newer version.

**Last, the gate judges it, since stable has to stay installable.** If other packages couldn't be
installed without it, it gets 409 `would_break`, which names them and their maintainers. Have those
retired or replaced first. If their maintainer won't give way, an administrator hands them over.
Only its dependents are searched, so it can only be `undecided` if it has some.

### Drop-ins, and batches that can't be decided

A batch is a *drop-in* when each of its versions replaces a stable one and provides the same names,
and both of these hold of every package in stable as it would be:
- Each of its requirements is on a name that it required before, and is met by every package that
  met that earlier requirement.
- Each of its conflicts is with a name that it conflicted with before, and matches only packages
  that the earlier conflict matched.

Packages are compared by name. Where one had several requirements or conflicts on a name, any of them
may be the earlier one. Order and repeats don't matter, and a version may drop requirements and
conflicts. A drop-in can't break anything, so it needs no search, and is never `undecided`.

Any other batch is searched. Installability is NP-complete, so the search has a budget, which the batch
shares with all the packages that depend on it. If that runs out before anything is found to break, the
batch gets `undecided`, even if it's safe, and sending it again won't help. There are three ways out:
- Make the release a drop-in. A new requirement or virtual name can sometimes go in a new package.
- Split the batch, since each part gets a budget of its own.
- Have the hard dependents replaced with simpler versions. The refusal's `undecided` names the package
  where the search stopped. If their maintainer won't, an administrator hands them to someone who will.

## Running it for real

Build it with `stet release`, which runs the tests and writes the program to out/. Give it an empty
database of its own, where it creates its tables. Any number of copies can share that database.

```sh
stet release
DATABASE_URL=postgres://USER:PASSWORD@HOST/DATABASE ADMIN_TOKEN=A-LONG-RANDOM-SECRET out/main
```

| Setting | What it is |
|-|-|
| `DATABASE_URL` | The address of the Postgres database. If that's on another machine, it's reached by TLS |
| `ADMIN_TOKEN` | The only token of the first administrator, `admin`. It has to be at least 16 bytes. To replace it, change this and restart every copy |
| `HOST`, `PORT` | Where to listen. The default is 127.0.0.1:8080 |
| `HOSTS` | The domain names that it answers to, if any |

To revoke any other account's token, replace it.

### Upgrading

**When you upgrade from a build that has no `GET /accounts`, stop its copies first.** They'd go on showing
approvals that a new token has ended, and one that's older than retirements would show a retirement as an
empty promotion. They won't start again afterward.

### Changing the database by hand

**The database doesn't check installability, so a promotion or a retirement that's written by hand skips
the gate.** It also has to take its id from `promotion_counter`, or the server's promotions fail once they
reach that id. src/schema.sql shows the tables, and the checks that the database does make. Those refuse a
restore of the data alone, so restore a whole dump into an empty database.

### If `ADMIN_TOKEN` is stolen

Changing it isn't enough. The thief may have added administrators, and taken over any other account by
replacing its token.

1. Change `ADMIN_TOKEN`, and restart every copy of the server.
2. Read every page of `GET /accounts`. Replace the token of each administrator but `admin`, even those
   that you know, and keep the new tokens to yourself.
3. Check that each new token still signs in, and then list the accounts again. If one doesn't, or
   there's a new administrator, the thief was still at work, so go back to step 2.
4. Replace every maintainer's token, which also ends their approvals in open proposals.
5. `admin`'s own approvals stay. Withdraw them, or cancel those proposals, from `GET /proposals?state=open`.
6. Check who maintains what in `GET /packages`, and hand back any package that was taken. Look in
   `GET /promotions` and `GET /versions?area=testing` for what the thief did, which may be in anyone's name.
7. Give the new tokens to the people that you know. An account can't be deleted, but nobody can use one
   whose token you've thrown away.

## Limits and timings

### Sizes

- A batch or a new proposal may be up to 1 MiB, which is about 28,000 versions, and any other request
  64 KiB. A larger one gets 413.
- Stable holds up to a million requirements, conflicts and virtual names in all. A batch that would take
  it past that gets `stable_full`.
- When stable is that full, a promotion, a retirement, a check or a list of dependents takes up to 1 GiB
  of memory, and a batch that replaces everything takes up to 2 GiB. Each copy of the server runs one
  promotion or retirement, one check and two such lists at once.
- There are no quotas, in stable, in testing or on proposals. An administrator deals with a maintainer who
  fills stable by handing their packages over.

### What the search can decide

The search has a budget of 20 million steps. It gets 10 million more to find which packages can be
installed together. So with a few rivals over a shared base, such as two desktops or three mail servers,
it only works the base out about once for each rival, and the order of uploads doesn't matter.

**That's enough for 60,000 packages with ten requirements each, that between them need six rivals or mixes
of rivals.** With many more, or with a real puzzle, the answer may be `undecided`, and may depend on the
order of uploads. So may 5,000 packages that all conflict and each pull in 500 others.

### How long it takes

These times are from a small machine.

| Request | Time |
|-|-|
| A promotion, a retirement or a list of dependents | A second or two with 60,000 stable packages, or about four if the search has to work round rivals. A few seconds when stable is full |
| A batch of 28,000 versions | Up to ten seconds |
| A search that gives up | A few seconds, and up to ten on the largest repositories |
| Promoting a proposal | About two seconds for 10,000 versions, and six for 28,000 |
| Any other call on a proposal | A second or less for 10,000 versions, and two for 28,000 |
| A page of proposals | No longer for their being large |
| A handover, or a promotion that makes proposals stale | Longer for each open proposal of its packages: about seven seconds for 100,000 small ones, or five for 400 of 10,000 versions |
| Replacing a token | A moment, however much it has opened or approved, once the writes that it waits for are over |
| The first start after a build that has no `GET /accounts` | About a second for each million versions in open proposals |

### Waits, and what to do about a 503

- **Promotions and retirements run one at a time.** One that has waited for a minute behind others gets 503
  `busy`, and so does a check that has waited for a minute behind other checks. Nothing was saved, so send
  it again.
- **A token's replacement waits for that token's writes that are under way.** Its later ones get 401. So
  one slow write can hold it past ten seconds, such as a promotion that makes 200,000 proposals stale, and
  so can a flood of large requests. If it gets 503, send it again, and assume that the old token works
  until you get 201.
- **A handover may get 503 if its package is in some 400,000 open proposals,** since it updates each of
  them. Cancel some of those, and then send it again.

## What's proved, and what's tested

A proof covers every input, and a test covers only those that it tries. `stet prove --thorough` checks the
proofs, and `stet test --thorough --scripts` runs the tests. src/installs.stet defines "installable" for
the proofs.

The proofs have these limits:
- They can't see what a SQL statement does. Reading the right rows, locking them and saving them are
  only tested. So the gate's verdict is proved, but that racing batches can't break stable is only tested.
- They say what has to be true before a request is saved. That a good request goes through is only
  tested, even where the gate is proved to allow it.
- They don't rule out a panic, which fails the request, and they assume Stet's own libraries' claims.

### Proved of the gate

- Versions are ordered by their numbers from the left, and a version's text reads back as itself.
  Each bound of a range means what it says.
- A requirement or a conflict matches whatever provides its name, and the package of that name if its
  version is in the range. It matches nothing else.
- A batch is judged on stable as it would be: the whole batch, every package that the batch doesn't
  replace, and nothing else. This assumes that neither stable nor the batch has a package twice.
- If every package was installable before a change that the gate allows, every package is installable
  after it. Each installable set that the search finds is checked on every call, and that check is proved.
- The gate allows every drop-in, whatever its budget, so long as stable has no package twice.
- The gate allows the retirement of a package that no other depends on, whatever its budget.
- A package that a refusal names really couldn't be installed. Unless the search gave up, a refusal
  names at least one, and if all were installable before, it names every one that would break. The
  search's reasoning, and that it skipped no package that could break, are checked on every call.
- The gate allows an easy batch. That's one where the batch, its dependents and all that they could pull
  in declare no conflict at all, and have no requirement that nothing meets. The budget has to be at
  least `enough_steps` in src/simple.stet. For 60,000 packages with ten requirements each, and five
  providers of each name, that's about a third of the server's budget.

### Proved of a request

- A promotion or a retirement asks for the lock on stable before it reads stable. It's recorded at most
  once, and only if the gate allowed just that change to that stable. Success is only reported once
  it's committed.
- A promotion records just the versions that were asked for, and they were in testing. A retirement
  records just the version that was named, and it was in stable.
- When the gate refuses a promotion or a retirement, nothing is saved. A promotion's refusal has just
  the gate's packages and reasons. For a retirement or a check, that's only tested.
- No promotion takes stable's count of requirements, conflicts and virtual names past its limit.
  Counting them, and that this many fit in memory, are only tested.
- An upload, a direct promotion or a retirement is only saved if the caller maintains each of its packages.
- A proposal is only promoted if the caller is a member, and each version's maintainer has approved it.
  The approvals are read after asking for the locks on the proposal and its packages. Just its versions
  go to the gate.
- A check only says that a proposal is safe if the gate allowed just its versions, asked as a promotion
  would ask. It never asks for the lock on stable, and writes nothing.
- Each write first asks, in its own transaction, whether the caller's token has been replaced. That a
  replaced token is then refused is only tested.
- No token that's stored in the database signs in as `admin`, the account whose id is 1.
- An upload is saved with just the requirements, conflicts and virtual names that were sent, and a
  version is read back with just those that were found for it.
- A list of dependents has every stable package that depends on the one asked about, however
  indirectly, and no other. Each has its own version and maintainer, says rightly whether it's
  direct, and goes `through` a package that it really depends on.
- Apart from migrations, only the functions listed in src/main.stet write to the database, and only a
  promotion or a retirement is given the right to change stable. The compiler checks this.

### Checked by the database, whoever writes to it

Whoever owns the tables can turn these checks off.

- A package has at most one stable version. A version only moves from testing to stable, and then to
  superseded or retired, with a line in the history for each move, and only its own package can
  supersede it. Only the server sees to it that a version begins in testing, and has a number that can
  be read.
- A version can't be deleted, and nothing else about it can change, including its package's name.
  Its requirements, conflicts and virtual names can't be changed, deleted or added to later.
- A promotion and its lines can't be changed, deleted or added to later. Nor can a retirement, which
  promotes nothing and has no proposal.
- A proposal's versions and its opener never change, and it's never deleted. Once it isn't open, nor do
  its state and its approvals, which are the ones that the history shows.
- A proposal has at most one promotion. That can't move some of its versions without the rest, or any
  other, or one that its maintainer hasn't approved with their present token.
- A handover or a new token ends approvals, and a promotion makes other proposals stale. The database
  does these itself.

### Only tested

**Promotions and retirements**
- The SQL reads and writes the right rows, and a reply's JSON has what was worked out. Random batches and
  retirements go through the whole server, beside a model that tries every subset. The batches also come
  from several maintainers at once.
- A batch or a retirement is saved whole under crashes and lost connections.
- Racing batches can't break stable, on one copy of the server or on two.
- A retirement and a handover, new token, promotion or other retirement are answered as if one had come
  first, on one copy of the server or on two.
- A retirement's refusals come in the order given above, and it leaves proposals alone.

**The search and its refusals**
- The search decides the batches of a repository that's shaped like a distribution. It does give up on
  some that are safe, as described above.
- A few rivals over a shared base are decided, whatever the order of uploads.
- The gate's other work is in proportion to the size of stable.
- A refusal words its reasons correctly, names the right maintainers, and says where the search gave up.
- One of a refusal's explanations is whole, and is enough by itself for the model to find that package
  broken.

**Proposals**
- Only those who may do so approve, withdraw and cancel, and refusals come in the order given above.
- An approval covers the right versions, and a proposal waits for the right people. Random approvals,
  handovers and new tokens go through the whole server, beside a model.
- A proposal's promotion and a withdrawal, handover, new token, cancellation or other promotion are
  answered as if one had come first, on one copy of the server or on two.
- A check gives the refusal that promoting would, and promotions don't queue behind it.
- No list of proposals reads their versions.

**Accounts and tokens**
- A caller needs a good token to sign in. Only an administrator adds accounts, lists them and assigns
  packages, and the list has every account.
- Neither a reply to someone else nor the database gives a token away.
- Changing `ADMIN_TOKEN` ends the last one, and a request to replace it is refused and saves nothing.
- A replaced token saves nothing, even by a request that had begun.
- Replacing a token reads nothing that it saved, and a stream of writes can't put off a token's
  replacement or a handover.

**The history and dependents**
- The history says who made each promotion, its routes show that, and replaying it gives what's in stable.
- Dependents are listed once each and nearest first, and `through` is on a shortest way.

**The database and the limits**
- Each of the database's checks refuses a bad write, and what an older build saved still works.
- A request that's too large gets 413, and one that waits too long for its turn gets `busy`.
