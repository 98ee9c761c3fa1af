# Reviews

## 2027-01-07, at 956b3a3
**No bug found.** All of this was tried on the built server, with Postgres 15.

- 25,000 random calls on two copies, beside a separate model that tries every subset: uploads,
  promotions, retirements, proposals, handovers, new tokens and dependents. Every answer matched.
- 85,000 calls from 24 callers at once, while the two copies were killed ten times. There was no 500 and
  no deadlock. The history had each of the 3,786 changes that were answered, left stable installable at
  every step, and replayed to exactly stable.
- Strangers, repeats, odd names and version numbers, misspelled fields and forged cursors.
- 60,000 packages, batches of 28,000 on a database that had been in use, and a stable that was exactly
  full. A retirement still got through behind 100 slow ones from another maintainer.
- An upgrade from the build before retirements, and a dump and restore.

### For the owner to decide
README.md or NOTES.md names each of these, and each could hurt a user. Worst first.

1. **Any maintainer can stand in for another's package.** Bob's `curl` requires `tls` below 2, and Cy
   promotes a `game` that provides `tls`. Ann then retires the only real `tls` and gets 201, so `curl`
   counts as installable with a game for its TLS library. Should providing a real package's name need
   its maintainer's consent?
2. **Any maintainer can keep another's harmful version from being retired.** Bob promotes a package
   that requires exactly Ann's `ssl 1`. She then gets 409 `would_break` for retiring it, and for
   promoting `ssl 1.0.1`. The ticket lists no such refusal, though SPEC.md implies it. Is that wanted?
   NOTES.md says that such a version can't be covered either, which is wrong: an `ssl 1.0.2` that
   provides `ssl` got 201. But that stands in for every range of `ssl`, as in 1.
3. **One conflict in all of stable can make a safe change `undecided` for good.** `gnome` conflicts with
   `kde`, and both need a base of 500 packages with ten requirements each, over `libc`. 4,000 apps,
   promoted 1,000 at a time, need `gnome` and `kde` by turns. Retiring one of two providers of `libc` got
   `undecided` each time, and so did adding a virtual name to the other. That's more like a real
   distribution than README.md's 5,000 that all conflict, and a retirement can't be split or made a
   drop-in. Should an administrator be able to give a larger budget?
4. **An approval outlives a stolen `ADMIN_TOKEN`.** `admin` approves a proposal, and the token is changed.
   Bob then promotes it and gets 201, with `admin`'s version shown as approved by `admin`.
5. **An older copy hides a retirement from a mirror.** If one is left running, it shows the entry as an
   empty promotion with 200, and its `GET /versions` gets 500. Only README.md's warning prevents that.
6. **One maintainer can fill stable.** 1,600 packages with 620 virtual names each left room for about
   6,000 relations in all. Once that was used, a package with one virtual name got `stable_full`.

### Slow, but not bugs
- After 80 small proposals, the first withdrawal from one of 28,000 versions took 5 to 6 seconds, in
  three runs of three. README.md says two.
- With 300 maintainers, 3,000 open proposals of two versions each, and 23 of 28,000 (one of them open),
  `GET /proposals?waiting_for=` took 8 to 9 seconds.

## 2027-01-07, at a9cfb82
**One bug found.** This review looked where the last one didn't, on the built server with Postgres 15.

### Bug: a token's holder can keep it from being replaced
- **Input.** Ann maintains 10,000 packages, each with a version in testing. With her token, open a
  proposal of them all and approve it, 400 times over. That took one caller under eight minutes. Then
  `admin` sends `POST /accounts/ann/token`, with nothing else going on.
- **The right answer** is 201, and 401 for the old token from then on. NOTES.md says that replacing a
  token is how to revoke one, and there's no other way. Whoever has stolen one mustn't be able to stop that.
- **What it did.** It answered 503 `it can't be done now` after 30 seconds, and again when it was
  repeated. The old token then promoted a version to stable, and got 201.
- **How much it takes.** 3,000 proposals of 1,000 packages did the same, also after a restart and a
  vacuum. With 1,000 such proposals the replacement took 10 seconds, and went through. So it takes
  millions of open approvals, which is abuse and not ordinary use.
- **A way round.** Once `admin` had cancelled 1,500 of the 3,000, one at a time, it went through in 18
  seconds. Nothing in the 503 or in README.md points to that, and the token works meanwhile.

### For the owner to decide
These are besides the six above. Worst first.

7. **A large refusal may never give its cause.** 3,400 apps need `ssl` through two other packages, and
   `tls` through two more. Promoting an `ssl 2` that conflicts with `tls` names all 3,400, each with three
   sentences and `is_cut_short`. Neither `ssl` nor the conflict is anywhere in the reply, and no route
   gives the rest. With 2,000 apps the conflict is still missing, and with 1,000 it's there. NOTES.md
   allows the cut, but SPEC.md says that a refusal says why. Should one explanation always be whole?
8. **An administrator who was added with a stolen `ADMIN_TOKEN` outlives it, unseen.** `admin` adds the
   administrator `eve`, and the token is changed. No route lists accounts, so it takes SQL to find her.
   She replaces Ann's token and retires a version with the new one, and the history says that Ann did it.
   README.md's advice on a stolen token covers only approvals. Should accounts be listed?

### Tried, and found right
- The wording of refusals. Over 7,200 random batches, a separate solver agreed with every verdict. All
  22,520 sentences were true, each of the 9,187 explanations was enough to show its package broken, and
  none went in a circle.
- 1,640 database connections cut at random, many of them at a commit. No upload or batch was saved in
  part, every 201 for a promotion or a retirement was in the history, and each one that was saved without
  a 201 was answered "it may have been done".
- A copy frozen in the middle of a promotion, while another promoted a batch that clashed with it. Only
  the second got in. Also a shutdown with 20 promotions waiting.
- Batches and proposals of 28,000 to 32,700 after Postgres had planned for small ones, and a handover and
  a new token under 8,000 approved proposals of one package.
- Breaking five libraries among 40,000 packages, which named the right number each time, and puzzles of
  up to 22,000 packages, which were given up on within two seconds.
- Odd values of `ADMIN_TOKEN`, repeated JSON keys, the largest uploads, names such as `g++` and `null` in
  filters, and paging across two copies.

### Noticed, but not bugs
- A maintainer of one package can open proposals of 27,000 others' versions, from 40 or more callers at
  once. Replacing that token then took 15 seconds on one copy, 22 on two, and 29 on three or four. It
  always went through, but the limit is 30.
- Breaking 5,000 providers of a name that 5,000 others require took 1 GiB, with only 15,000 relations in
  stable. The refusal named 8,994 of the 10,000, and said that the search gave up.
- A body that's sent to a route that takes none is ignored. So an approval whose body names one version
  approves all of the caller's.
