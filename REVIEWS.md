# Reviews

## 2027-01-07, at 956b3a3
**No bug found.** All of this was tried on the built server, with Postgres 15.

- 25,000 random calls on two copies, beside a separate model that tries every subset: uploads,
  promotions, retirements, proposals, handovers, new tokens and dependents. Every answer matched.
- 85,000 calls from 24 callers at once, while the two copies were killed ten times. There was no 500 and
  no deadlock. The history had each of the 3,786 changes that were answered, left stable installable at
  every step, and replayed to exactly stable.
- Strangers, repeats, odd names and version numbers, misspelled fields and forged cursors.
- 60,000 packages, batches of 28,000 on a database that had been in use, and a stable that was exactly
  full. A retirement still got through behind 100 slow ones from another maintainer.
- An upgrade from the build before retirements, and a dump and restore.

### For the owner to decide
README.md or NOTES.md names each of these, and each could hurt a user. Worst first.

1. **Any maintainer can stand in for another's package.** Bob's `curl` requires `tls` below 2, and Cy
   promotes a `game` that provides `tls`. Ann then retires the only real `tls` and gets 201, so `curl`
   counts as installable with a game for its TLS library. Should providing a real package's name need
   its maintainer's consent?
2. **Any maintainer can keep another's harmful version from being retired.** Bob promotes a package
   that requires exactly Ann's `ssl 1`. She then gets 409 `would_break` for retiring it, and for
   promoting `ssl 1.0.1`. The ticket lists no such refusal, though SPEC.md implies it. Is that wanted?
   NOTES.md says that such a version can't be covered either, which is wrong: an `ssl 1.0.2` that
   provides `ssl` got 201. But that stands in for every range of `ssl`, as in 1.
3. **One conflict in all of stable can make a safe change `undecided` for good.** `gnome` conflicts with
   `kde`, and both need a base of 500 packages with ten requirements each, over `libc`. 4,000 apps,
   promoted 1,000 at a time, need `gnome` and `kde` by turns. Retiring one of two providers of `libc` got
   `undecided` each time, and so did adding a virtual name to the other. That's more like a real
   distribution than README.md's 5,000 that all conflict, and a retirement can't be split or made a
   drop-in. Should an administrator be able to give a larger budget?
4. **An approval outlives a stolen `ADMIN_TOKEN`.** `admin` approves a proposal, and the token is changed.
   Bob then promotes it and gets 201, with `admin`'s version shown as approved by `admin`.
5. **An older copy hides a retirement from a mirror.** If one is left running, it shows the entry as an
   empty promotion with 200, and its `GET /versions` gets 500. Only README.md's warning prevents that.
6. **One maintainer can fill stable.** 1,600 packages with 620 virtual names each left room for about
   6,000 relations in all. Once that was used, a package with one virtual name got `stable_full`.

### Slow, but not bugs
- After 80 small proposals, the first withdrawal from one of 28,000 versions took 5 to 6 seconds, in
  three runs of three. README.md says two.
- With 300 maintainers, 3,000 open proposals of two versions each, and 23 of 28,000 (one of them open),
  `GET /proposals?waiting_for=` took 8 to 9 seconds.
