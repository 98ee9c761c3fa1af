# Notes

## Open questions
- **Does a provided name meet a requirement that has a version range?** SPEC.md says that it
  "satisfies anything requiring that name", so it does, even if a real package has the same name.
  That lets any maintainer's package stand in for `libssl >= 3`. Debian would say no.
- **How do two maintainers upgrade in lockstep?** A batch holds only its caller's packages. If
  `lib 2` and `app 2` each need the other to move, either `app` first accepts both versions of
  `lib`, or an administrator gives both packages to one maintainer for a while.
- **What if the search can't tell?** Installability is NP-complete, so the search has a budget. A
  batch that exhausts it is refused as undecided, though it may be safe.

## What must always hold
1. After every promotion, each stable package can be installed from stable.
2. A batch moves whole or stays put, even if the server dies partway.
3. Two batches that are each safe alone never break stable together.
4. Only a package's maintainer uploads or promotes it, and only an administrator assigns it.
5. A refusal names what would break and why, and never blames a package that could be installed.
6. The list of a package's dependents leaves none out, however indirect.
7. An uploaded version never changes, and the history accounts for everything in stable.
