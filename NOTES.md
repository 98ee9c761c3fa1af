# Notes

## Open questions
- **Should replacing a token stop its writes that are under way, and not wait for them?** It waits, as it
  always has. So one slow write can hold it past ten seconds, such as a promotion that makes 200,000
  proposals stale, or a flood of large requests. If it gets 503, send it again.
- **Should a handover be safe from very many proposals too?** It updates each open proposal of its package,
  so with some 400,000 of those it gets 503 until some are cancelled. There are no quotas to prevent that.

## What must always hold
1. After every promotion, drop-in or not, and every retirement, each stable package can be installed
   from stable.
2. A batch moves whole or stays put, even if the server dies partway. So does a retirement.
3. Two batches or retirements that are each safe alone never break stable together.
4. Only a package's maintainer uploads it, and only an administrator assigns it. A version reaches
   stable only if its maintainer at that moment promotes it directly, or has approved exactly that batch.
   Only a package's maintainer at that moment retires its version.
5. A refusal names what would break and why, and never blames a package that could be installed.
   For at least one, it shows the requirements and conflicts that break it.
   A safe batch is only refused if the search runs out of budget, or stable has no room for it.
   A safe retirement is only refused if the search for its dependents runs out of budget.
   A drop-in, as README.md defines it, is never refused as undecided. With a few rivals over a shared
   base, the order of uploads doesn't decide the answer.
6. The list of a package's dependents leaves none out, however indirect, and has nothing else.
7. An uploaded version never changes and is never deleted. Replaying the history in order gives exactly
   what's in stable. It shows who approved each version of a proposal, and is never rewritten.
8. A token is shown once, to the administrator who made it, and isn't stored.
9. Nothing that a token has saved can keep it from being replaced. Once that's answered, nothing that
   the old token sent is saved, and nothing is promoted on an approval that it gave.
10. Stable never grows too large for a promotion to read, since it could then never be made smaller.
11. Only the current `ADMIN_TOKEN` signs in as `admin`.
12. Once a withdrawal, handover, token replacement or cancellation has been answered, nothing more is
    promoted on an approval that it ended.
13. A proposal moves whole and at most once, whatever races it. One that isn't open keeps its state and
    its approvals for good.

## Other rules
- A package has one maintainer. An administrator uploads and promotes only packages assigned to them.
- A batch that's promoted directly holds only its caller's packages. Any other needs a proposal.
- Opening a proposal gets 400 for a body that isn't a batch, then 404 for any missing package, 404 for
  any missing version, 403, and last 409 `not_in_testing`. Its 403 names no package.
- A proposal's opener may cancel it even once they're no longer a member. If all of its packages are
  the opener's, it still needs their approval.
- A proposal that isn't open still shows each package's current maintainer, and that decides who gets 403.
- A proposal is judged with its versions in the order of their packages' names, whichever order they
  were sent in.
- A promotion shows its `proposal` in the list of promotions too. A direct one has neither that nor
  `approved_by`.
- There are no quotas, in stable, in testing or on proposals. An administrator deals with a maintainer who fills
  stable by handing their packages over.
- A package's uploads, promotions, retirements and handovers take turns, so a handover only waits for
  the ones that came before it. Opening, approving, withdrawing from and promoting a proposal take a
  turn on each of its packages.
- While a proposal's promotion is being judged, whatever would change its approvals or its state waits
  for it.
- Everyone who is signed in can read the whole repository. Only an administrator lists the accounts.
- Replacing a token is how to revoke one. It waits for that token's writes that are under way, and
  the rest get 401. It also waits for a change that's under way to a proposal that the account has
  approved. With over 64 accounts, it may wait for one that another account has approved.
- Names are 1 to 100 of a-z, 0-9, `+`, `-`, `.`, `_` and single spaces, and start with a letter or digit.
- Testing accepts any version, even one that can't be installed or whose range holds no version.
- A version that's lower than the stable one may be promoted. A superseded or retired one can't come
  back, so to roll back, upload it again under a new number.
- A version only leaves stable by being replaced or retired.
- A version that others need can't be retired. It gets 409 `would_break` or `undecided`, after the other
  refusals. If their maintainer won't give way, an administrator hands them over.
- A harmful version can be covered with an empty one that meets the same requirements. If others pin it
  exactly, one that provides its own name does that.
- Versions are retired one at a time, dependents first. Of packages that need each other, one first has
  to be replaced with a version that doesn't.
- A retirement waits in the promotions' queue, so it may get `busy` in place of any other refusal. A
  path whose name or version can't be read gets a plain 404, as on the other routes.
- A package never conflicts with itself, even in deciding what's a drop-in, and may meet its own
  requirement.
- A provided name meets any requirement on that name, whatever the range, even if a real package has
  that name.
- A conflict with a name also rules out everything that provides it, whatever the range.
- A package counts as a dependent even if another provider could meet its requirement. A package isn't
  its own dependent, and one with no stable version has none.
- One of a refusal's explanations rests on no other broken package, and is whole unless it alone has
  over 10,000 sentences. It needn't be listed first. The others share 10,000, with at least three each.
  One that's longer is marked `is_cut_short`.
- If the search gave up, `undecided` names where, and more may break than is listed.
- Refused batches and retirements aren't in the history. A batch that's sent again after it went through
  gets 409 `not_in_testing`. The `idempotency-key` header is ignored.
- A route that takes no body ignores one.
- A proposal that's sent twice is opened twice.
- A batch or a new proposal may be up to 1 MiB, and any other request 64 KiB.
