# Notes

## What must always hold
1. After every promotion and every retirement, each stable package can be installed from stable. So two
   changes that are each safe alone never break stable together.
2. A batch, a proposal or a retirement is saved whole or not at all, even if the server dies partway, and
   at most once, whatever races it.
3. Only an administrator assigns a package. Only its maintainer at that moment uploads or retires a
   version of it. A version reaches stable only if its maintainer at that moment promotes it directly, or
   has approved exactly that batch.
4. A refusal names what would break and why, and never blames a package that could be installed. For at
   least one, it shows the requirements and conflicts that break it.
5. A safe change is only refused if the search runs out of budget, or stable has no room for its batch.
   For a retirement, that search covers only its dependents. A drop-in, as README.md defines it, is never
   undecided. With a few rivals over a shared base, the order of uploads doesn't decide the answer.
6. The list of a package's dependents leaves none out, however indirect, and has nothing else.
7. An uploaded version never changes and is never deleted. Replaying the history in order gives exactly
   what's in stable. It shows who approved each version of a proposal, and is never rewritten.
8. Stable never grows too large for a promotion to read, since it could then never be made smaller.
9. A token is shown once, to the administrator who made it, and isn't stored. Only the current
   `ADMIN_TOKEN` signs in as `admin`.
10. Nothing that a token has saved can keep it from being replaced. Once that's answered, nothing that
    the old token sent is saved.
11. Once a withdrawal, handover, token replacement or cancellation has been answered, nothing more is
    promoted on an approval that it ended.
12. A proposal that isn't open keeps its state and its approvals for good.

## Other rules
### Packages and versions
- Names are 1 to 100 of a-z, 0-9, `+`, `-`, `.`, `_` and single spaces, and start with a letter or digit.
  A path whose name or version can't be read gets a plain 404.
- A package has one maintainer. An administrator uploads and promotes only packages assigned to them.
- Testing accepts any version, even one that can't be installed or whose range holds no version.
- A package never conflicts with itself, even in deciding what's a drop-in, and may meet its own
  requirement.
- A package counts as a dependent even if another provider could meet its requirement. A package isn't
  its own dependent, and one with no stable version has none.

### Promoting and retiring
- A version that's lower than the stable one may be promoted. A superseded or retired one can't come
  back, so to roll back, upload it again under a new number.
- A harmful version can be covered with an empty one that meets the same requirements. If others pin it
  exactly, one that provides its own name does that.
- Versions are retired one at a time, dependents first. Of packages that need each other, one first has
  to be replaced with a version that doesn't.
- A retirement may get `busy` in place of any other refusal.
- Refused batches and retirements aren't in the history.
- The explanation that gives a refusal's cause needn't be listed first. The others share 10,000
  sentences, with at least three each.
- If a `would_break` refusal has an `undecided` too, more may break than is listed.
- The `idempotency-key` header is ignored. A batch that's sent again after it went through gets 409
  `not_in_testing`, and a proposal that's sent twice is opened twice.

### Proposals
- Opening a proposal gets 400 for a body that isn't a batch, then 404 for any missing package, 404 for
  any missing version, 403, and last 409 `not_in_testing`. Its 403 names no package.
- A proposal's opener may cancel it even once they're no longer a member. If all of its packages are
  the opener's, it still needs their approval.
- A proposal that isn't open still shows each package's current maintainer, and that decides who gets 403.
- A proposal is judged with its versions in the order of their packages' names, whichever order they
  were sent in.
- A promotion shows its `proposal` in the list of promotions too. A direct one has neither that nor
  `approved_by`.

### What waits for what
- A package's uploads, promotions, retirements and handovers take turns, so a handover only waits for
  the ones that came before it. Opening, approving, withdrawing from and promoting a proposal take a
  turn on each of its packages.
- While a proposal's promotion is being judged, whatever would change its approvals or its state waits
  for it.
- A token's replacement also waits for a change that's under way to a proposal that the account has
  approved. With over 64 accounts, it may wait for one that another account has approved.
