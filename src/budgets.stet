// How long the search may take. It counts steps and not time, so the same change always gets the
// same answer. Each number here has a say in which changes are `undecided`.
//
// A run of the search has a budget, and half as much again for filling its installations. If it
// gives up after filling one, the gate runs it again, with the same budget and no filling. So
// giving up can take two and a half budgets in all.

// The server's budget for one run, which is a second or two of work. README.md says what it's
// enough for.
pub const search_steps = 20_000_000

// These are apart from the budget, so that filling never uses up steps that a package needed.
pub fn filling_steps(budget: Int) -> Int { budget / 2 }

// How many steps in a row filling may take without adding a package, before it leaves the `nth`
// installation as it is. That took `cost` steps to build, and the run has `total` for filling.
//
// A package that's added saves building the installation again, so it's worth a share of `cost`. A
// few rivals only need a few installations, so the first ones are worth a share of the total too.
// The square keeps those shares' sum under 1.65 totals, however many installations there are, and
// the costs sum to about a budget at most, which is two totals. So with a quarter of each, running
// out of patience every time still doesn't use the total up.
pub fn patience(cost: Int, nth: Int, total: Int) -> Int { max(cost, total / nth / nth) / 4 }
