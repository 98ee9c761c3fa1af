// Random steps on proposals go through the whole server, beside a slow model.
import random
import ../main { with_server }
import ./calls {
  add_maintainer, admin, approve, approvers, assign, cancel, not_approved, opened, promote_proposal,
  proposal, proposal_ids, upload, waiting_for, with_new_token, withdraw,
}

with main

const people: List<Text> = ["ann", "bo", "cy"]

// A slow model of a proposal, from README.md's words. Each version is its package's next one, and
// `approvers` has an item for each of `packages`, which is "-" if nobody has approved it.
data Paper { packages: List<Size>, approvers: List<Text>, state: Text = "open" }

// `owners` and `numbers` have each package's maintainer and its next version.
data Desk { owners: List<Text>, numbers: List<Int>, papers: List<Paper> = [] }

fn Desk.items(self, packages: [Size]) -> List<Text> { packages.map(at => "p{at} {@numbers[at]}") }

fn Desk.awaited(self, paper: Paper) -> List<Text> {
  var names = List<Text>()
  for at, package in paper.packages {
    if paper.state == "open" and paper.approvers[at] == "-" { names.push_unique(@owners[package]) }
  }

  names.sorted()
}

// Ends the approvals in open proposals that `is_ended` picks, by their package and their approver.
fn Desk.end_approvals(edit self, is_ended: fn(Size, Str) -> Bool) {
  for edit paper in @papers {
    for at, package in paper.packages {
      if paper.state == "open" and is_ended(package, paper.approvers[at]) {
        paper.approvers[at] = "-"
      }
    }
  }
}

fn Desk.expect_shown(self) {
  page = admin().get("/proposals")
  for at, paper in @papers {
    shown = proposal(at + 1)
    expect shown.text_at("state") == paper.state and approvers(shown) == paper.approvers
    expect waiting_for(shown) == @awaited(paper)
    expect page.json_at("items.{at}.waiting_for") == shown.json_at("waiting_for")
  }

  for name in people {
    ids = List.filled_by(@papers.size, at => at + 1)
    expect proposal_ids("waiting_for={name}")
      == ids.filter(id => @awaited(@papers[id - 1]).has(name))
  }
}

test "over many random steps, approvals and whom they wait for are as the model says" {
  set_time_limit(5m)
  seed = each(0..6)
  with_server(() => {
    var rng = random.new(u64(seed))
    var clients = Map.of(people, name => (copy name, add_maintainer(name)))
    var desk = Desk {
      owners: List.filled_by(5, at => copy people[at % 3]),
      numbers: List.filled(5, 1),
    }

    for at, owner in desk.owners {
      _ = assign(admin(), "p{at}", owner)
      expect upload(clients[owner], "p{at} 1").status() == 201
    }

    for _ in 0..80 {
      (step, name, package) = (rng.below(14), people[rng.below(3)], Size(rng.below(5)))
      open_ids = List
        .filled_by(desk.papers.size, at => at + 1)
        .filter(id => desk.papers[id - 1].state == "open")
      if open_ids.size < 3 {
        packages =
          List.filled_by(5, at => Size(at)).filter(at => at == package or rng.below(3) == 0)
        _ = opened(clients[desk.owners[package]], desk.items(packages))
        desk.papers.push(Paper { packages, approvers: List.filled(packages.size, "-") })
        continue
      }

      id = open_ids[rng.below(open_ids.size)]
      paper = copy desk.papers[id - 1]
      member = copy desk.owners[paper.packages[rng.below(paper.packages.size)]]
      match step {
        0..=6 => {
          reply = if step == 0 {
            withdraw(clients[member], id)
          } else {
            approve(clients[member], id)
          }

          expect reply.status() == 200
          for at, own in paper.packages {
            if desk.owners[own] != member { continue }
            desk.papers[id - 1].approvers[at] = if step == 0 { "-" } else { member }
          }
        }
        7 | 8 => {
          expect assign(admin(), "p{package}", name).status() == 200
          if desk.owners[package] != name { desk.end_approvals((at, _) => at == package) }
          desk.owners[package] = name
        }
        9 | 10 => {
          clients[name] = with_new_token(name)
          desk.end_approvals((_, approver) => approver == name)
        }
        11 => {
          expect cancel(admin(), id).status() == 200
          desk.papers[id - 1].state = "cancelled"
        }
        else => {
          reply = promote_proposal(clients[member], id)
          if not desk.awaited(paper).is_empty() {
            expect not_approved(reply) == desk.awaited(paper)
            continue
          }

          expect reply.status() == 201 and approvers(reply) == paper.approvers
          desk.papers[id - 1].state = "promoted"
          for edit other in desk.papers {
            if other.state == "open" and other.packages.any(at => paper.packages.has(at)) {
              other.state = "stale"
            }
          }

          for at in paper.packages {
            desk.numbers[at] += 1
            expect upload(clients[desk.owners[at]], desk.items([at])[0]).status() == 201
          }
        }
      }

      desk.expect_shown()
    }
  })
}
