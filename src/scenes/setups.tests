// The repositories that scenes start from.
import server/scenarios { Reply, TestClient }
import ../main { with_server }
import ../notation
import ./calls { add_maintainer, admin, approve, assign, opened, promote, upload }

// ## Maintainers

// Has the packages of these releases assigned to the client, who then uploads them to testing.
pub fn upload_own(client: TestClient, releases: [Text]) {
  for text in releases {
    _ = assign(admin(), notation.release(text).name, client.name)
    expect upload(client, text).status() == 201
  }
}

// A new maintainer, who has these releases in testing.
pub fn maintainer_of(name: Str, releases: [Text]) -> TestClient {
  client = add_maintainer(name)
  upload_own(client, releases)
  client
}

// Uploads these releases as the client's own, and promotes them in one batch.
pub fn ship(client: TestClient, releases: [Text]) -> Reply {
  upload_own(client, releases)
  promote(client, releases)
}

// Eight pigeons don't fit in seven holes, and the search tries every way before it tries the spare.
pub fn puzzle(k: Int) -> List<Text> {
  var seats = List<Text>(), spare = "spare-{k} 1", loft = "loft-{k} 1, requires lib >=1 <2"
  for p in 1..=8 {
    for h in 1..=7 {
      hole = "hole-{k}-{h}"
      seats.push("seat-{k}-{p}-{h} 1, provides pigeon-{k}-{p}, provides {hole}, conflicts {hole}")
    }

    spare += ", provides pigeon-{k}-{p}"
    loft += ", requires pigeon-{k}-{p}"
  }

  for h in 1..=7 { spare += ", conflicts hole-{k}-{h}" }
  seats + [spare, loft]
}

// ## A team

pub data Team { ann: TestClient, bob: TestClient, cy: TestClient, dee: TestClient }

const old_ssl: Str = "requires ssl >=1 <2"
const new_ssl: Str = "requires ssl >=3"

// Ann's ssl 1 and Bob's curl 7 are stable, and her ssl 3 and his curl 8 and wget 1 are in testing.
// Cy and Dee maintain nothing yet.
fn new_team() -> Team {
  ann = maintainer_of("ann", ["ssl 1", "ssl 3"])
  bob = maintainer_of("bob", ["curl 7, {old_ssl}", "curl 8, {new_ssl}", "wget 1, {old_ssl}"])
  expect promote(ann, ["ssl 1"]).status() == 201 and promote(bob, ["curl 7"]).status() == 201
  Team { ann, bob, cy: add_maintainer("cy"), dee: add_maintainer("dee") }
}

// For proposals. Ann's ssl 3 breaks Bob's curl 7 and Cy's git 1, and their next versions require
// it.
pub fn with_team(scene: fn(Team)) {
  with_server(() => {
    team = new_team()
    upload_own(team.cy, ["git 1, {old_ssl}", "git 2, {new_ssl}"])
    expect promote(team.cy, ["git 1"]).status() == 201
    scene(team)
  })
}

pub const trio: List<Text> = ["ssl 3", "curl 8", "git 2"]

// Stable before and after the trio is promoted.
pub const before_trio: Str = "curl 7.0.0, git 1.0.0, ssl 1.0.0"
pub const after_trio: Str = "curl 8.0.0, git 2.0.0, ssl 3.0.0"

// Ann opens the trio, and all three approve it.
pub fn approved_trio(team: Team) -> Int {
  id = opened(team.ann, trio)
  for client in [team.ann, team.bob, team.cy] { expect approve(client, id).status() == 200 }
  id
}

// For retirements. Ann's ssl 1 is needed by Bob's curl 7 and wget 1. Cy's game has nothing to do
// with them.
pub fn with_game(scene: fn(Team)) {
  with_server(() => {
    team = new_team()
    upload_own(team.cy, ["game 1", "game 2"])
    expect promote(team.bob, ["wget 1"]).status() == 201
    expect promote(team.cy, ["game 1"]).status() == 201
    scene(team)
  })
}

// Stable with each version of the game.
pub const with_game_1: Str = "curl 7.0.0, game 1.0.0, ssl 1.0.0, wget 1.0.0"
pub const with_game_2: Str = "curl 7.0.0, game 2.0.0, ssl 1.0.0, wget 1.0.0"
