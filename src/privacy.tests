// Each test plays a scene in two worlds that differ in Ana's private data, and fails if any route
// answers an outsider differently. Both worlds have the same cutoffs and counts, and the same rank
// for the outsider, since those are meant to be told.
import json
import keys
import server/scenarios { Reply, TestClient }
import server/test_db
import server/two_worlds
import ./database
import ./main
import ./scenes {
  Entrant, add_applicant, add_reviewer, close, enter, new_program, set_score, start_round,
}

with scenarios
with Keys, keys.KeyChecks = scenes.test_keys()

// The two worlds' clocks only agree if the server has one core.
fn with_server(scene: fn()) {
  test_db.run(main.main, database.Migrations.steps, settings: ["STET_CORES=1"], scene)
}

const setup: Str = `
  {"name":"Law","open_places":2,"reserved":[
    {"code":"income","places":1,"requires":["public_school","low_income"]}]}
  `

data Cast { program: Int, rui: TestClient, ana: Entrant, caio: Entrant, bia: Entrant }

// Ana and Caio get their scores later, and Bia is ranked between them.
fn cast() -> Cast {
  program = new_program(setup)
  people = ["ana", "caio", "bia"].map(name => enter(add_applicant(name), program))
  _ = set_score(program, people[2].id, "500")
  Cast { program, rui: add_reviewer("rui"), ana: people[0], caio: people[1], bia: people[2] }
}

fn Cast.set_scores(self, ana: Str, caio: Str) -> Reply {
  _ = set_score(@program, @caio.id, caio)
  set_score(@program, @ana.id, ana)
}

fn Cast.claim_and_review(self, criterion: Str, review: Str) -> Reply {
  body = json.object().put("criterion", criterion).put("evidence", "proof of {criterion}").finish()
  @rui.post("/claims/{@ana.post("/claims", body).int_at("id")}/reviews", review)
}

fn Cast.run_round(self) {
  close(@program)
  expect start_round(@program).status() == 201
}

// Tries each of an applicant's writes on Ana's rows.
fn Cast.pry(self, client: TestClient) {
  as_ana = Entrant { ..@ana, client }
  for path in ["/accept", "/decline", "/withdraw"] { _ = as_ana.post(path) }
  _ = as_ana.submit("public_school")
  _ = client.delete("/claims/1")
  _ = scenes.choose(client, [@ana.id])
}

const filters: List<Text> = [
  "/applications?limit=1",
  "/applications?status=waiting",
  "/applications?status=declined",
  "/applications?is_scored=true",
  "/claims?limit=1",
  "/claims?status=verified",
  "/claims?application_id=1",
]

// Each write that's tried takes two more servers. These refuse an outsider by role alone.
const staff_writes: List<Str> = [
  "POST /accounts",
  "POST /accounts/:id/token",
  "DELETE /accounts/:id/token",
  "POST /programs",
  "PUT /programs/:id",
  "POST /programs/:id/close",
  "POST /programs/:id/reopen",
  "POST /programs/:id/scores",
  "POST /programs/:id/rounds",
  "POST /rounds",
  "POST /applications/:id/cancel",
  "POST /applications/:id/extend",
]

test "another applicant can't tell Ana's score, her choices, her claim or what was decided" {
  set_time_limit(5m)
  two_worlds.run(with_server, worlds => {
    one = cast()
    _ = worlds.secretly_either(
      owner: one.ana.client,
      outsiders: [one.bia.client],
      () => {
        _ = one.set_scores(ana: "900", caio: "100")
        _ = scenes.choose(one.ana.client, [one.ana.id])
        one.claim_and_review("public_school", scenes.verify)
      },
      () => {
        _ = one.set_scores(ana: "200", caio: "300")
        one.claim_and_review("low_income", scenes.reject)
      },
    )
    one.pry(one.bia.client)
    _ = one.bia.submit("public_school")
    worlds.also_get(filters)
  }, except: staff_writes)
}

test "a round doesn't tell another applicant whether Ana had a claim, won a place or declined it" {
  set_time_limit(5m)
  two_worlds.run(with_server, worlds => {
    one = cast()
    _ = worlds.secretly_either(
      owner: one.ana.client,
      outsiders: [one.bia.client],
      () => {
        _ = one.claim_and_review("public_school", scenes.verify)
        one.set_scores(ana: "900", caio: "100")
      },
      () => one.set_scores(ana: "200", caio: "800"),
    )
    one.run_round()
    _ = worlds.secretly(
      owner: one.ana.client,
      outsiders: [one.bia.client],
      () => one.ana.post("/decline"),
    )
    one.pry(one.bia.client)
    worlds.also_get(filters)
  }, except: staff_writes)
}

test "a reviewer can't tell Ana's score or her result, even by overturning her claim" {
  set_time_limit(5m)
  two_worlds.run(with_server, worlds => {
    one = cast()
    _ = one.claim_and_review("public_school", scenes.verify)
    _ = worlds.secretly_either(
      owner: one.ana.client,
      outsiders: [one.rui],
      () => one.set_scores(ana: "900", caio: "100"),
      () => one.set_scores(ana: "200", caio: "800"),
    )
    one.run_round()
    _ = one.rui.post("/claims/1/reviews", scenes.reject_after_all)
    one.pry(one.rui)
    worlds.also_get(filters)
  }, except: staff_writes)
}
