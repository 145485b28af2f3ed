// Tests of the whole server against the rules in NOTES.md, under races, faults and hostile callers.
import json
import keys
import sql
import tasks
import server/access_test { Customer }
import server/scenarios { TestClient, kill, start }
import server/test_db
import ./scenes {
  Entrant, add_applicant, add_program, add_reviewer, admin, arts, close, default_setup, enter,
  enter_all, law, medicine, new_program, open_setup, places_of, rank_and_close, start_joint_round,
  start_round, with_server,
}

with scenarios
with Keys, keys.KeyChecks = scenes.test_keys()

test "when two programs run rounds at once, nobody gets a place in both" {
  with_server(() => {
    (ids, people) = ([law, medicine], [add_applicant("ana"), add_applicant("bia")])
    entrants = ids.flat_map(_ => add_program(open_setup(1), people))
    expect tasks.map_index(2, at => start_round(ids[at]).status()) == [201, 201]
    expect places_of(entrants) is "open waiting waiting open" | "waiting open open waiting"
  })
}

test "rounds and answers at the same time never overfill a program" {
  with_server(() => {
    program = new_program(open_setup(1))
    people = enter_all(program, add_reviewer("rui"), [(9, []), (8, []), (7, [])])
    _ = start_round(program)
    codes = tasks.map_index(4, at => match at {
      0 => people[0].post("/decline").status()
      1 => people[0].post("/accept").status()
      else => start_round(program).status()
    })

    expect codes.sorted() == [200, 201, 201, 409]
    expect start_round(program).int_at("number") == 4
    expect places_of(people)
      == if codes[0] == 200 { "declined open waiting" } else { "open waiting waiting" }
  })
}

test "joint rounds, answers and new lists at the same time leave everyone with one place" {
  with_server(() => {
    ids = [new_program(open_setup(1)), new_program(open_setup(1))]
    (ana, bia) = (add_applicant("ana"), add_applicant("bia"))
    entrants = [enter(ana, ids[0]), enter(ana, ids[1]), enter(bia, ids[0]), enter(bia, ids[1])]
    for at, program in ids { rank_and_close(program, [entrants[at], entrants[at + 2]]) }
    _ = start_round(ids[0])
    _ = scenes.choose(ana, [entrants[1].id])

    zeca = scenes.add_staff("zeca")
    codes = tasks.map_index(4, at => match at {
      0 => start_joint_round(ids).status()
      1 => start_joint_round(ids.reversed(), Clock.now() + 24h, zeca).status()
      2 => scenes.choose(bia, [entrants[3].id, entrants[2].id]).status()
      else => entrants[0].post("/accept").status()
    })

    expect codes[..3] == [201, 201, 200] and places_of(entrants) == "waiting open open waiting"
    expect (codes[3], entrants[1].status()) is (200, "enrolled") | (409, "offered")
  })
}

test "a lapsed offer's place goes to it or to the next in line, when a round races its extension" {
  with_server(() => {
    (program, zeca) = (new_program(open_setup(1)), scenes.add_staff("zeca"))
    people = enter_all(program, add_reviewer("rui"), [(9, []), (8, [])])
    _ = start_round(program)
    scenarios.wait(1h)
    (round, extension) = tasks.all(
      () => start_round(program),
      () => scenes.extend(people[0].id, Clock.now() + 1h, zeca),
    )

    expect round.status() == 201
    expect (extension.status(), places_of(people)) is (200, "open waiting") | (409, "expired open")
  })
}

test "extensions and another program's round at the same time leave someone with one place" {
  with_server(() => {
    (ana, staff) = (add_applicant("ana"), ["zeca", "yara"].map(name => scenes.add_staff(name)))
    entrants = [law, medicine, arts].flat_map(_ => add_program(open_setup(1), [ana]))
    for program in [law, medicine] {
      _ = start_round(program)
      scenarios.wait(1h)
    }

    codes = tasks.map_index(3, at => {
      if at == 2 { return start_round(arts).status() }
      scenes.extend(entrants[at].id, Clock.now() + 1h, staff[at]).status()
    })

    expect (codes[0], codes[1], codes[2], places_of(entrants)) is (
      200,
      409,
      201,
      "open expired waiting",
    )
      | (409, 200, 201, "expired open waiting")
      | (409, 409, 201, "expired expired open")
  })
}

test "a claim that's overturned during a round leaves no reserved place behind" {
  with_server(() => {
    (program, rui) = (new_program(), add_reviewer("rui"))
    people = enter_all(program, rui, [(9, []), (8, []), (7, []), (6, ["public_school"])])
    codes = tasks.map_index(2, at => {
      if at == 0 { return start_round(program).status() }
      rui.post("/claims/1/reviews", scenes.reject_after_all).status()
    })

    expect codes == [201, 201] and people[3].status() == "waiting"
  })
}

test "a round that's retried after a lost reply runs once, and outlasts a kill" {
  with_server(() => {
    program = new_program(open_setup(1))
    people = enter_all(program, add_reviewer("rui"), [(9, []), (8, [])])
    (staff, respond_by) = (admin().with_header("idempotency-key", "round 1"), Clock.now() + 720h)
    _ = simulate(only: [:lost_reply], () => start_round(program, respond_by, staff))
    expect start_round(program, respond_by, staff).int_at("number") == 1

    kill()
    start([])
    expect admin().get("/programs/{program}/rounds").int_at("items.size") == 1
    expect places_of(people) == "open waiting"
  })
}

test "whatever fails during a joint round, it's saved for both programs or for neither" {
  set_time_limit(5m)
  with_server(() => {
    (ids, rui) = ([new_program(open_setup(1)), new_program(open_setup(1))], add_reviewer("rui"))
    people = ids.flat_map(program => enter_all(program, rui, [(9, [])]))
    _ = simulate(() => start_joint_round(ids, Clock.now() + 24h))
    kill()
    start([])
    counts = ids.map(program => admin().get("/programs/{program}/rounds").int_at("items.size"))
    expect (counts[0], counts[1], places_of(people)) is (1, 1, "open open")
      | (0, 0, "waiting waiting")
  })
}

// Their place is reserved for a criterion with their name in it, which their explanation then
// shows.
fn offer_to(client: TestClient, name: Str, reviewer: TestClient) -> Entrant {
  setup =
    `{"name":"Law","open_places":0,"reserved":[{"code":"kin","places":1,"requires":["NAME"]}]}`
  program = new_program(setup.replace("NAME", "kin_of_{name}"))
  entrant = enter(client, program)
  entrant.submit_to(reviewer, "kin_of_{name}")
  rank_and_close(program, [entrant])
  _ = start_round(program)
  entrant
}

// A cpf only works once, so the test can only try that request as someone who already exists.
const customers: Sql = """
  insert into account (name, role, cpf)
  values ('avocet', 'applicant', '11144477735'), ('bittern', 'applicant', '12345678909')
  """

fn with_customers(scene: fn()) {
  test_db.run(main, database.Migrations.steps, inserts: [customers], scene)
}

fn set_up_applicant(name: Str) -> Customer {
  _ = add_reviewer("spare")  // The test revokes the token of the first account that's added.
  reviewer = add_reviewer("reviewer")
  client = scenes.sign_in(name, if name == "avocet" { 2 } else { 3 })

  program = new_program()
  _ = admin().put("/programs/{program}", default_setup)
  waiting = enter(client, program)
  evidence =
    json.object().put("criterion", "low_income").put("evidence", "{name}'s payslip").finish()
  _ = reviewer.post(
    "/claims/{waiting.post("/claims", evidence).int_at("id")}/reviews",
    scenes.reject,
  )
  _ = client.delete("/claims/{waiting.post("/claims", evidence).int_at("id")}")
  _ = waiting.post("/claims", evidence)

  _ = offer_to(client, name, reviewer).post("/decline")
  offered = offer_to(client, name, reviewer)
  _ = offered.get("/explanation?round=1")
  _ = scenes.extend(offered.id, Clock.now() + 24h)
  _ = offered.post("/accept")
  _ = start_joint_round([program + 1, program + 2])  // The two that made those offers.
  _ = add_applicant("{name}'s cousin")
  Customer {
    people: [client],
    staff: [admin(), reviewer],
    staff_only: [
      "/accounts/*",
      "POST /programs",
      "PUT /programs/:id",
      "POST /programs/:id/close",
      "POST /programs/:id/reopen",
      "POST /programs/:id/scores",
      "POST /programs/:id/rounds",
      "POST /rounds",
      "GET /programs/:id/rounds/:number/ranking",
      "GET /programs/:id/rounds/:number/offers",
      "GET /programs/:id/rounds/:number/waiting/:category",
      "POST /applications/:id/cancel",
      "POST /applications/:id/extend",
      "POST /claims/:id/reviews",
    ],
  }
}

// This finds each route by itself, and fails if one applicant can see or change another's data.
test "each route keeps applicants apart" {
  set_time_limit(5m)
  access_test.run(with_customers, set_up_applicant, [
    :shared("GET /programs"),
    :shared("GET /programs/:id"),
    :shared("GET /programs/:id/rounds"),
    :shared("GET /programs/:id/rounds/:number"),
    :shared_input("POST /programs/:id/applications", "id"),
  ])
}
