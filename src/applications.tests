import keys
import server/scenarios { wait }
import ./scenes {
  add_applicant, add_reviewer, admin, close, default_setup, enter, enter_all, income_setup,
  new_program, open_setup, places_of, start_round, with_server,
}

with scenarios
with Keys, keys.KeyChecks = scenes.test_keys()

test "an applicant applies once, and only while the program takes applications" {
  with_server(() => {
    (ana, bia, path) = (add_applicant("ana"), add_applicant("bia"), "/programs/{new_program()}")
    expect ana.post("{path}/applications", "").text_at("status") == "waiting"
    expect ana.post("{path}/applications", "").status() == 409
    expect admin().post("{path}/applications", "").status() == 403

    _ = admin().post("{path}/close", "")
    expect bia.post("{path}/applications", "").text_at("code") == "applications_closed"
  })
}

test "staff see every application, an applicant their own, and a reviewer none" {
  with_server(() => {
    program = new_program()
    (ana, bia) = (enter(add_applicant("ana"), program), enter(add_applicant("bia"), program))
    expect admin().get("/applications?program_id={program}").int_at("items.size") == 2
    expect admin().get("/applications?status=withdrawn").int_at("items.size") == 0
    expect bia.client.get("/applications").int_at("items.size") == 1
    expect bia.client.get("/applications/{ana.id}").status() == 404
    expect bia.client.post("/applications/{ana.id}/withdraw", "").status() == 404
    expect add_reviewer("rui").get("/applications/{ana.id}").status() == 404
  })
}

test "someone who withdrew can come back, unless staff have canceled their application" {
  with_server(() => {
    program = new_program()
    ana = enter(add_applicant("ana"), program)
    expect ana.post("/withdraw").text_at("status") == "withdrawn"
    expect enter(ana.client, program).id == ana.id and ana.status() == "waiting"

    expect ana.post("/cancel").status() == 403
    expect admin().post("/applications/{ana.id}/cancel", "").text_at("status") == "canceled"
    expect ana.client.post("/programs/{program}/applications", "").text_at("code") == "wrong_status"
  })
}

test "someone who comes back keeps their claims, their score and their turn in a tie" {
  with_server(() => {
    (program, rui) = (new_program(income_setup), add_reviewer("rui"))
    (ana, bia) = (enter(add_applicant("ana"), program), enter(add_applicant("bia"), program))
    for entrant in [ana, bia] {
      entrant.submit_to(rui, "low_income")
      _ = scenes.set_score(program, entrant.id, "700")
    }

    _ = ana.post("/withdraw")
    again = ana.client.post("/programs/{program}/applications", "")
    expect again.status() == 201 and again.int_at("id") == ana.id
    expect again.json_at("score") == "700.00"

    close(program)
    _ = start_round(program)
    expect places_of([ana, bia]) == "income waiting" and ana.get("/explanation").int_at("rank") == 1
    told = bia.get("/explanation")
    expect told.int_at("categories.1.waiting_position") == 1
    expect told.text_at("categories.1.reason") == "below_cutoff"
  })
}

test "only staff set scores, and they're kept exactly" {
  with_server(() => {
    program = new_program()
    (ana, bia) = (enter(add_applicant("ana"), program), enter(add_applicant("bia"), program))
    expect ana.client.post("/programs/{program}/scores", `{"scores":[]}`).status() == 403
    expect scenes.set_score(program, ana.id, "712.35").status() == 204
    expect ana.get().json_at("score") == "712.35"
    expect scenes.set_score(program, ana.id, "712.351").status() == 400
    expect scenes.set_score(program, ana.id, "-1").status() == 400
    expect admin().get("/applications?is_scored=false").int_at("items.0.id") == bia.id
  })
}

test "a batch of scores with a bad line saves none" {
  with_server(() => {
    (ana, first, second) = (add_applicant("ana"), new_program(), new_program())
    expect enter(ana, first).id == 1 and enter(ana, second).id == 2

    batch = `{"scores":[{"application_id":1,"score":5},{"application_id":2,"score":6}]}`
    expect admin().post("/programs/{first}/scores", batch).status() == 404
    expect admin().post("/programs/{first}/scores", batch.replace("2", "1")).status() == 400
    expect ana.get("/applications?is_scored=true").int_at("items.size") == 0
  })
}

test "a batch gives each application its own score, and leaves the others alone" {
  with_server(() => {
    program = new_program()
    people = ["ana", "bia", "caio"].map(name => enter(add_applicant(name), program))
    _ = scenes.set_score(program, people[1].id, "5")
    batch = `{"scores":[{"application_id":3,"score":0.01},{"application_id":1,"score":1000000000}]}`
    for body in [batch, `{"scores":[]}`] {
      expect admin().post("/programs/{program}/scores", body).status() == 204
      expect people.map(one => one.get().json_at("score")) == ["1000000000.00", "5.00", "0.01"]
    }
  })
}

test "an accepted place is kept, and a declined one is offered again" {
  with_server(() => {
    program = new_program(open_setup(2))
    people = enter_all(program, add_reviewer("rui"), [(9, []), (8, []), (7, []), (6, [])])
    _ = start_round(program)
    expect people[2].post("/accept").text_at("code") == "wrong_status"
    expect people[0].post("/accept").text_at("status") == "enrolled"
    expect people[1].post("/decline").text_at("status") == "declined"
    expect people[1].post("/accept").status() == 409

    wait(2h)
    _ = start_round(program)
    expect places_of(people) == "open declined open waiting" and people[0].status() == "enrolled"
  })
}

test "an offer holds its place until its own deadline, and then can't be accepted" {
  with_server(() => {
    program = new_program(open_setup(1))
    people = enter_all(program, add_reviewer("rui"), [(9, []), (8, [])])
    _ = start_round(program)
    wait(59m)
    _ = start_round(program)
    expect places_of(people) == "open waiting"

    wait(1m)
    expect people[0].post("/accept").status() == 409 and places_of(people) == "expired waiting"
    expect admin().get("/applications?status=expired").int_at("items.size") == 1
    _ = start_round(program)
    expect places_of(people) == "expired open"
  })
}

test "someone who moves to an open place stays enrolled, and their reserved one is offered again" {
  with_server(() => {
    program = new_program(default_setup.replace(`["school","open"]`, "[]"))
    people = enter_all(program, add_reviewer("rui"), [
      (9, []),
      (8, ["public_school"]),
      (7, []),
      (6, ["public_school"]),
    ])
    _ = start_round(program)
    _ = people[0].post("/decline")
    _ = people[1].post("/accept")
    _ = start_round(program)
    expect places_of(people) == "declined open waiting school" and people[1].status() == "enrolled"
  })
}
