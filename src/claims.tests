import keys
import tasks
import server/scenarios { wait }
import server/test_db
import ./scenes {
  add_applicant, add_reviewer, admin, close, enter, enter_all, income_setup, law, medicine,
  new_program, places_of, rank_and_close, reject, reject_after_all, start_joint_round, start_round,
  verify, verify_after_all, with_server,
}

with scenarios
with Keys, keys.KeyChecks = scenes.test_keys()

test "an applicant claims a program's criterion once, while it takes applications" {
  with_server(() => {
    program = new_program()
    ana = enter(add_applicant("ana"), program)
    expect ana.submit("royalty").text_at("code") == "unknown_criterion"

    id = ana.submit("low_income").int_at("id")
    expect ana.submit("low_income").text_at("code") == "already_claimed"
    expect ana.client.delete("/claims/{id}").status() == 204
    expect ana.submit("low_income").text_at("status") == "pending"

    close(program)
    expect ana.submit("public_school").text_at("code") == "applications_closed"
  })
}

test "only a reviewer decides a claim, and other applicants can't see it" {
  with_server(() => {
    (ana, bia, rui) =
      (enter(add_applicant("ana"), new_program()), add_applicant("bia"), add_reviewer("rui"))
    path = "/claims/{ana.submit("low_income").int_at("id")}"
    expect ana.client.post("{path}/reviews", verify).status() == 403
    expect admin().post("{path}/reviews", verify).status() == 403
    expect bia.get(path).status() == 404 and bia.delete(path).status() == 404
    expect bia.get("/claims").int_at("items.size") == 0

    expect rui.get("/claims?status=pending").text_at("items.0.name") == "ana"
    expect rui.post("{path}/reviews", `{"decision":"pending"}`).status() == 400
    expect rui.post("{path}/reviews", verify).text_at("status") == "verified"
    expect rui.get("/claims?status=pending").int_at("items.size") == 0
    expect bia.get("{path}/reviews").status() == 404
    expect ana.client.delete(path).text_at("code") == "already_reviewed"
  })
}

test "a rejection has a reason, and can be overturned on purpose" {
  with_server(() => {
    (ana, rui) = (enter(add_applicant("ana"), new_program()), add_reviewer("rui"))
    path = "/claims/{ana.submit("low_income").int_at("id")}/reviews"
    expect rui.post(path, `{"decision":"rejected"}`).text_at("code") == "reason_needed"
    expect rui.post(path, reject).status() == 201
    expect rui.post(path, verify).text_at("code") == "already_reviewed"
    expect rui.post(path, verify_after_all).text_at("status") == "verified"

    history = ana.client.get(path)
    expect history.text_at("items.0.reason") == "It's unreadable."
    expect history.text_at("items.1.decision") == "verified"
  })
}

test "a rejected claim can be made again, and the new one is then the one to review" {
  with_server(() => {
    (ana, rui) = (enter(add_applicant("ana"), new_program()), add_reviewer("rui"))
    path = "/claims/{ana.submit("low_income").int_at("id")}/reviews"
    _ = rui.post(path, reject)
    expect ana.submit("low_income").status() == 201
    expect rui.post(path, verify_after_all).text_at("code") == "already_claimed"
  })
}

test "when two reviewers decide a claim at once, only one decision stands" {
  with_server(() => {
    ana = enter(add_applicant("ana"), new_program())
    reviewers = [add_reviewer("rui"), add_reviewer("rita")]
    path = "/claims/{ana.submit("low_income").int_at("id")}/reviews"
    codes = tasks.map_index(2, at => reviewers[at].post(path, [verify, reject][at]).status())
    expect codes.sorted() == [201, 409] and ana.client.get(path).int_at("items.size") == 1
  })
}

test "overturning a claim takes away a place that depended on it, and no other" {
  with_server(() => {
    (program, rui) = (new_program(), add_reviewer("rui"))
    both: List<Text> = ["public_school", "low_income"]
    people = enter_all(program, rui, [(9, both), (8, both), (7, both), (6, both)])
    _ = start_round(program)
    _ = people[2].post("/accept")
    expect places_of(people) == "open school income waiting"

    for person in people[..3] {
      id = person.client.get("/claims").int_at("items.1.id")
      expect rui.post("/claims/{id}/reviews", reject_after_all).status() == 201
    }

    expect places_of(people) == "open school waiting waiting"
    _ = start_round(program)
    expect places_of(people) == "open school waiting income"
  })
}

test "overturning a claim in one program leaves the same claim in another" {
  with_server(() => {
    (client, rui) = (add_applicant("ana"), add_reviewer("rui"))
    ana = ["Law", "Medicine"].map(
      name => enter(client, new_program(income_setup.replace("Law", name)))
    )
    for entrant in ana {
      entrant.submit_to(rui, "low_income")
      rank_and_close(entrant.program, [entrant])
    }

    _ = start_joint_round([law, medicine])
    expect places_of(ana) == "income waiting"
    _ = rui.post("/claims/1/reviews", reject_after_all)
    expect places_of(ana) == "waiting waiting"
    expect client.get("/claims/2").text_at("status") == "verified"

    _ = start_joint_round([law, medicine])
    expect places_of(ana) == "waiting income"
    expect ana[1].get("/explanation").text_at("outcome") == "offered"
  })
}

test "a claim that's verified on appeal counts from the next round, and puts nobody out" {
  with_server(() => {
    (program, rui) = (new_program(), add_reviewer("rui"))
    people = enter_all(program, rui, [
      (9, []),
      (8, []),
      (7, ["public_school"]),
      (6, ["public_school"]),
      (5, ["public_school"]),
    ])
    path = "/claims/{people[2].client.get("/claims").int_at("items.0.id")}/reviews"
    _ = rui.post(path, reject_after_all)
    _ = start_round(program)
    _ = rui.post(path, verify_after_all)
    _ = start_round(program)
    expect places_of(people) == "open waiting waiting school school"

    _ = people[4].post("/decline")
    _ = start_round(program)
    expect places_of(people) == "open waiting school school declined"
  })
}

// Otherwise an acceptance that was sent just in time, and waited for the lock, could still enroll.
test "overturning a claim ends a lapsed offer, before any round has freed it" {
  with_server(() => {
    (program, rui) = (new_program(), add_reviewer("rui"))
    people = enter_all(program, rui, [(9, []), (8, []), (7, []), (6, ["public_school"])])
    _ = start_round(program)
    expect places_of(people) == "open open waiting school"

    wait(1h)
    expect rui.post("/claims/1/reviews", reject_after_all).status() == 201
    expect people[3].status() == "expired"
    expect test_db.rows("select status, category from application where id = 4")
      == [["expired", none]]
  })
}
