import keys
import server/scenarios
import ./scenes {
  add_applicant, add_program, add_reviewer, admin, close, default_setup, enter, enter_all, law,
  medicine, new_program, open_setup, places_of, set_score, start_joint_round, start_round,
  with_server,
}

with scenarios
with Keys, keys.KeyChecks = scenes.test_keys()

test "a round makes offers, and reports its transfers and cutoffs" {
  with_server(() => {
    program = new_program()
    people = enter_all(program, add_reviewer("rui"), [
      (900, ["public_school"]),
      (800, []),
      (700, ["public_school"]),
      (600, ["public_school"]),
      (500, ["public_school"]),
    ])

    expect people[0].client.post("/programs/{program}/rounds", "\{}").status() == 403
    first = start_round(program)
    expect first.status() == 201 and first.int_at("number") == 1
    expect places_of(people) == "open waiting school school waiting"
    expect first.json_at("transfers") == `[{"origin":"income","category":"school","places":1}]`
    expect first.json_at("categories.1.cutoff_score") == "600.00"

    // The place that's given up goes to the best ranked claimant, and the first round stays as it
    // was.
    _ = people[0].post("/withdraw")
    expect start_round(program).int_at("number") == 2
    expect places_of(people) == "withdrawn open school school waiting"
    expect people[4].client.get("/programs/{program}/rounds/1").body == first.body
    expect people[4].client.get("/programs/{program}/rounds").int_at("items.size") == 2
    expect people[4].client.get("/programs/{program}/rounds/3").status() == 404
  })
}

test "a round waits for the close, for every score and for every review" {
  with_server(() => {
    (program, rui) = (new_program(), add_reviewer("rui"))
    (ana, bia) = (enter(add_applicant("ana"), program), enter(add_applicant("bia"), program))
    id = ana.submit("public_school").int_at("id")
    _ = bia.submit("public_school")
    _ = bia.post("/withdraw")  // So neither her score nor her claim is needed.
    expect start_round(program).text_at("code") == "applications_open"

    close(program)
    expect start_round(program).text_at("code") == "scores_missing"
    _ = set_score(program, ana.id, "500")
    expect start_round(program).text_at("code") == "claims_pending"
    _ = rui.post("/claims/{id}/reviews", scenes.reject)

    expect start_round(program, Clock.now() - 24h).text_at("code") == "deadline_passed"
    expect start_round(program).status() == 201
  })
}

test "an empty or repeating list and a distant deadline each have their code, and start no round" {
  with_server(() => {
    ana = add_program(open_setup(1), [add_applicant("ana")])[0]
    scores = `{"scores":[{"application_id":1,"score":5},{"application_id":1,"score":6}]}`
    distant = `"respond_by":"9999-12-31T23:59:59-03:00"`
    for (reply, code) in [
      (start_joint_round([]), "no_programs"),
      (start_joint_round([law, law]), "repeated_program"),
      (admin().post("/programs/{law}/scores", scores), "repeated_application"),
      (scenes.choose(ana.client, [ana.id, ana.id]), "repeated_application"),
      (admin().post("/programs/{law}/rounds", "\{{distant}}"), "deadline_too_distant"),
      (admin().post("/rounds", "\{\"program_ids\":[{law}],{distant}}"), "deadline_too_distant"),
    ] {
      expect reply.status() == 400 and reply.text_at("code") == code
    }

    expect admin().get("/programs/{law}/rounds").int_at("items.size") == 0
  })
}

test "the first round fixes the ranking and the places" {
  with_server(() => {
    program = new_program()
    people = enter_all(program, add_reviewer("rui"), [(900, [])])
    _ = start_round(program)
    expect set_score(program, people[0].id, "1").text_at("code") == "rounds_begun"
    expect admin().post("/programs/{program}/reopen", "").text_at("code") == "rounds_begun"
    expect admin().put("/programs/{program}", default_setup).status() == 409
  })
}

test "someone with a place in one program sits out another's rounds until they give it up" {
  with_server(() => {
    client = add_applicant("ana")
    ana = [law, medicine].flat_map(_ => add_program(default_setup, [client]))
    for program in [law, medicine] { expect start_round(program).status() == 201 }
    expect places_of(ana) == "open waiting"
    _ = ana[0].post("/withdraw")
    _ = start_round(medicine)
    expect places_of(ana) == "withdrawn open"
  })
}

test "a place goes past someone who holds an offer elsewhere, and isn't taken back for them" {
  with_server(() => {
    clients = [add_applicant("ana"), add_applicant("bia")]
    elsewhere = add_program(open_setup(1), clients[..1])[0]
    [ana, bia] = add_program(open_setup(1), clients) else panic("both applied")
    for program in [law, medicine] { _ = start_round(program) }
    expect places_of([elsewhere, ana, bia]) == "open waiting open"
    expect ana.get("/explanation").text_at("categories.0.reason") == "placed_elsewhere"

    _ = elsewhere.post("/decline")
    _ = start_round(medicine)
    expect places_of([ana, bia]) == "waiting open"
    told = ana.get("/explanation")
    expect told.text_at("categories.0.reason") == "no_vacancy"
    expect told.int_at("categories.0.waiting_position") == 1
  })
}
