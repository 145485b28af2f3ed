import keys
import server/scenarios
import ./scenes { add_reviewer, admin, enter_all, new_program, start_round, with_server }

with scenarios
with Keys, keys.KeyChecks = scenes.test_keys()

test "an applicant is told what they qualified for, and where each cutoff fell" {
  with_server(() => {
    (program, rui) = (new_program(), add_reviewer("rui"))
    school: List<Text> = ["public_school"]
    people = enter_all(program, rui, [(9, []), (8, school), (7, school), (6, school)])
    expect people[3].get("/explanation").status() == 404
    _ = start_round(program)

    told = people[3].get("/explanation")
    expect told.text_at("outcome") == "waiting" and told.int_at("rank") == 4
    expect told.json_at("categories.0.cutoff_score") == "9.00"
    expect told.json_at("categories.1.cutoff_score") == "7.00"
    expect told.json_at("categories.1.is_qualified") == "true"
    expect told.int_at("categories.1.waiting_position") == 1
    expect told.json_at("categories.2.unmet_criteria") == `["low_income"]`
    expect people[2].get("/explanation").text_at("origin") == "income"

    path = "/applications/{people[3].id}/explanation"
    expect admin().get(path).body == told.body
    expect people[0].client.get(path).status() == 404 and rui.get(path).status() == 404
  })
}

test "verified criteria are shown in order of name, whichever was claimed first" {
  with_server(() => {
    program = new_program()
    ana = enter_all(program, add_reviewer("rui"), [(9, ["public_school", "low_income"])])[0]
    _ = start_round(program)
    expect ana.get("/explanation").json_at("verified_criteria") == `["low_income","public_school"]`
  })
}

test "a round's explanation stays the same, whatever happens later" {
  with_server(() => {
    (program, rui) = (new_program(), add_reviewer("rui"))
    people = enter_all(program, rui, [(9, []), (8, ["public_school"])])
    _ = start_round(program)
    told = people.map(person => person.get("/explanation").body)

    _ = people[0].post("/decline")
    _ = rui.post("/claims/1/reviews", scenes.reject_after_all)
    _ = start_round(program)
    expect people.map(person => person.get("/explanation?round=1").body) == told
    expect people[1].get("/explanation").text_at("categories.1.reason") == "not_qualified"
    expect people[0].get("/explanation").int_at("round") == 1
    expect people[0].get("/explanation?round=2").status() == 404
  })
}
