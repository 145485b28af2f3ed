import keys
import server/scenarios
import ./scenes { add_reviewer, admin, column, enter_all, new_program, start_round, with_server }

with scenarios
with Keys, keys.KeyChecks = scenes.test_keys()

test "each round has its own offers, and a waiting list for each category" {
  with_server(() => {
    (program, rui) = (new_program(), add_reviewer("rui"))
    school: List<Text> = ["public_school"]
    people = enter_all(program, rui, [
      (4, school),
      (9, []),
      (8, []),
      (7, school),
      (6, school),
      (5, school),
    ])
    _ = start_round(program)
    _ = people[3].post("/decline")
    _ = start_round(program)

    (first, second) = ("/programs/{program}/rounds/1", "/programs/{program}/rounds/2")
    expect column(admin().get("{first}/ranking"), "application_id") == "2 3 4 5 6 1"
    expect column(admin().get("{first}/offers"), "origin") == "open school income"
    expect column(admin().get("{first}/waiting/open"), "application_id") == "3 6 1"
    expect column(admin().get("{first}/waiting/school"), "application_id") == "6 1"
    expect column(admin().get("{first}/waiting/income"), "application_id") == ""
    expect column(admin().get("{second}/offers"), "application_id") == "6"
    expect column(admin().get("{second}/waiting/school"), "application_id") == "1"

    next = admin().get("{first}/waiting/open?limit=1").text_at("next")
    expect column(admin().get("{first}/waiting/open?after={next}"), "position") == "2 3"
    expect admin().get("{first}/waiting/other").status() == 404
    expect people[0].client.get("{first}/offers").status() == 403
    expect rui.get("{first}/ranking").status() == 403
  })
}
