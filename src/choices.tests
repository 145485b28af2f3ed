import keys
import tasks
import server/scenarios { TestClient }
import ./scenes { add_applicant, add_reviewer, admin, choose, enter, new_program, with_server }

with scenarios
with Keys, keys.KeyChecks = scenes.test_keys()

// The `choice` of each application that the client can see, or "-" if it shows none.
fn choices_shown(client: TestClient) -> Text {
  reply = client.get("/applications")
  List
    .filled_by(reply.int_at("items.size"), at => {
      has_one = reply.json_at("items.{at}").contains(`"choice"`)
      if has_one { reply.json_at("items.{at}.choice") } else { "-" }
    })
    .join(" ")
}

test "a listed application shows its position, to its owner and to staff" {
  with_server(() => {
    (law, medicine) = (new_program(), new_program())
    (ana, davi) = (add_applicant("ana"), add_applicant("davi"))
    (ana_law, ana_medicine) = (enter(ana, law), enter(ana, medicine))
    _ = (enter(davi, law), enter(davi, medicine))

    saved = choose(ana, [ana_medicine.id, ana_law.id])
    expect saved.status() == 200 and saved.body == `{"application_ids":[2,1]}`
    expect choices_shown(ana) == "2 1" and choices_shown(davi) == "- -"
    expect choices_shown(admin()) == "2 1 - -"
    expect ana_medicine.get().int_at("choice") == 1
    expect ana_law.post("/withdraw").int_at("choice") == 2

    expect choose(ana, [ana_law.id]).status() == 200 and choices_shown(ana) == "1 -"
    expect choose(ana, []).status() == 200 and choices_shown(admin()) == "- - - -"
  })
}

test "a list with a repeat, or with an application that isn't theirs, saves nothing" {
  with_server(() => {
    (law, medicine, ana) = (new_program(), new_program(), add_applicant("ana"))
    (first, second) = (enter(ana, law).id, enter(ana, medicine).id)
    bias = enter(add_applicant("bia"), law).id
    _ = choose(ana, [second, first])

    expect choose(ana, [first, second, first]).status() == 400
    (others, unknown) = (choose(ana, [first, bias]), choose(ana, [first, 99]))
    expect others.status() == 404 and unknown.status() == 404 and others.body == unknown.body
    expect choose(admin(), [first]).status() == 403
    expect choose(add_reviewer("rui"), []).status() == 403
    expect choices_shown(admin()) == "2 1 -"
  })
}

test "of two lists that are sent at once, one is kept whole" {
  with_server(() => {
    ana = add_applicant("ana")
    for _ in 0..3 { _ = enter(ana, new_program()) }
    lists: [List<Int>; 2] = [[1, 2], [3, 1]]
    expect tasks.map_index(2, at => choose(ana, lists[at]).status()) == [200, 200]
    expect choices_shown(ana) is "1 2 -" | "2 - 1"
  })
}
