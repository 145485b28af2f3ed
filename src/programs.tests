import json
import keys
import ./scenes {
  add_applicant, add_reviewer, admin, enter, medicine, new_program, places_of, with_server,
}

import server/scenarios

with scenarios
with Keys, keys.KeyChecks = scenes.test_keys()

test "staff set up a program, and applicants can read it" {
  with_server(() => {
    (ana, id) = (add_applicant("ana"), new_program())
    expect ana.post("/programs", medicine).status() == 403
    expect ana.get("/programs").text_at("items.0.stage") == "taking_applications"

    shown = ana.get("/programs/{id}")
    expect shown.int_at("open_places") == 1 and shown.text_at("reserved.1.code") == "income"
    expect shown.json_at("reserved.1.passes_to") == `["school","open"]`
    expect ana.get("/programs/99").status() == 404
  })
}

test "a setup that makes no sense is refused, and nothing is saved" {
  with_server(() => {
    refused = admin().post("/programs", medicine.replace(`["open"]`, `["nowhere"]`))
    expect refused.status() == 400 and refused.text_at("code") == "bad_destination"
    expect admin().post("/programs", `{"name":"Law","open_places":-1}`).status() == 400
    expect admin().post("/programs", medicine.replace("low_income", "Low income")).status() == 400
    expect admin().get("/programs").int_at("items.size") == 0
  })
}

test "a setup can only change while the program takes applications" {
  with_server(() => {
    (id, law) = (new_program(), `{"name":"Law","open_places":5}`)
    expect admin().post("/programs/{id}/close", "").text_at("stage") == "closed"
    expect admin().put("/programs/{id}", law).text_at("code") == "applications_closed"
    expect admin().post("/programs/{id}/reopen", "").status() == 200

    changed = admin().put("/programs/{id}", law)
    expect changed.int_at("open_places") == 5 and changed.int_at("reserved.size") == 0
  })
}

test "the largest setup fits in a request" {
  with_server(() => {
    codes = List<quotas.Code>.filled_by(50, at => at.zero_pad(40))
    reserved = codes.map(code => Quota {
      code,
      places: 200,
      requires: copy codes[..20],
      passes_to: codes.filter(other => other != code) + ["open"],
    })

    body = json.encode(Setup { name: "Law", open_places: 0, reserved })
    expect admin().post("/programs", body).int_at("reserved.size") == 50
  })
}

// ## Criteria that have been claimed

const misspelled: Str = `
  {"name":"Law","open_places":0,"reserved":[
    {"code":"income","places":1,"requires":["low_incme"],"passes_to":["open"]}]}
  `

fn corrected() -> Text { misspelled.replace("low_incme", "low_income") }

test "a claimed criterion's spelling is only corrected once its claims have been rejected" {
  with_server(() => {
    (law, rui) = (new_program(misspelled), add_reviewer("rui"))
    (caio, bia) = (enter(add_applicant("caio"), law), enter(add_applicant("bia"), law))
    _ = rui.post("/claims/{bia.submit("low_incme").int_at("id")}/reviews", scenes.verify)
    before = admin().get("/programs/{law}")
    refused = admin().put("/programs/{law}", corrected().replace("Law", "Direito"))
    expect refused.status() == 409 and refused.text_at("code") == "criterion_claimed"
    expect refused.text_at("error").contains("low_incme")
    expect admin().get("/programs/{law}").body == before.body

    _ = rui.post("/claims/1/reviews", scenes.reject_after_all)
    expect admin().put("/programs/{law}", corrected()).status() == 200
    _ = rui.post("/claims/{bia.submit("low_income").int_at("id")}/reviews", scenes.verify)
    _ = scenes.set_score(law, caio.id, "9")
    _ = scenes.set_score(law, bia.id, "8")
    _ = admin().post("/programs/{law}/close", "")
    _ = scenes.start_round(law)
    expect places_of([caio, bia]) == "waiting income"
  })
}
