import json
import keys
import ./scenes {
  add_applicant, add_reviewer, admin, default_setup, enter, new_program, open_setup, places_of,
  rank_and_close, with_server,
}

import server/scenarios

with scenarios
with Keys, keys.KeyChecks = scenes.test_keys()

test "staff set up a program, and applicants can read it" {
  with_server(() => {
    (ana, id) = (add_applicant("ana"), new_program())
    expect ana.post("/programs", default_setup).status() == 403
    expect ana.get("/programs").text_at("items.0.stage") == "taking_applications"

    shown = ana.get("/programs/{id}")
    expect shown.int_at("open_places") == 1 and shown.text_at("reserved.1.code") == "income"
    expect shown.json_at("reserved.1.passes_to") == `["school","open"]`
    expect ana.get("/programs/99").status() == 404
  })
}

test "a setup that makes no sense is refused, and nothing is saved" {
  with_server(() => {
    refused = admin().post("/programs", default_setup.replace(`["open"]`, `["nowhere"]`))
    expect refused.status() == 400 and refused.text_at("code") == "bad_destination"
    expect admin().post("/programs", `{"name":"Law","open_places":-1}`).status() == 400
    expect admin().post("/programs", default_setup.replace("low_income", "Low income")).status()
      == 400
    expect admin().get("/programs").int_at("items.size") == 0
  })
}

test "a setup can only change while the program takes applications" {
  with_server(() => {
    (id, setup) = (new_program(), open_setup(5))
    expect admin().post("/programs/{id}/close", "").text_at("stage") == "closed"
    expect admin().put("/programs/{id}", setup).text_at("code") == "applications_closed"
    expect admin().post("/programs/{id}/reopen", "").status() == 200

    changed = admin().put("/programs/{id}", setup)
    expect changed.int_at("open_places") == 5 and changed.int_at("reserved.size") == 0
  })
}

test "the largest setup fits in a request" {
  with_server(() => {
    codes = List<setups.Code>.filled_by(50, at => at.zero_pad(40))
    reserved = codes.map(code => Category {
      code,
      places: 200,
      requires: copy codes[..20],
      passes_to: codes.filter(other => other != code) + ["open"],
    })

    body = json.encode(Setup { name: "Law", open_places: 0, reserved })
    expect admin().post("/programs", body).int_at("reserved.size") == 50
  })
}

// ## Criteria that have been claimed

const misspelled: Str = `
  {"name":"Law","open_places":0,"reserved":[
    {"code":"income","places":1,"requires":["low_incme"],"passes_to":["open"]}]}
  `

fn corrected() -> Text { misspelled.replace("low_incme", "low_income") }

test "a claimed criterion's spelling is only corrected once its claims have been rejected" {
  with_server(() => {
    (law, rui) = (new_program(misspelled), add_reviewer("rui"))
    (caio, bia) = (enter(add_applicant("caio"), law), enter(add_applicant("bia"), law))
    bia.submit_to(rui, "low_incme")
    before = admin().get("/programs/{law}")
    refused = admin().put("/programs/{law}", corrected().replace("Law", "Direito"))
    expect refused.status() == 409 and refused.text_at("code") == "criterion_claimed"
    expect refused.text_at("error").contains("low_incme")
    expect admin().get("/programs/{law}").body == before.body

    _ = rui.post("/claims/1/reviews", scenes.reject_after_all)
    expect admin().put("/programs/{law}", corrected()).status() == 200
    bia.submit_to(rui, "low_income")
    rank_and_close(law, [caio, bia])
    _ = scenes.start_round(law)
    expect places_of([caio, bia]) == "waiting income"
  })
}

test "a claim can be verified on appeal once its criterion is dropped, and counts for nothing" {
  with_server(() => {
    (law, rui) = (new_program(misspelled), add_reviewer("rui"))
    (caio, bia) = (enter(add_applicant("caio"), law), enter(add_applicant("bia"), law))
    bia.submit_to(rui, "low_incme", scenes.reject)
    expect admin().put("/programs/{law}", corrected()).status() == 200
    appeal = rui.post("/claims/1/reviews", scenes.verify_after_all)
    expect appeal.status() == 201 and appeal.text_at("status") == "verified"

    rank_and_close(law, [caio, bia])
    _ = scenes.start_round(law)
    expect places_of([caio, bia]) == "open waiting"
    expect caio.get("/explanation").text_at("origin") == "income"
    told = bia.get("/explanation")
    expect told.text_at("categories.1.reason") == "not_qualified"
    expect told.json_at("categories.1.unmet_criteria") == `["low_income"]`
  })
}

table Fate   | stands: Bool {
  pending    | true
  verified   | true
  withdrawn  | true  // Its application, once it's verified.
  rejected   | false
  taken_back | false
  canceled   | false  // Likewise.
  elsewhere  | false  // It's verified, but in another program.
}

// Someone new claims the criterion.
fn add_claim(program: Int, other: Int, criterion: Str, fate: Fate, rui: scenarios.TestClient) {
  entrant = enter(add_applicant("person"), if fate is :elsewhere { other } else { program })
  path = "/claims/{entrant.submit(criterion).int_at("id")}"
  reply = match fate {
    :pending => return
    :taken_back => entrant.client.delete(path)
    :rejected => rui.post("{path}/reviews", scenes.reject)
    else => rui.post("{path}/reviews", scenes.verify)
  }

  expect reply.status() < 300
  if fate is :withdrawn { expect entrant.post("/withdraw").status() == 200 }
  if fate is :canceled {
    expect admin().post("/applications/{entrant.id}/cancel", "").status() == 200
  }
}

test "a claim stands in the way if it's pending or verified, unless its application was canceled" {
  fate = each(Fate.all)
  with_server(() => {
    (law, other) = (new_program(misspelled), new_program(misspelled))
    add_claim(law, other, "low_incme", fate, add_reviewer("rui"))
    renamed = misspelled.replace(`"income","places":1`, `"poor","places":3`)
    expect admin().put("/programs/{law}", renamed).text_at("reserved.0.code") == "poor"
    expect admin().put("/programs/{law}", corrected()).status()
      == if fate.stands { 409 } else { 200 }
  })
}

test "a setup's other refusals come first" {
  with_server(() => {
    law = new_program(misspelled)
    add_claim(law, law, "low_incme", :verified, add_reviewer("rui"))
    senseless = corrected().replace(`["open"]`, `["nowhere"]`)
    expect admin().put("/programs/{law}", senseless).text_at("code") == "bad_destination"
    expect admin().put("/programs/{law}", corrected().replace("Law", `L\u0000w`)).status() == 400
    scenes.close(law)
    expect admin().put("/programs/{law}", corrected()).text_at("code") == "applications_closed"
  })
}

type Criterion = public_school | low_income | disability

// What each reserved category requires.
type Needs = List<(Criterion, Criterion)> where it.size <= 3

fn setup_for(needs: [(Criterion, Criterion)]) -> Text {
  reserved = List.filled_by(needs.size, at => {
    (first, second) = needs[at]
    Category { code: "c{at}", places: 1, requires: Set.of([first, second]).map(one => one.name) }
  })

  json.encode(Setup { name: "Law", open_places: 0, reserved })
}

test "whatever the setups, one is refused just if it would leave a standing claim with no use" (
  changes: [(Criterion, Fate, Needs); 8],
) {
  set_time_limit(5m)
  with_server(() => {
    first = setup_for([(:public_school, :low_income), (:low_income, :disability)])
    (law, other, rui) = (new_program(first), new_program(first), add_reviewer("rui"))
    var standing = List<Criterion>()
    for (criterion, fate, needs) in changes {
      before = admin().get("/programs/{law}")
      if before.contains(criterion.name) {
        add_claim(law, other, criterion.name, fate, rui)
        if fate.stands { standing.push(criterion) }
      }

      setup = setup_for(needs)
      lost = standing.filter(one => not setup.contains(one.name))
      reply = admin().put("/programs/{law}", setup)
      expect reply.status() == if lost.is_empty() { 200 } else { 409 }
      if lost.is_empty() { continue }
      expect lost.any(one => reply.text_at("error").contains(one.name))
      expect admin().get("/programs/{law}").body == before.body
    }
  })
}
