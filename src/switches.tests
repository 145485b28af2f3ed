// Someone who holds a place in one program wins one that they prefer, in another's round.
import keys
import server/scenarios { TestClient, wait }
import ./scenes {
  Entrant, add_applicant, add_program, admin, choose, law, medicine, open_setup, places_of,
  start_round, with_server,
}

with scenarios
with Keys, keys.KeyChecks = scenes.test_keys()

data Cast { ana_law: Entrant, ana_medicine: Entrant, bia_law: Entrant }

// Each program has one place. Ana lists Medicine, and Law's round has offered her its own for an
// hour, ahead of Bia.
fn after_laws_round() -> Cast {
  (ana, bia) = (add_applicant("ana"), add_applicant("bia"))
  in_law = add_program(open_setup(1), [ana, bia])
  ana_medicine = add_program(open_setup(1, "Medicine"), [ana])[0]
  _ = choose(ana, [ana_medicine.id])
  _ = start_round(law)
  Cast { ana_law: in_law[0], ana_medicine, bia_law: in_law[1] }
}

fn Cast.places(self) -> Text { places_of([@ana_law, @ana_medicine, @bia_law]) }

test "someone who had enrolled switches, and is enrolled in the new place" {
  with_server(() => {
    cast = after_laws_round()
    _ = cast.ana_law.post("/accept")
    _ = start_round(medicine)
    expect cast.places() == "waiting open waiting" and cast.ana_medicine.status() == "enrolled"
    expect not cast.ana_medicine.get().contains("respond_by")

    told = cast.ana_medicine.get("/explanation")
    expect told.text_at("outcome") == "switched" and told.int_at("placed_in") == medicine
    expect admin().get("/programs/{medicine}/rounds/1/offers").int_at("items.size") == 1
    expect cast.ana_law.get("/explanation").int_at("placed_in") == law

    _ = start_round(law)
    expect cast.places() == "waiting open open"
    expect cast.ana_law.get("/explanation").text_at("outcome") == "placed_elsewhere"
  })
}

test "someone who was offered a place switches with the later of the two deadlines" {
  time_to_answer = each(10m, 3h)
  with_server(() => {
    cast = after_laws_round()
    first = cast.ana_law.get().text_at("respond_by")
    second = start_round(medicine, Clock.now() + time_to_answer).text_at("respond_by")
    expect cast.ana_medicine.status() == "offered"
    expect cast.ana_medicine.get().text_at("respond_by")
      == if time_to_answer < 1h { first } else { second }
    expect not cast.ana_law.get().contains("respond_by")
    expect cast.ana_law.post("/accept").text_at("code") == "wrong_status"
  })
}

test "an offer that has lapsed is nothing to switch from" {
  with_server(() => {
    cast = after_laws_round()
    wait(1h)
    _ = start_round(medicine)
    expect cast.places() == "expired open waiting"
    expect cast.ana_medicine.get("/explanation").text_at("outcome") == "offered"
  })
}

test "someone who gives up the new place competes for the old one, and puts nobody out" {
  is_given_out = each(false, true)
  with_server(() => {
    cast = after_laws_round()
    _ = start_round(medicine)
    if is_given_out { _ = start_round(law) }
    _ = cast.ana_medicine.post("/decline")
    _ = start_round(law)
    expect cast.places()
      == if is_given_out { "waiting declined open" } else { "open declined waiting" }
  })
}
