// Law and Medicine have rounds together, with the same four applicants.
import keys
import server/scenarios
import ./scenes {
  Entrant, add_applicant, add_reviewer, admin, choose, close, column, enter, law, medicine,
  new_program, open_setup, places_of, rank_and_close, start_joint_round, start_round, with_server,
}

with scenarios
with Keys, keys.KeyChecks = scenes.test_keys()

const both = [law, medicine]

const medicine_setup: Str = `
  {"name":"Medicine","open_places":1,"reserved":[
    {"code":"income","places":1,"requires":["low_income"],"passes_to":["open"]}]}
  `

data Person { in_law: Entrant, in_medicine: Entrant }

fn Person.list(self, programs: [Int]) {
  ids = programs.map(program => if program == law { @in_law.id } else { @in_medicine.id })
  expect choose(@in_law.client, ids).status() == 200
}

fn Person.withdraw(self) {
  for entrant in [@in_law, @in_medicine] { expect entrant.post("/withdraw").status() == 200 }
}

// They're ranked in this order in both programs.
data Cast { ana: Person, bia: Person, caio: Person, davi: Person }

// Caio's claim to `low_income` in Medicine is pending, and nobody has listed anything.
fn applied() -> Cast {
  _ = (new_program(open_setup(1)), new_program(medicine_setup))
  people = ["ana", "bia", "caio", "davi"].map(name => {
    client = add_applicant(name)
    Person { in_law: enter(client, law), in_medicine: enter(client, medicine) }
  })

  _ = people[2].in_medicine.submit("low_income")
  rank_and_close(law, people.map(person => person.in_law))
  rank_and_close(medicine, people.map(person => person.in_medicine))
  Cast { ana: people[0], bia: people[1], caio: people[2], davi: people[3] }
}

fn verified() -> Cast {
  cast = applied()
  _ = add_reviewer("rui").post("/claims/1/reviews", scenes.verify)
  cast
}

fn listed() -> Cast {
  cast = verified()
  cast.ana.list([medicine, law])
  cast.bia.list([medicine, law])
  cast.caio.list([law, medicine])
  cast
}

fn Cast.entrants(self, program: Int) -> List<Entrant> {
  [@ana, @bia, @caio, @davi].map(one => if program == law { one.in_law } else { one.in_medicine })
}

fn Cast.places(self, program: Int) -> Text { places_of(@entrants(program)) }

fn names_in(program: Int, round: Int, list: Str) -> Text {
  column(admin().get("/programs/{program}/rounds/{round}/{list}"), "name")
}

fn outcomes(program: Int, round: Int) -> Text {
  column(admin().get("/programs/{program}/rounds/{round}/ranking"), "outcome")
}

fn Cast.told_of_first_round(self) -> List<Text> {
  (@entrants(law) + @entrants(medicine)).map(one => Text(one.get("/explanation?round=1").body))
}

// Bia accepts Law, and Ana withdraws from both.
fn before_second_round() -> Cast {
  cast = listed()
  _ = start_joint_round(both)
  expect cast.bia.in_law.post("/accept").status() == 200
  cast.ana.withdraw()
  cast
}

test "everyone is offered the best that they can win, whichever program is named first" {
  ids = each([law, medicine], [medicine, law])
  with_server(() => {
    cast = listed()
    reply = start_joint_round(ids)
    expect reply.status() == 201 and reply.int_at("rounds.size") == 2
    for at, program in both {
      expect reply.json_at("rounds.{at}") == admin().get("/programs/{program}/rounds/1").body
    }

    expect cast.places(law) == "waiting open waiting waiting"
    expect cast.places(medicine) == "open waiting income waiting"
    expect names_in(medicine, 1, "waiting/open") == "bia davi"
    expect names_in(law, 1, "waiting/open") == "caio davi"

    told = cast.ana.in_law.get("/explanation")
    expect told.text_at("outcome") == "placed_elsewhere" and told.int_at("placed_in") == medicine
    expect cast.davi.in_law.get("/explanation").json_at("placed_in") == "null"
  })
}

test "a vacancy sets off switches, and the places that are left are given out in the same round" {
  with_server(() => {
    cast = before_second_round()
    told = cast.told_of_first_round()
    second = start_joint_round(both, Clock.now() + 2h)
    expect cast.places(law) == "withdrawn waiting open waiting"
    expect cast.places(medicine) == "withdrawn open waiting open"
    expect outcomes(law, 2) == "placed_elsewhere switched placed_elsewhere"
    expect outcomes(medicine, 2) == "switched placed_elsewhere offered"

    expect cast.bia.in_medicine.status() == "enrolled" and cast.caio.in_law.status() == "offered"
    expect cast.caio.in_law.get().text_at("respond_by") == second.text_at("rounds.0.respond_by")
    expect cast.davi.in_medicine.get("/explanation").text_at("origin") == "income"
    expect names_in(medicine, 2, "offers") == "bia davi" and names_in(law, 2, "offers") == "caio"
    expect names_in(law, 2, "waiting/open") == ""
    expect cast.told_of_first_round() == told
  })
}

test "someone who lists their present program first stays put" {
  with_server(() => {
    cast = before_second_round()
    deadline = cast.caio.in_medicine.get().text_at("respond_by")
    cast.bia.list([law, medicine])
    _ = start_joint_round(both, Clock.now() + 2h)
    expect outcomes(law, 2) == "kept waiting placed_elsewhere"
    expect outcomes(medicine, 2) == "placed_elsewhere moved offered"
    expect cast.places(medicine) == "withdrawn waiting open open"
    expect cast.caio.in_medicine.get().text_at("respond_by") == deadline
    expect names_in(law, 2, "waiting/open") == "caio"
    expect cast.davi.in_medicine.get("/explanation").text_at("origin") == "income"
  })
}

test "a place that's left in a program outside the round is given out in that program's next" {
  with_server(() => {
    cast = listed()
    deadline = start_joint_round(both).text_at("rounds.0.respond_by")
    cast.ana.withdraw()
    expect start_round(medicine, Clock.now() + 30m).status() == 201
    expect outcomes(medicine, 2) == "switched kept waiting"
    expect cast.places(medicine) == "withdrawn open income waiting"
    expect cast.places(law) == "withdrawn waiting waiting waiting"
    expect cast.bia.in_medicine.status() == "offered"
    expect cast.bia.in_medicine.get().text_at("respond_by") == deadline

    _ = start_round(law)
    expect outcomes(law, 2) == "placed_elsewhere switched waiting"

    // Each program has its own numbers.
    _ = start_round(law)
    reply = start_joint_round(both)
    expect reply.int_at("rounds.0.number") == 4 and reply.int_at("rounds.1.number") == 3
  })
}

test "someone who declines their new place waits for the old, and one who listed nothing stays" {
  with_server(() => {
    cast = before_second_round()
    _ = start_joint_round(both, Clock.now() + 2h)
    _ = cast.caio.in_law.post("/decline")
    expect start_joint_round(both).status() == 201
    expect names_in(law, 3, "offers") == "" and names_in(medicine, 3, "offers") == ""
    expect cast.places(medicine) == "withdrawn open waiting open"
    expect admin().get("/programs/{law}/rounds/3").int_at("categories.0.unfilled") == 1
    for code in ["open", "income"] { expect names_in(medicine, 3, "waiting/{code}") == "caio" }
  })
}

test "those who list nothing get the earliest that they can win, and then wait for no other" {
  with_server(() => {
    cast = verified()
    _ = start_joint_round(both)
    expect cast.places(law) == "open waiting waiting waiting"
    expect cast.places(medicine) == "waiting open income waiting"
    expect names_in(law, 1, "waiting/open") == "davi"

    cast.ana.withdraw()
    _ = start_joint_round(both)
    expect names_in(law, 2, "offers") == "davi" and names_in(medicine, 2, "offers") == ""
  })
}

test "a joint round that one program refuses names it, and saves nothing for any" {
  with_server(() => {
    cast = applied()
    refused = start_joint_round(both)
    expect refused.status() == 409 and refused.text_at("code") == "claims_pending"
    expect refused.text_at("error") == "program 2, Medicine: some claims haven't been reviewed"
    expect admin().get("/programs/{law}/rounds").int_at("items.size") == 0
    expect cast.places(law) == "waiting waiting waiting waiting"

    expect start_joint_round([]).status() == 400 and start_joint_round([law, law]).status() == 400
    expect start_joint_round([law, 99]).status() == 404
    expect start_joint_round([law], Clock.now()).text_at("code") == "deadline_passed"
    expect start_joint_round([law], staff: cast.ana.in_law.client).status() == 403
    expect admin().post("/programs/{law}/reopen", "").status() == 200

    other = new_program(open_setup(1, "Ciência Política"))
    _ = enter(cast.ana.in_law.client, other)
    expect start_joint_round([other, medicine]).text_at("code") == "applications_open"
    close(other)
    expect start_joint_round([other]).text_at("error").contains("Ciência Política")
  })
}
