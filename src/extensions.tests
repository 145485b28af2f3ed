import json
import keys
import server/scenarios { Reply, TestClient, wait }
import server/test_db
import ./scenes {
  Entrant, add_reviewer, admin, enter_all, extend, new_program, places_of, start_round, with_server,
}

with scenarios
with Keys, keys.KeyChecks = scenes.test_keys()

const law = 1

const setup: Str = `
  {"name":"Law","open_places":1,"reserved":[
    {"code":"income","places":1,"requires":["low_income"],"passes_to":["open"]}]}
  `

data Cast { rui: TestClient, ana: Entrant, bia: Entrant, caio: Entrant, deadline: Moment }

// Round 1 has offered Ana `open` and Bia `income` until the deadline, and Caio waits.
fn after_first_round() -> Cast {
  rui = add_reviewer("rui")
  people = enter_all(new_program(setup), rui, [(9, []), (8, ["low_income"]), (7, [])])
  deadline = deadline_in(start_round(law))
  Cast { rui, ana: people[0], bia: people[1], caio: people[2], deadline }
}

fn deadline_in(reply: Reply) -> Moment { json.decode<Moment>(reply.json_at("respond_by")) }

fn Cast.places(self) -> Text { places_of([@ana, @bia, @caio]) }
fn Cast.day_after(self) -> Moment { @deadline + 24h }
fn Cast.let_lapse(self) { wait(@deadline - Clock.now()) }

// Extends it to the day after, and sees that it's then an offer in that category.
fn Cast.expect_extended(self, who: Entrant, category: Str) {
  reply = extend(who.id, @day_after())
  expect reply.status() == 200 and reply.body == who.get().body
  expect reply.text_at("status") == "offered" and reply.text_at("category") == category
  expect deadline_in(reply) == @day_after()
}

// Returns the status and the code, having seen that no row changed.
fn refusal(id: Int, respond_by: Moment) -> Text {
  before = test_db.rows("select * from application order by id")
  reply = extend(id, respond_by)
  expect test_db.rows("select * from application order by id") == before
  "{reply.status()} {reply.text_at("code")}"
}

// Their outcome in their last round, their category, and whose place it was.
fn told(who: Entrant) -> Text {
  reply = who.get("/explanation")
  ["outcome", "category", "origin"].map(field => reply.text_at(field)).join(" ")
}

test "an offer that's extended outlasts its round's deadline, and nobody else's does" {
  with_server(() => {
    cast = after_first_round()
    cast.expect_extended(cast.ana, "open")
    expect deadline_in(cast.bia.get()) == cast.deadline
    expect deadline_in(admin().get("/programs/{law}/rounds/1")) == cast.deadline

    cast.let_lapse()
    expect cast.places() == "open expired waiting"
    _ = start_round(law)
    expect told(cast.ana) == "kept open open" and deadline_in(cast.ana.get()) == cast.day_after()
    expect told(cast.caio) == "offered open income"
    expect cast.ana.post("/accept").text_at("status") == "enrolled"
  })
}

test "a new deadline has to be in the future, and later than the offer's own" {
  with_server(() => {
    cast = after_first_round()
    expect refusal(cast.ana.id, cast.deadline) == "400 deadline_not_later"
    expect refusal(cast.ana.id, cast.deadline - 30m) == "400 deadline_not_later"
    expect refusal(cast.ana.id, Clock.now() - 24h) == "400 deadline_passed"
    expect deadline_in(cast.ana.get()) == cast.deadline

    cast.expect_extended(cast.ana, "open")
    expect refusal(cast.ana.id, cast.deadline + 1h) == "400 deadline_not_later"
    expect extend(cast.ana.id, cast.day_after() + 1us).status() == 200
  })
}

test "only an offer can be extended, whatever the deadline" {
  with_server(() => {
    cast = after_first_round()
    _ = cast.ana.post("/accept")
    _ = cast.bia.post("/decline")
    for respond_by in [cast.day_after(), Clock.now() - 24h] {
      for who in [cast.ana, cast.bia, cast.caio] {
        expect refusal(who.id, respond_by) == "409 wrong_status"
      }

      expect extend(99, respond_by).status() == 404
    }
  })
}

test "only staff extend an offer" {
  with_server(() => {
    cast = after_first_round()
    for client in [cast.ana.client, cast.bia.client, cast.rui] {
      expect extend(cast.ana.id, cast.day_after(), client).status() == 403
    }

    expect deadline_in(cast.ana.get()) == cast.deadline
  })
}
