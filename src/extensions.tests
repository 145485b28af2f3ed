import keys
import server/scenarios { Reply, TestClient, wait }
import server/test_db
import ./scenes {
  Entrant, add_applicant, add_program, add_reviewer, admin, deadline_in, default_setup, enter,
  enter_all, extend, income_setup, law, medicine, new_program, open_setup, places_of,
  rank_and_close, start_round, with_server,
}

with scenarios
with Keys, keys.KeyChecks = scenes.test_keys()

const setup: Str = `
  {"name":"Law","open_places":1,"reserved":[
    {"code":"income","places":1,"requires":["low_income"],"passes_to":["open"]}]}
  `

data Cast { rui: TestClient, ana: Entrant, bia: Entrant, caio: Entrant, deadline: Moment }

// Round 1 has offered Ana `open` and Bia `income` until the deadline, and Caio waits.
fn after_first_round() -> Cast {
  rui = add_reviewer("rui")
  people = enter_all(new_program(setup), rui, [(9, []), (8, ["low_income"]), (7, [])])
  deadline = deadline_in(start_round(law))
  Cast { rui, ana: people[0], bia: people[1], caio: people[2], deadline }
}

fn Cast.places(self) -> Text { places_of([@ana, @bia, @caio]) }
fn Cast.day_after(self) -> Moment { @deadline + 24h }

// A long wait can end a millisecond or so early.
fn Cast.let_lapse(self) { wait(@deadline + 5ms - Clock.now()) }

// Extends it to the day after, and sees that it's then an offer in that category.
fn Cast.expect_extended(self, who: Entrant, category: Str) {
  reply = extend(who.id, @day_after())
  expect reply.status() == 200 and reply.body == who.get().body
  expect reply.text_at("status") == "offered" and reply.text_at("category") == category
  expect deadline_in(reply) == @day_after()
}

// Returns the status and the code, having seen that no row changed.
fn refusal(id: Int, respond_by: Moment) -> Text {
  before = test_db.rows("select * from application order by id")
  reply = extend(id, respond_by)
  expect test_db.rows("select * from application order by id") == before
  "{reply.status()} {reply.text_at("code")}"
}

// Their outcome in their last round, their category, and whose place it was.
fn told(who: Entrant) -> Text {
  reply = who.get("/explanation")
  ["outcome", "category", "origin"].map(field => reply.text_at(field)).join(" ")
}

test "an offer that's extended outlasts its round's deadline, and nobody else's does" {
  with_server(() => {
    cast = after_first_round()
    cast.expect_extended(cast.ana, "open")
    expect deadline_in(cast.bia.get()) == cast.deadline
    expect deadline_in(admin().get("/programs/{law}/rounds/1")) == cast.deadline

    cast.let_lapse()
    expect cast.places() == "open expired waiting"
    _ = start_round(law)
    expect told(cast.ana) == "kept open open" and deadline_in(cast.ana.get()) == cast.day_after()
    expect told(cast.caio) == "offered open income"
    expect cast.ana.post("/accept").text_at("status") == "enrolled"
  })
}

test "a new deadline has to be in the future, and later than the offer's own" {
  with_server(() => {
    cast = after_first_round()
    expect refusal(cast.ana.id, cast.deadline) == "400 deadline_not_later"
    expect refusal(cast.ana.id, cast.deadline - 30m) == "400 deadline_not_later"
    expect refusal(cast.ana.id, Clock.now() - 24h) == "400 deadline_passed"
    expect deadline_in(cast.ana.get()) == cast.deadline

    cast.expect_extended(cast.ana, "open")
    expect refusal(cast.ana.id, cast.deadline + 1h) == "400 deadline_not_later"
    expect extend(cast.ana.id, cast.day_after() + 1us).status() == 200
  })
}

test "only an offer can be extended, whatever the deadline" {
  with_server(() => {
    cast = after_first_round()
    _ = cast.ana.post("/accept")
    _ = cast.bia.post("/decline")
    for respond_by in [cast.day_after(), Clock.now() - 24h] {
      for who in [cast.ana, cast.bia, cast.caio] {
        expect refusal(who.id, respond_by) == "409 wrong_status"
      }

      expect extend(99, respond_by).status() == 404
    }
  })
}

test "only staff extend an offer" {
  with_server(() => {
    cast = after_first_round()
    for client in [cast.ana.client, cast.bia.client, cast.rui] {
      expect extend(cast.ana.id, cast.day_after(), client).status() == 403
    }

    expect deadline_in(cast.ana.get()) == cast.deadline
  })
}

// ## Lapsed offers

test "a lapsed offer comes back, and is then an offer like any other" {
  with_server(() => {
    cast = after_first_round()
    cast.let_lapse()
    cast.expect_extended(cast.bia, "income")
    expect cast.bia.post("/accept").status() == 200 and cast.ana.status() == "expired"

    _ = start_round(law)
    expect told(cast.bia) == "moved open open" and cast.bia.status() == "enrolled"
    expect told(cast.caio) == "offered open income"
  })
}

test "it comes back after another program's round has ended it" {
  with_server(() => {
    cast = after_first_round()
    cast.let_lapse()
    _ = offer_medicine(cast.bia.client).post("/decline")
    expect test_db.rows("select status from application where id = {cast.bia.id}") == [["expired"]]
    cast.expect_extended(cast.bia, "income")
  })
}

test "it comes back after its own program's round has left its place unfilled" {
  with_server(() => {
    cast = after_first_round()
    _ = cast.caio.post("/withdraw")
    cast.let_lapse()
    second = start_round(law)
    expect [0, 1].map(at => second.int_at("categories.{at}.unfilled")) == [1, 1]
    expect admin().get("/programs/{law}/rounds/2/offers").int_at("items.size") == 0

    cast.expect_extended(cast.ana, "open")
    expect cast.ana.post("/accept").status() == 200
    _ = start_round(law)
    expect told(cast.ana) == "kept open open"
    expect admin().get("/programs/{law}/rounds/2").body == second.body
  })
}

test "an extended offer lapses at its new deadline, and can be extended again" {
  with_server(() => {
    cast = after_first_round()
    expect extend(cast.ana.id, cast.deadline + 2s).status() == 200
    cast.let_lapse()
    expect cast.ana.status() == "offered"
    wait(2s)
    expect cast.ana.status() == "expired" and cast.ana.post("/accept").status() == 409
    expect refusal(cast.ana.id, cast.deadline + 1s) == "400 deadline_passed"

    cast.expect_extended(cast.ana, "open")
    expect cast.ana.post("/decline").text_at("status") == "declined"
  })
}

test "it comes back in the category that a round last moved it to" {
  with_server(() => {
    cast = after_first_round()
    _ = cast.ana.post("/decline")
    _ = start_round(law)
    cast.let_lapse()
    cast.expect_extended(cast.bia, "open")
  })
}

test "it doesn't come back while someone else holds its place" {
  is_given_up = each(false, true)
  with_server(() => {
    cast = after_first_round()
    _ = cast.ana.post("/accept")
    cast.let_lapse()
    _ = start_round(law)
    expect told(cast.caio) == "offered open income"
    expect refusal(cast.bia.id, cast.day_after()) == "409 place_taken"

    if is_given_up { _ = cast.caio.post("/decline") } else { wait(1h) }
    cast.expect_extended(cast.bia, "income")
    if not is_given_up {
      expect refusal(cast.caio.id, cast.day_after()) == "409 place_taken"
    }
  })
}

test "it doesn't come back while its claim is overturned" {
  with_server(() => {
    cast = after_first_round()
    cast.let_lapse()
    _ = cast.rui.post("/claims/1/reviews", scenes.reject_after_all)
    expect refusal(cast.bia.id, cast.day_after()) == "409 not_qualified"
    _ = cast.rui.post("/claims/1/reviews", scenes.verify_after_all)
    cast.expect_extended(cast.bia, "income")
  })
}

test "it comes back ahead of someone above it who has since won an appeal" {
  with_server(() => {
    (program, rui) = (new_program(income_setup), add_reviewer("rui"))
    (ana, bia) = (enter(add_applicant("ana"), program), enter(add_applicant("bia"), program))
    ana.submit_to(rui, "low_income", scenes.reject)
    bia.submit_to(rui, "low_income")
    rank_and_close(program, [ana, bia])
    _ = start_round(program)
    expect told(bia) == "offered income income"

    wait(2h)
    _ = rui.post("/claims/1/reviews", scenes.verify_after_all)
    expect bia.status() == "expired" and extend(bia.id, Clock.now() + 24h).status() == 200
    _ = start_round(program)
    expect told(bia) == "kept income income"
    waiting = ana.get("/explanation")
    expect waiting.int_at("categories.1.waiting_position") == 1
    expect waiting.text_at("categories.1.reason") == "no_vacancy"
  })
}

// Medicine offers them a place for an hour.
fn offer_medicine(client: TestClient) -> Entrant {
  entrant = add_program(default_setup, [client])[0]
  _ = start_round(medicine)
  entrant
}

test "it doesn't come back while its owner has a place in another program, even a lesser one" {
  is_accepted = each(false, true)
  with_server(() => {
    cast = after_first_round()
    _ = scenes.choose(cast.ana.client, [cast.ana.id])
    cast.let_lapse()
    other = offer_medicine(cast.ana.client)
    if is_accepted { _ = other.post("/accept") }
    expect refusal(cast.ana.id, cast.day_after()) == "409 placed_elsewhere"

    if is_accepted { _ = other.post("/withdraw") } else { wait(1h) }
    cast.expect_extended(cast.ana, "open")
    if not is_accepted {
      expect refusal(other.id, cast.day_after()) == "409 placed_elsewhere"
    }
  })
}

// Law has one place, which Ana's lapsed offer has lost to Bia. Ana has enrolled in Medicine.
// Returns their applications to Law, and then Ana's to Medicine.
fn after_enrolling_elsewhere(
  law_setup: Str,
  criteria: List<Text>,
  rui: TestClient,
) -> List<Entrant> {
  people = enter_all(new_program(law_setup), rui, [(9, criteria), (8, criteria)])
  other = add_program(open_setup(1, "Medicine"), [people[0].client])[0]
  _ = start_round(law)
  wait(2h)
  _ = scenes.start_joint_round([law, medicine])
  expect other.post("/accept").status() == 200 and people[1].status() == "offered"
  people + [other]
}

test "a place in another program is only blamed once nothing else is in the way" {
  with_server(() => {
    people = after_enrolling_elsewhere(open_setup(1), [], add_reviewer("rui"))
    (ana, bia, other, respond_by) = (people[0], people[1], people[2], Clock.now() + 24h)
    expect refusal(ana.id, respond_by) == "409 place_taken"
    _ = bia.post("/decline")
    expect refusal(ana.id, respond_by) == "409 placed_elsewhere" and other.status() == "enrolled"
    _ = other.post("/withdraw")
    expect extend(ana.id, respond_by).status() == 200
  })
}

test "an overturned claim is blamed before either place" {
  with_server(() => {
    rui = add_reviewer("rui")
    reserved = setup.replace(`"open_places":1`, `"open_places":0`)
    people = after_enrolling_elsewhere(reserved, ["low_income"], rui)
    _ = rui.post("/claims/1/reviews", scenes.reject_after_all)
    expect refusal(people[0].id, Clock.now() + 24h) == "409 not_qualified"
    _ = people[1].post("/decline")
    expect refusal(people[0].id, Clock.now() + 24h) == "409 not_qualified"
  })
}

// Whoever has lapsed keeps their row's place, so there's no need to wait for their answer.
test "it ends no other lapsed offer unless it needs that one's place" {
  with_server(() => {
    program = new_program(open_setup(3))
    people = enter_all(program, add_reviewer("rui"), [9, 8, 7, 6, 5].map(score => (score, [])))
    _ = start_round(program)
    _ = extend(people[2].id, Clock.now() + 3h)
    wait(1h)
    _ = start_round(program)
    _ = people[4].post("/decline")
    wait(2h)

    for at, statuses in ["offered offered", "offered expired"] {
      expect extend(people[at].id, Clock.now() + 1h).status() == 200
      expect test_db.rows(
        "select string_agg(status, ' ' order by id) from application where id in (3, 4)"
      ) == [[Text(statuses)]]
    }
  })
}

// ## Borrowed places

fn origin_of(who: Entrant) -> Text? {
  test_db.rows("select origin from application where id = {who.id}")[0][0]
}

test "if its own place has gone, it borrows one that nobody is waiting for" {
  with_server(() => {
    cast = after_first_round()
    cast.let_lapse()
    _ = start_round(law)
    expect told(cast.caio) == "offered open open"

    cast.expect_extended(cast.ana, "open")
    expect origin_of(cast.ana) == "income" and origin_of(cast.caio) == "open"
    expect refusal(cast.bia.id, cast.day_after()) == "409 place_taken"
    _ = start_round(law)
    expect told(cast.ana) == "kept open income"
  })
}

test "no place is called back for it, until a round does so" {
  with_server(() => {
    cast = after_first_round()
    _ = cast.ana.post("/accept")
    cast.let_lapse()
    _ = start_round(law)
    _ = cast.ana.post("/withdraw")
    expect refusal(cast.bia.id, cast.day_after()) == "409 place_taken"
    _ = start_round(law)
    cast.expect_extended(cast.bia, "income")
  })
}

// Caio's claim was rejected, so `income` lent its place to Bia. Ana has enrolled in the open one.
// Caio has a place in Medicine, which he prefers.
fn with_lent_place() -> (Cast, Entrant) {
  (program, rui) = (new_program(setup), add_reviewer("rui"))
  people = ["ana", "bia", "caio"].map(name => enter(add_applicant(name), program))
  people[2].submit_to(rui, "low_income", scenes.reject)
  rank_and_close(program, people)
  deadline = deadline_in(start_round(program))
  _ = people[0].post("/accept")
  other = offer_medicine(people[2].client)
  _ = extend(other.id, deadline + 1h)
  (Cast { rui, ana: people[0], bia: people[1], caio: people[2], deadline }, other)
}

test "a lent place stays with its lapsed offer until a round sends it home" {
  with_server(() => {
    (cast, other) = with_lent_place()
    _ = other.post("/decline")
    _ = cast.rui.post("/claims/1/reviews", scenes.verify_after_all)
    cast.let_lapse()
    cast.expect_extended(cast.bia, "open")
    expect origin_of(cast.bia) == "income"
  })
}

type Rival = unverified | placed | lists_medicine | lists_law | lists_both | declined | lapsed

test "once it has gone home, it's only lent again if nobody who qualifies is waiting" {
  rival = each(Rival.all)
  with_server(() => {
    (cast, other) = with_lent_place()
    cast.let_lapse()
    expect start_round(law).int_at("categories.1.unfilled") == 1
    if rival is not :unverified {
      _ = cast.rui.post("/claims/1/reviews", scenes.verify_after_all)
    }

    match rival {
      :placed => {}
      :lists_medicine => _ = scenes.choose(other.client, [other.id, cast.caio.id])
      :lists_law => _ = scenes.choose(other.client, [cast.caio.id])
      :lists_both => _ = scenes.choose(other.client, [cast.caio.id, other.id])
      :unverified | :declined => _ = other.post("/decline")
      :lapsed => wait(1h)
    }

    if rival is :unverified | :placed | :lists_medicine {
      cast.expect_extended(cast.bia, "open")
    } else {
      expect refusal(cast.bia.id, cast.day_after()) == "409 place_taken"
    }
  })
}

const two_criteria_setup: Str = `
  {"name":"Law","open_places":0,"reserved":[
    {"code":"rural","places":0,"requires":["rural"]},
    {"code":"income","places":1,"requires":["public_school","low_income"],"passes_to":["rural"]}]}
  `

test "someone is only waiting for a lender once all of its criteria are verified" {
  is_upheld = each(false, true)
  with_server(() => {
    (program, rui) = (new_program(two_criteria_setup), add_reviewer("rui"))
    (ana, bia) = (enter(add_applicant("ana"), program), enter(add_applicant("bia"), program))
    ana.submit_to(rui, "rural")
    bia.submit_to(rui, "public_school")
    bia.submit_to(rui, "low_income", scenes.reject)
    rank_and_close(program, [ana, bia])
    _ = start_round(program)
    expect told(ana) == "offered rural income"

    wait(2h)
    _ = start_round(program)
    expect admin().get("/programs/{program}/rounds/2/offers").int_at("items.size") == 0
    if is_upheld {
      _ = rui.post("/claims/3/reviews", scenes.verify_after_all)
      expect refusal(ana.id, Clock.now() + 24h) == "409 place_taken"
    } else {
      reply = extend(ana.id, Clock.now() + 24h)
      expect reply.status() == 200 and reply.text_at("category") == "rural"
    }
  })
}

test "a place is lent in the order that staff set, by the earliest category that can" {
  categories = setups.with_open_first(1, [
    Category { code: "school", places: 1, requires: ["s"], passes_to: ["open"] },
    Category { code: "income", places: 1, requires: ["i"], passes_to: ["rural", "open"] },
    Category { code: "rural", places: 1, requires: ["r"] },
  ])

  vacant = [false, true, true, true]
  expect lender_for(categories, "open", vacant, ["open"]) == 1
  expect lender_for(categories, "open", vacant, ["open", "school"]) == 2
  expect lender_for(categories, "open", vacant, ["open", "school", "rural"]) is none
  expect lender_for(categories, "school", vacant, []) is none
}
