// Someone wins an appeal after their category's place has been lent to another.
import keys
import server/scenarios { TestClient, wait }
import ./scenes {
  Entrant, add_applicant, add_reviewer, admin, enter, new_program, places_of, rank_and_close,
  start_round, with_server,
}

with scenarios
with Keys, keys.KeyChecks = scenes.test_keys()

const two_lenders: Str = `
  {"name":"Law","open_places":1,"reserved":[
    {"code":"income","places":1,"requires":["low_income"],"passes_to":["open"]},
    {"code":"disability","places":1,"requires":["disability"],"passes_to":["open"]}]}
  `

const only_disability_lent: Str = `[{"origin":"disability","category":"open","places":1}]`

// Their positions in the ranking.
const ana_at = 0
const bia_at = 1
const caio_at = 2
const fabi_at = 4
const eva_at = 5

data Cast { program: Int, rui: TestClient, people: List<Entrant> }

// Fabi's claim and Eva's were rejected, so round 1 has lent both reserved places to `open`.
fn after_first_round() -> Cast {
  (program, rui) = (new_program(two_lenders), add_reviewer("rui"))
  people =
    ["ana", "bia", "caio", "davi", "fabi", "eva"].map(name => enter(add_applicant(name), program))
  for (who, criterion) in [(fabi_at, "disability"), (eva_at, "low_income")] {
    people[who].submit_to(rui, criterion, scenes.reject)
  }

  rank_and_close(program, people)
  _ = start_round(program)
  expect places_of(people) == "open open open waiting waiting waiting"
  Cast { program, rui, people }
}

fn Cast.uphold(self, who: Int) {
  id = @people[who].client.get("/claims").int_at("items.0.id")
  expect @rui.post("/claims/{id}/reviews", scenes.verify_after_all).status() == 201
}

fn Cast.answer(self, who: Int, path: Str) { expect @people[who].post(path).status() == 200 }

fn Cast.offer_count(self, round: Int) -> Int {
  admin().get("/programs/{@program}/rounds/{round}/offers").int_at("items.size")
}

test "an open vacancy calls back the place that someone won an appeal for" {
  with_server(() => {
    cast = after_first_round()
    cast.uphold(eva_at)
    cast.answer(ana_at, "/decline")
    second = start_round(cast.program)
    expect places_of(cast.people) == "declined open open waiting waiting income"
    expect cast.offer_count(2) == 1 and second.json_at("transfers") == only_disability_lent
    expect second.int_at("categories.0.received") == 1
    expect second.int_at("categories.1.passed_on") == 0
    expect cast.people[eva_at].get("/explanation").text_at("categories.1.reason") == "holds_place"
  })
}

test "so does a place that's passed on, and whoever takes it over keeps all that they had" {
  is_enrolled = each(true, false)
  with_server(() => {
    cast = after_first_round()
    bia = cast.people[bia_at]
    if is_enrolled { cast.answer(bia_at, "/accept") }
    (shown, told) = (bia.get().body, bia.get("/explanation").body)
    cast.uphold(eva_at)
    cast.answer(caio_at, "/decline")
    wait(10m)  // So the second round has a later deadline.
    second = start_round(cast.program)
    expect places_of(cast.people) == "open open declined waiting waiting income"
    expect cast.offer_count(2) == 1 and second.json_at("transfers") == only_disability_lent

    expect bia.status() == if is_enrolled { "enrolled" } else { "offered" }
    expect bia.get().body == shown
    expect bia.get("/explanation").text_at("outcome") == "kept"
    expect bia.get("/explanation").text_at("origin") == "disability"
    expect bia.get("/explanation?round=1").body == told
  })
}

test "without a vacancy nothing is called back" {
  with_server(() => {
    cast = after_first_round()
    cast.uphold(eva_at)
    expect start_round(cast.program).int_at("transfers.size") == 2 and cast.offer_count(2) == 0
    expect admin()
        .get("/programs/{cast.program}/rounds/2/waiting/income")
        .int_at("items.0.application_id")
      == cast.people[eva_at].id
  })
}

test "the lender that's listed first gets its place back first, whatever the ranks" {
  with_server(() => {
    cast = after_first_round()
    cast.uphold(fabi_at)
    cast.uphold(eva_at)
    cast.answer(ana_at, "/decline")
    _ = start_round(cast.program)
    expect places_of(cast.people) == "declined open open waiting waiting income"

    cast.answer(bia_at, "/decline")
    expect start_round(cast.program).json_at("transfers") == "[]"
    expect places_of(cast.people) == "declined declined open waiting disability income"
    expect cast.offer_count(2) == 1 and cast.offer_count(3) == 1
  })
}

test "a vacancy that no lender needs goes to the next in line" {
  with_server(() => {
    cast = after_first_round()
    cast.uphold(eva_at)
    cast.answer(ana_at, "/decline")
    cast.answer(caio_at, "/decline")
    expect start_round(cast.program).json_at("transfers") == only_disability_lent
    expect places_of(cast.people) == "declined open declined open waiting income"
    expect cast.offer_count(2) == 2
  })
}

test "places stay lent while nobody is waiting for them" {
  with_server(() => {
    cast = after_first_round()
    cast.answer(ana_at, "/decline")
    expect start_round(cast.program).int_at("transfers.size") == 2
    expect places_of(cast.people) == "declined open open open waiting waiting"
  })
}
