// Steps for the tests that run the real server, beside an empty database and on a simulated clock.
import json
import keys { FakeKeys }
import sql
import tasks
import server/db { Schema }
import server/scenarios { Reply, TestClient, as_user }
import server/test_db
import ./database
import ./main

const admin_token: Str = "the admin's token for tests"

// The test database accepts any client, so its password is empty.
pub fn test_keys() -> FakeKeys {
  FakeKeys.with_keys([("DATABASE_URL", "".bytes), ("ADMIN_TOKEN", admin_token.bytes)])
}

pub fn with_server(scene: fn()) { test_db.run(main.main, database.Migrations.steps, scene) }

pub fn with_token(name: Str, token: Str) -> TestClient {
  as_user(name).with_header("authorization", "Bearer {token}")
}

pub fn admin() -> TestClient { with_token("admin", admin_token) }

pub fn sign_in(name: Str, account_id: Int) -> TestClient {
  with_token(name, admin().post("/accounts/{account_id}/token", "").text_at("token"))
}

fn add_account(name: Str, body: Str) -> TestClient {
  sign_in(name, admin().post("/accounts", body).int_at("id"))
}

pub fn add_staff(name: Str) -> TestClient {
  add_account(name, json.object().put("name", name).put("role", "staff").finish())
}

pub fn add_reviewer(name: Str) -> TestClient {
  add_account(name, json.object().put("name", name).put("role", "reviewer").finish())
}

// Adds the two check digits to a cpf's first nine. This works them out another way than the server
// does, so that they don't share a slip.
pub fn with_check_digits(stem: Int) -> Text {
  var number = stem
  for _ in 0..2 {
    var rest = number, weight = 2, total = 0
    while rest > 0 {
      total += rest % 10 * weight
      rest /= 10
      weight += 1
    }

    number = number * 10 + if total % 11 < 2 { 0 } else { 11 - total % 11 }
  }

  number.zero_pad(11)
}

pub fn add_applicant(name: Str) -> TestClient {
  cpf = with_check_digits(admin().get("/accounts").int_at("items.size"))
  add_account(
    name,
    json.object().put("name", name).put("role", "applicant").put("cpf", cpf).finish(),
  )
}

// The ids of a test's programs, if it adds them in this order.
pub const law = 1
pub const medicine = 2
pub const arts = 3

// It has no reserved places.
pub fn open_setup(places: Int, name: Str = "Law") -> Text {
  json.object().put("name", name).put("open_places", places).finish()
}

// Its only place is in `income`, and passes to nothing.
pub const income_setup: Str = `
  {"name":"Law","open_places":0,"reserved":[{"code":"income","places":1,"requires":["low_income"]}]}
  `

// One place of each kind. An unused one for low incomes goes to public schools, and then to anyone.
pub const default_setup: Str = `
  {"name":"Medicine","open_places":1,"reserved":[
    {"code":"school","places":1,"requires":["public_school"],"passes_to":["open"]},
    {"code":"income","places":1,"requires":["public_school","low_income"],
     "passes_to":["school","open"]}]}
  `

pub fn new_program(setup: Str = default_setup) -> Int {
  admin().post("/programs", setup).int_at("id")
}

pub fn close(program: Int) {
  expect admin().post("/programs/{program}/close", "").status() == 200
}

// Someone who has applied to a program, with the id of their application.
pub data Entrant { client: TestClient, program: Int, id: Int }

pub fn enter(client: TestClient, program: Int) -> Entrant {
  id = client.post("/programs/{program}/applications", "").int_at("id")
  Entrant { client, program, id }
}

pub fn Entrant.get(self, path: Str = "") -> Reply { @client.get("/applications/{@id}{path}") }

pub fn Entrant.post(self, path: Str, body: Str = "") -> Reply {
  @client.post("/applications/{@id}{path}", body)
}

pub fn Entrant.status(self) -> Text { @get().text_at("status") }

pub fn choose(client: TestClient, ids: [Int]) -> Reply {
  client.put("/choices", json.object().put("application_ids", copy ids).finish())
}

pub fn set_score(program: Int, id: Int, score: Str) -> Reply {
  admin().post(
    "/programs/{program}/scores",
    "\{\"scores\":[\{\"application_id\":{id},\"score\":{score}}]}",
  )
}

pub fn Entrant.submit(self, criterion: Str) -> Reply {
  @post(
    "/claims",
    json.object().put("criterion", criterion).put("evidence", "a certificate").finish(),
  )
}

pub const verify: Str = `{"decision":"verified"}`
pub const reject: Str = `{"decision":"rejected","reason":"It's unreadable."}`
pub const verify_after_all: Str = `{"decision":"verified","reason":"On appeal.","overturn":true}`
pub const reject_after_all: Str = `{"decision":"rejected","reason":"It's forged.","overturn":true}`

// They claim the criterion, and the reviewer decides it.
pub fn Entrant.submit_to(self, reviewer: TestClient, criterion: Str, decision: Str = verify) {
  id = @submit(criterion).int_at("id")
  expect reviewer.post("/claims/{id}/reviews", decision).status() == 201
}

// Enters an applicant for each line, with that score and those criteria verified, and then closes
// the program's applications.
pub fn enter_all(program: Int, reviewer: TestClient, lines: [(Int, List<Text>)]) -> List<Entrant> {
  var entrants = List<Entrant>()
  for at, (score, criteria) in lines {
    entrant = enter(add_applicant("person{program}_{at}"), program)
    expect set_score(program, entrant.id, "{score}").status() == 204
    for criterion in criteria { entrant.submit_to(reviewer, criterion) }
    entrants.push(entrant)
  }

  close(program)
  entrants
}

// Gives them scores that rank them in this order, and closes the program's applications.
pub fn rank_and_close(program: Int, entrants: [Entrant]) {
  for at, entrant in entrants {
    expect set_score(program, entrant.id, "{900 - at}").status() == 204
  }

  close(program)
}

// Adds a program that's ready for a round. These have applied, in order of rank, with no claims.
pub fn add_program(setup: Str, clients: [TestClient]) -> List<Entrant> {
  program = new_program(setup)
  entrants = clients.map(client => enter(client, program))
  rank_and_close(program, entrants)
  entrants
}

// By default, a round's offers last for an hour.
fn round_body(respond_by: Moment?) -> json.Writer {
  json.object().put("respond_by", respond_by else (Clock.now() + 1h))
}

pub fn start_round(program: Int, respond_by: Moment? = none, staff: TestClient = admin()) -> Reply {
  staff.post("/programs/{program}/rounds", round_body(respond_by).finish())
}

pub fn start_joint_round(
  programs: [Int],
  respond_by: Moment? = none,
  staff: TestClient = admin(),
) -> Reply {
  staff.post("/rounds", round_body(respond_by).put("program_ids", copy programs).finish())
}

pub fn extend(id: Int, respond_by: Moment, staff: TestClient = admin()) -> Reply {
  staff.post("/applications/{id}/extend", json.object().put("respond_by", respond_by).finish())
}

pub fn deadline_in(reply: Reply) -> Moment { json.decode<Moment>(reply.json_at("respond_by")) }

// That field of each item in a list.
pub fn column(list: Reply, field: Str) -> Text {
  List.filled_by(list.int_at("items.size"), at => list.text_at("items.{at}.{field}")).join(" ")
}

// The category of each one's place, or else their status.
pub fn places_of(entrants: [Entrant]) -> Text {
  entrants
    .map(entrant => {
      shown = entrant.get()
      shown.text_at(if shown.contains(`"category"`) { "category" } else { "status" })
    })
    .join(" ")
}

pub fn sleep_until(moment: Moment) { _ = tasks.sleep(moment - Clock.now()) }

// Has another transaction keep the lock until that moment.
pub fn hold(lock: sql.Statement, until: Moment) {
  with db.Pool = db.new_pool(), db.Db = test_db.of_scene() {
    db.transaction_no_retry(tx => {
      _ = tx.execute_and_count(lock)
      while Clock.now() < until {
        sleep_until(min(until, Clock.now() + 2s))
        _ = tx.one<Int>("select 1")  // An idle transaction is rolled back.
      }
    })
  }
}

// Sends the request while another transaction keeps the lock for 400 ms.
pub fn held_up_by(lock: sql.Statement, request: concurrent fn() -> Reply) -> Reply {
  until = Clock.now() + 400ms
  (_, reply) = tasks.all(
    () => hold(lock, until),
    () => {
      _ = tasks.sleep(50ms)  // So that the other has the lock first.
      request()
    },
  )

  reply
}
