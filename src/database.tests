// Sends plain SQL to a running server's database, as a careless route or person might.
import keys
import sql
import tasks
import server/scenarios
import server/test_db
import ./main
import ./scenes {
  Entrant, add_reviewer, enter_all, new_program, places_of, start_round, with_server,
}

with scenarios
with Keys, keys.KeyChecks = scenes.test_keys()

// Returns the database's complaint, or "saved".
fn send(statement: sql.Statement) -> Text {
  with db.Pool = db.new_pool(), db.Db = test_db.of_scene() {
    _ = db.execute(statement) catch e { return "{e}" }
  }

  "saved"
}

fn broke(rule: Str) -> Text { "it broke the rule {rule}" }

// Applications 1 to 4, of which 2 has claim 1 and is enrolled in `school`. Nobody wins `income`.
fn after_a_round() -> List<Entrant> {
  program = new_program(scenes.medicine.replace(`["school","open"]`, `["school"]`))
  people =
    enter_all(program, add_reviewer("rui"), [(9, []), (8, ["public_school"]), (7, []), (6, [])])
  _ = start_round(program)
  _ = people[1].post("/accept")
  expect places_of(people) == "open school waiting waiting"
  people
}

fn seat(id: Int, category: Str, origin: Str) -> Text {
  send(
    "update application set status = 'enrolled', category = {category}, origin = {origin} where id = {id}"
  )
}

test "a reserved place needs its claims to be verified, and to stay so" {
  with_server(() => {
    people = after_a_round()
    refused = broke("holder_is_verified")
    expect send("update claim set status = 'rejected'") == refused
    expect send("update claim set status = 'pending'") == refused
    expect send("update claim set criterion = 'low_income'") == refused
    expect send("update claim set application_id = 3") == refused
    expect send("with gone as (delete from review) delete from claim") == refused
    expect seat(3, "school", "income") == refused  // It has no claims.
    expect seat(2, "income", "income") == refused  // It has one of the two.
    expect places_of(people) == "open school waiting waiting"

    _ = people[1].post("/withdraw")
    expect send("update claim set status = 'rejected'") == "saved"
  })
}

test "a place can only be held in its own category, or in one on its list" {
  with_server(() => {
    _ = after_a_round()
    expect seat(3, "open", "income") == broke("passed_by_its_list")
    expect seat(2, "school", "income") == "saved"
    expect seat(3, "open", "school") == "saved"
  })
}

test "a claim can't be rejected while another writer seats its applicant" {
  with_server(() => {
    _ = after_a_round()
    _ = send(
      "update application set status = 'waiting', category = null, origin = null where id = 2"
    )
    sent = tasks.map_index(2, at => {
      if at == 0 {
        seat(2, "school", "school")
      } else {
        send("update claim set status = 'rejected'")
      }
    })

    expect sent.sorted() == [broke("holder_is_verified"), "saved"]
  })
}

const lapsed_offer_with_rejected_claim: Sql = """
  insert into account (name, role, cpf) values ('Ana', 'applicant', '11144477735');
  insert into program (name, stage) values ('Law', 'offering');
  insert into category values (1, 0, 'open', 1, '\{}', '\{}'), (1, 1, 'school', 1, '\{school}', '\{}');
  insert into application (program_id, applicant_id, status, category, origin, respond_by)
    values (1, 2, 'offered', 'school', 'school', now());
  insert into claim (application_id, criterion, evidence, status) values (1, 'school', 'forged', 'rejected')
  """

test "the rule about claims can be added to the rows that an earlier build left" {
  steps = Migrations.steps[..13]  // Those of the first release.
  test_db.run(main.main, steps, inserts: [lapsed_offer_with_rejected_claim], () => {
    expect test_db.rows("select status, category from application") == [["expired", none]]
  })
}
