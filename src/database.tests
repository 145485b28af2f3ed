// Sends plain SQL to a running server's database, as a careless route or person might.
import keys
import sql
import tasks
import server/scenarios
import server/test_db
import ./main
import ./scenes {
  Entrant, add_applicant, add_program, add_reviewer, admin, default_setup, enter, enter_all, law,
  new_program, open_setup, places_of, start_round, with_server,
}

with scenarios
with Keys, keys.KeyChecks = scenes.test_keys()

// Returns the database's complaint, or "saved".
fn send(statement: sql.Statement) -> Text {
  with db.Pool = db.new_pool(), db.Db = test_db.of_scene() {
    _ = db.execute(statement) catch e { return e.operator_message() }
  }

  "saved"
}

fn broke(rule: Str) -> Text { "it broke the rule {rule}" }

// Applications 1 to 4, of which 2 has claim 1 and is enrolled in `school`. Nobody wins `income`.
fn after_a_round() -> List<Entrant> {
  program = new_program(default_setup.replace(`["school","open"]`, `["school"]`))
  people =
    enter_all(program, add_reviewer("rui"), [(9, []), (8, ["public_school"]), (7, []), (6, [])])
  _ = start_round(program)
  _ = people[1].post("/accept")
  expect places_of(people) == "open school waiting waiting"
  people
}

fn seat(id: Int, category: Str, origin: Str) -> Text {
  send(
    "update application set status = 'enrolled', category = {category}, origin = {origin} where id = {id}"
  )
}

test "the database itself refuses a second place, an extra place and a change to a round" {
  with_server(() => {
    clients = [add_applicant("ana"), add_applicant("bia")]
    in_law = add_program(open_setup(1), clients)
    in_medicine = add_program(open_setup(1), clients)
    _ = start_round(law)
    expect seat(in_law[1].id, "open", "open") == broke("never_overfilled")
    expect seat(in_medicine[0].id, "open", "open").contains("one_place_each")
    expect seat(in_medicine[1].id, "open", "open") == "saved"
    expect send("update entry set rank = rank + 10") == broke("entry_is_final")
    expect send("update tally set waiting = 0") == broke("tally_is_final")
  })
}

test "a reserved place needs its claims to be verified, and to stay so" {
  with_server(() => {
    people = after_a_round()
    refused = broke("holder_is_verified")
    expect send("update claim set status = 'rejected'") == refused
    expect send("update claim set status = 'pending'") == refused
    expect send("update claim set criterion = 'low_income'") == refused
    expect send("update claim set application_id = 3") == refused
    expect send("with gone as (delete from review) delete from claim") == refused
    expect seat(3, "school", "income") == refused  // It has no claims.
    expect seat(2, "income", "income") == refused  // It has one of the two.
    expect places_of(people) == "open school waiting waiting"

    _ = people[1].post("/withdraw")
    expect send("update claim set status = 'rejected'") == "saved"
  })
}

test "a place can only be held in its own category, or in one on its list" {
  with_server(() => {
    _ = after_a_round()
    expect seat(3, "open", "income") == broke("passed_by_its_list")
    expect seat(2, "school", "income") == "saved"
    expect seat(3, "open", "school") == "saved"
  })
}

test "a claim can't be rejected while another writer seats its applicant" {
  with_server(() => {
    _ = after_a_round()
    _ = send(
      "update application set status = 'waiting', category = null, origin = null where id = 2"
    )
    sent = tasks.map_index(2, at => {
      if at == 0 {
        seat(2, "school", "school")
      } else {
        send("update claim set status = 'rejected'")
      }
    })

    expect sent.sorted() == [broke("holder_is_verified"), "saved"]
  })
}

test "an offer can't be ended as lapsed until 30 seconds after its deadline" {
  with_server(() => {
    _ = after_a_round()
    for (time, result) in [
      (1h, broke("offer_awaits_answers")),
      (29s, broke("offer_awaits_answers")),
      (1s, "saved"),
    ] {
      scenarios.wait(time)
      expect send(
        "update application set status = 'expired', category = null, origin = null where id = 1"
      ) == result
    }
  })
}

// All that the round tells its applicants and staff.
fn told(people: [Entrant]) -> List<Text> {
  people.map(person => Text(person.get("/explanation?round=1").body))
    + ["", "/ranking", "/offers", "/waiting/open"].map(
      path => Text(admin().get("/programs/1/rounds/1{path}").body)
    )
}

test "a round's record can't be edited, deleted or added to" {
  with_server(() => {
    people = after_a_round()
    before = told(people)
    expect send("update round set number = 2") == broke("round_is_final")
    expect send("update round set respond_by = now()") == broke("round_is_final")
    expect send("update entry set verified = '\{}'") == broke("entry_is_final")
    expect send("update tally set cutoff_rank = 4") == broke("tally_is_final")
    expect send("delete from entry where rank = 4") == broke("entry_is_kept")
    expect send("delete from tally where position = 2") == broke("tally_is_kept")
    expect send("with a as (delete from entry), b as (delete from tally) delete from round")
      == broke("round_is_kept")
    expect send("truncate entry") == "it failed" and send("truncate tally") == "it failed"
    expect send("insert into tally values (1, 3, 'late', 0, 0, 0, 0, 0, 0)")
      == broke("tallies_match_setup")
    expect send("insert into round (program_id, number, respond_by) values (1, 2, now())")
      == broke("tallies_match_setup")

    late = enter(add_applicant("late"), new_program()).id
    expect send(
      "insert into entry values (1, {late}, 5, 1, '\{}', 'offered', 'open', 'open', '\{}')"
    ) == "a value is invalid (violates entry_is_on_time)"
    expect told(people) == before
  })
}

test "what an explanation reads of the setup and the application is fixed by the first round" {
  with_server(() => {
    (people, other) = (after_a_round(), new_program())
    before = told(people)
    final = broke("category_is_final")
    expect send("update category set requires = '\{rich}' where program_id = 1 and code = 'income'")
      == final
    expect send("update category set passes_to = '\{}' where program_id = 1") == final
    expect send("delete from category where program_id = 1 and code = 'income'")
      == broke("category_is_kept")
    expect send("insert into category values (1, 3, 'late', 0, '\{late}', '\{}')")
      == broke("tallies_match_setup")
    expect send("update application set applicant_id = 1 where id = 3")
      == broke("application_stays_put")
    expect send("update application set program_id = {other} where id = 3")
      == broke("application_stays_put")
    expect told(people) == before

    expect send(
      "update category set requires = '\{rich}' where program_id = {other} and code = 'income'"
    ) == "saved"
  })
}

const lapsed_offer_with_rejected_claim: Sql = """
  insert into account (name, role, cpf) values ('Ana', 'applicant', '11144477735');
  insert into program (name, stage) values ('Law', 'offering');
  insert into category values (1, 0, 'open', 1, '\{}', '\{}'), (1, 1, 'school', 1, '\{school}', '\{}');
  insert into application (program_id, applicant_id, status, category, origin, respond_by)
    values (1, 2, 'offered', 'school', 'school', now());
  insert into claim (application_id, criterion, evidence, status) values (1, 'school', 'forged', 'rejected')
  """

test "the rule about claims can be added to the rows that an earlier build left" {
  steps = Migrations.steps[..13]  // Those of the first release.
  test_db.run(main.main, steps, inserts: [lapsed_offer_with_rejected_claim], () => {
    expect test_db.rows("select status, category from application") == [["expired", none]]
  })
}

test "the admin can't be given a stored token, which would outlast a change of ADMIN_TOKEN" {
  with_server(() => {
    _ = add_reviewer("rui")
    expect send("update account set token_hash = 'guess' where id = 2") == "saved"
    expect send("update account set token_hash = 'other' where id = 1")
      .contains("admin_has_no_stored_token")
  })
}

const round_before_choices: Sql = """
  insert into account (name, role, cpf) values ('Ana', 'applicant', '11144477735');
  insert into program (name, stage) values ('Law', 'offering');
  insert into category values (1, 0, 'open', 1, '\{}', '\{}');
  insert into application (program_id, applicant_id, score, status, category, origin)
    values (1, 2, 700, 'enrolled', 'open', 'open');
  do $$ begin
    insert into round (program_id, number, respond_by) values (1, 1, now());
    insert into entry values (1, 1, 1, 700, '\{}', 'offered', 'open', 'open', '\{null}');
    insert into tally values (1, 0, 'open', 1, 0, 0, 1, 0, 0, 1, 700);
  end $$
  """

test "a round from before applicants had choices doesn't say where they were placed" {
  steps = Migrations.steps[..26]  // Those before create_choices.
  test_db.run(main.main, steps, inserts: [round_before_choices], () => {
    _ = start_round(1)
    expect admin().get("/applications/1/explanation?round=1").json_at("placed_in") == "null"
    expect admin().get("/applications/1/explanation?round=2").json_at("placed_in") == "1"
  })
}

const distant_deadline: Sql = """
  update application set status = 'offered', respond_by = '9999-12-31T23:59:59-03:00'
  """

test "a deadline after 9999 that an earlier build stored is brought back, and stops no round" {
  steps = Migrations.steps[..28]  // Those of the build that added extensions.
  test_db.run(main.main, steps, inserts: [round_before_choices, distant_deadline], () => {
    expect start_round(1).status() == 201
    shown = admin().get("/applications/1")
    expect shown.text_at("status") == "offered"
    expect shown.text_at("respond_by") == "9999-12-31T23:59:59.999999Z"
    expect send("{distant_deadline}").contains("deadline_is_readable")
  })
}
