// The compiler sees that a write has its program's lock. These see that it waits for the lock, and
// only then reads what it depends on. An answer that's held up past its deadline is in
// deadlines.tests.
import keys
import sql
import tasks
import server/db
import server/scenarios { Reply, wait }
import server/test_db
import ./scenes {
  add_applicant, add_program, add_reviewer, admin, close, default_setup, enter, enter_all,
  held_up_by, law, medicine, new_program, open_setup, places_of, set_score, start_joint_round,
  start_round, with_server,
}

with scenarios
with Keys, keys.KeyChecks = scenes.test_keys()

// Sends the request while another transaction has that program's lock, or else every one's, and
// is about to make `change`. Returns the reply's status, and its code if it has one.
fn overtaken_by(
  change: sql.Statement,
  request: concurrent fn() -> Reply,
  program: Int? = none,
) -> Text {
  (_, reply) = tasks.all(
    () => with db.Pool = db.new_pool(), db.Db = test_db.of_scene() {
      db.transaction(tx => {
        _ = tx.execute_all<Int>(
          "select id from program where id = coalesce({program}, id) for no key update"
        )
        wait_until_blocking(edit tx)
        tx.execute(change)
      })
    },
    () => {
      _ = tasks.sleep(50ms)  // So that the other has the lock first.
      request()
    },
  )

  if reply.contains(`"code"`) and reply.status() >= 400 {
    "{reply.status()} {reply.text_at("code")}"
  } else {
    "{reply.status()}"
  }
}

// A transaction can't sleep, so it asks until someone is waiting for it.
fn wait_until_blocking(edit tx: db.Tx) {
  for _ in 0..1_000 {
    is_blocking = tx.one<Bool>(
      "select exists (select from pg_locks where not granted and pg_backend_pid() = any(pg_blocking_pids(pid)))"
    )
    if is_blocking == true { return }
  }

  panic("the request didn't wait for the lock")
}

test "a write that waited for the lock sees the stage that the program has reached" {
  with_server(() => {
    program = new_program()
    (ana, bia, path) =
      (enter(add_applicant("ana"), program), add_applicant("bia"), "/programs/{program}")
    for at in 0..3 {
      _ = admin().post("{path}/reopen", "")
      expect overtaken_by("update program set stage = 'closed'", () => match at {
        0 => bia.post("{path}/applications", "")
        1 => ana.submit("low_income")
        else => admin().put(path, default_setup)
      }) == "409 applications_closed"
    }

    for at in 0..3 {
      expect overtaken_by(
        "update program set stage = 'taking_applications'",
        () => start_round(program),
      ) == "409 applications_open"
      expect overtaken_by("update program set stage = 'offering'", () => match at {
        0 => set_score(program, ana.id, "5")
        1 => admin().post("{path}/close", "")
        else => admin().post("{path}/reopen", "")
      }) == "409 rounds_begun"
    }
  })
}

test "a write that waited for the lock sees what has become of the application" {
  with_server(() => {
    program = new_program(open_setup(4))
    people = enter_all(program, add_reviewer("rui"), [(9, []), (8, []), (7, []), (6, [])])
    _ = start_round(program)
    for at, action in ["accept", "decline", "withdraw", "cancel"] {
      id = people[at].id
      client = if action == "cancel" { admin() } else { people[at].client }
      expect overtaken_by(
        "update application set status = 'declined', category = null, origin = null where id = {id}",
        () => client.post("/applications/{id}/{action}", ""),
      ) == "409 wrong_status"
    }

    cara = enter(add_applicant("cara"), new_program())
    expect overtaken_by(
      "update application set status = 'withdrawn' where id = {cara.id}",
      () => cara.submit("low_income"),
    ) == "409 wrong_status"
  })
}

test "a write that waited for the lock sees what has become of the claims" {
  with_server(() => {
    (program, rui) = (new_program(), add_reviewer("rui"))
    ana = enter(add_applicant("ana"), program)
    _ = set_score(program, ana.id, "5")
    _ = ana.submit("public_school")
    _ = ana.submit("low_income")
    expect overtaken_by(
      "update claim set status = 'verified' where id = 1",
      () => ana.client.delete("/claims/1"),
    ) == "409 already_reviewed"
    expect overtaken_by(
      "update claim set status = 'verified' where id = 2",
      () => rui.post("/claims/2/reviews", scenes.reject),
    ) == "409 already_reviewed"

    close(program)
    expect overtaken_by(
      "update claim set status = 'pending' where id = 2",
      () => start_round(program),
    ) == "409 claims_pending"
  })
}

test "a setup that waited for the lock sees a claim that was made meanwhile" {
  with_server(() => {
    program = new_program()
    ana = enter(add_applicant("ana"), program)
    expect overtaken_by(
      "insert into claim (application_id, criterion, evidence) values ({ana.id}, 'low_income', 'a payslip')",
      () => admin().put("/programs/{program}", open_setup(1)),
    ) == "409 criterion_claimed"
  })
}

test "a claim that's overturned just after a round takes away the place that the round gave" {
  with_server(() => {
    (program, rui) = (new_program(), add_reviewer("rui"))
    people = enter_all(program, rui, [(9, ["public_school"])])
    expect overtaken_by(
      "update application set status = 'enrolled', category = 'school', origin = 'school'",
      () => rui.post("/claims/1/reviews", scenes.reject_after_all),
    ) == "201"
    expect places_of(people) == "waiting"
  })
}

// Ana holds Law's place, and lists Medicine. Returns her two applications.
fn ready_to_switch() -> List<scenes.Entrant> {
  client = add_applicant("ana")
  ana = [law, medicine].flat_map(_ => add_program(default_setup, [client]))
  _ = scenes.choose(client, [ana[1].id])
  _ = start_round(law)
  ana
}

test "a round waits for the lock of a program whose place it may take, and then sees the answer" {
  is_accepted = each(true, false)
  with_server(() => {
    ana = ready_to_switch()
    answer: sql.Statement = if is_accepted {
      "update application set status = 'enrolled', respond_by = null where id = 1"
    } else {
      "update application set status = 'declined', category = null, origin = null where id = 1"
    }

    expect overtaken_by(answer, () => start_round(medicine), program: law) == "201"
    expect (ana[0].status(), ana[1].status(), ana[1].get("/explanation").text_at("outcome"))
      == if is_accepted {
        ("waiting", "enrolled", "switched")
      } else {
        ("declined", "offered", "offered")
      }
  })
}

test "a list can be replaced during a round, and counts from the next" {
  with_server(() => {
    ana = ready_to_switch()
    (round, took) = tasks.all(
      () => held_up_by("lock table tally", () => start_round(medicine)),
      () => {
        _ = tasks.sleep(200ms)
        began = Clock.now()
        expect scenes.choose(ana[0].client, [ana[0].id]).status() == 200
        Clock.now() - began
      },
    )

    expect round.status() == 201 and took < 100ms and places_of(ana) == "waiting open"
    _ = start_round(law)
    expect places_of(ana) == "open waiting"
  })
}

test "a joint round that's refused once all of its work is done saves none of it" {
  with_server(() => {
    ana = ready_to_switch()
    reply =
      held_up_by("lock table tally", () => start_joint_round([law, medicine], Clock.now() + 200ms))
    expect reply.text_at("code") == "deadline_passed" and places_of(ana) == "open waiting"
    expect test_db.rows("select program_id from round") == [["1"]]
    expect admin().get("/programs/{medicine}").text_at("stage") == "closed"
  })
}

test "a round whose deadline passes while it waits for the lock costs nobody their application" {
  with_server(() => {
    program = new_program()
    people = enter_all(program, add_reviewer("rui"), [(9, [])])
    respond_by = Clock.now() + 200ms
    reply =
      held_up_by("select id from program for no key update", () => start_round(program, respond_by))
    expect reply.status() == 400
    expect places_of(people) == "waiting"
  })
}

test "wherever a round is held up, it's saved just if its offers can still be answered" {
  (where_held, time_to_answer) = (each(0..4), each(200ms, 1s))
  with_server(() => {
    program = new_program()
    people = enter_all(program, add_reviewer("rui"), [(9, [])])
    lock: sql.Statement = match where_held {
      0 => "select pg_advisory_xact_lock(hashtext('round'), 0)"
      1 => "lock table claim"
      2 => "lock table tally"
      else => "select id from application for no key update"
    }

    respond_by = Clock.now() + time_to_answer
    reply = held_up_by(lock, () => start_round(program, respond_by))
    saved = admin().get("/programs/{program}/rounds").int_at("items.size")
    expect (reply.status(), saved, people[0].status())
      == if time_to_answer < 400ms { (400, 0, "waiting") } else { (201, 1, "offered") }
  })
}

test "revoking a token doesn't wait for the whole queue of its writes" {
  with_server(() => {
    (program, zeca) = (new_program(), scenes.add_staff("zeca"))
    (codes, revoked) = tasks.all(
      () => {
        _ = tasks.sleep(50ms)
        tasks.map_index(6, _ => zeca.post("/programs/{program}/close", "").status())
      },
      () => held_up_by("select id from program for no key update", () => {
        _ = tasks.sleep(200ms)
        admin().delete("/accounts/2/token")
      }),
    )

    expect revoked.status() == 204 and codes.sorted() == [200, 401, 401, 401, 401, 401]
  })
}

// ## Extensions

fn extend_by_a_day(id: Int) -> Reply { scenes.extend(id, Clock.now() + 24h) }

test "an extension that waited for the lock sees the answer, or the later deadline" {
  with_server(() => {
    program = new_program(open_setup(1))
    _ = enter_all(program, add_reviewer("rui"), [(9, [])])
    _ = start_round(program)
    expect overtaken_by(
      "update application set respond_by = respond_by + interval '2 days'",
      () => extend_by_a_day(1),
    ) == "400 deadline_not_later"
    expect overtaken_by(
      "update application set status = 'enrolled', respond_by = null",
      () => extend_by_a_day(1),
    ) == "409 wrong_status"
  })
}

test "an extension is refused if its deadline passes while it waits" {
  is_behind_round = each(false, true)
  with_server(() => {
    program = new_program(open_setup(1))
    people = enter_all(program, add_reviewer("rui"), [(9, [])])
    _ = start_round(program)
    wait(1h)
    lock: sql.Statement = if is_behind_round {
      "select pg_advisory_xact_lock(hashtext('round'), 0)"
    } else {
      "select id from program for no key update"
    }

    respond_by = Clock.now() + 200ms
    reply = held_up_by(lock, () => scenes.extend(people[0].id, respond_by))
    expect reply.text_at("code") == "deadline_passed" and places_of(people) == "expired"
  })
}
