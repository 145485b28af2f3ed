// Requests that arrive before a deadline, and are still on their way when it passes.
import json
import keys
import sql
import tasks
import server/scenarios { Reply, TestClient, wait }
import server/test_db
import ./database
import ./main
import ./scenes {
  Entrant, add_applicant, add_program, add_reviewer, add_staff, admin, arts, deadline_in, enter_all,
  extend, held_up_by, hold, law, medicine, new_program, open_setup, places_of, sleep_until,
  start_joint_round, start_round, with_server,
}

with scenarios
with Keys, keys.KeyChecks = scenes.test_keys()

// It holds up anyone but the admin before their transaction begins.
const sign_in_lock: Sql = "lock table account"

// Ana has an offer with that long left, and answers it while the server's one connection for writes
// is held up by another program's lock. Returns the reply's status, and then her application's.
fn answer_when_busy(action: Str, time_left: Duration) -> Text {
  var outcome = ""
  test_db.run(main.main, database.Migrations.steps, settings: ["SQL_POOL=2"], () => {
    (program, other, bia) = (new_program(), new_program(), add_applicant("bia"))
    people = enter_all(program, add_reviewer("rui"), [(9, [])])
    deadline = Clock.now() + 1m
    _ = start_round(program, deadline)

    wait(deadline - time_left - 100ms - Clock.now())
    (_, reply) = tasks.all(
      () => held_up_by(
        "select id from program where id = {other} for no key update",
        () => bia.post("/programs/{other}/applications", ""),
      ),
      () => {
        _ = tasks.sleep(100ms)
        people[0].post("/{action}")
      },
    )

    outcome = "{reply.status()} {people[0].status()}"
  })

  outcome
}

test "an acceptance that arrives in time counts, though the server is too busy to begin it" {
  expect answer_when_busy("accept", 100ms) == "200 enrolled"
}

test "however long an answer waits, what counts is whether it arrived before the deadline" {
  (action, result) =
    each(("accept", "enrolled"), ("decline", "declined"), ("withdraw", "withdrawn"))
  time_left = each(1s, 100ms, 0s - 50ms)
  expect answer_when_busy(action, time_left)
    == if time_left > 0s { "200 {result}" } else { "409 expired" }
}

test "an acceptance that's waiting for the lock keeps its place from a later extension" {
  with_server(() => {
    program = new_program(open_setup(1))
    people = enter_all(program, add_reviewer("rui"), [(9, []), (8, [])])
    _ = start_round(program)
    wait(1h)
    deadline = deadline_in(start_round(program))
    wait(deadline - 150ms - Clock.now())
    (answer, extension) = tasks.all(
      () => held_up_by("select id from program for no key update", () => people[1].post("/accept")),
      () => {
        _ = tasks.sleep(250ms)
        extend(people[0].id, Clock.now() + 24h)
      },
    )

    expect answer.status() == 200 and extension.text_at("code") == "place_taken"
    expect places_of(people) == "expired open"
  })
}

// A joint round runs from 3 seconds before the deadline until 3 seconds after it. Meanwhile the
// `count` requests of `timely` are sent in order, without waiting for replies, and then `late` is
// sent after the deadline.
fn during_long_round(
  staff: TestClient,
  programs: [Int],
  deadline: Moment,
  count: Int,
  timely: concurrent fn(Int) -> Reply,
  late: concurrent fn() -> Reply,
) -> (List<Reply>, Reply) {
  wait(deadline - 4s - Clock.now())
  (_, replies) = tasks.all(
    () => hold("lock table tally", deadline + 3s),
    () => tasks.map_index(count + 2, at => {
      if at < count {
        sleep_until(deadline - 2s + 20ms * at)
        return timely(at)
      }

      sleep_until(if at == count { deadline + 1s } else { deadline - 3s })
      if at == count { late() } else { start_joint_round(programs, staff: staff) }
    }),
  )

  expect replies[count + 1].status() == 201
  (copy replies[..count], copy replies[count])
}

test "an acceptance that's queued behind its owner's withdrawal keeps its place from an extension" {
  with_server(() => {
    clients = [add_applicant("ana"), add_applicant("bia")]
    people = add_program(open_setup(1), clients)
    waiting = add_program(open_setup(0), clients[1..])[0]
    _ = add_program(open_setup(1), [])
    _ = start_round(law)
    wait(2h)
    deadline = deadline_in(start_round(law))

    (answers, extension) = during_long_round(
      add_staff("zeca"),
      [medicine, arts],
      deadline,
      2,
      at => if at == 0 { waiting.post("/withdraw") } else { people[1].post("/accept") },
      () => extend(people[0].id, deadline + 24h),
    )

    expect answers.map(reply => reply.status()) == [200, 200] and people[1].status() == "enrolled"
    expect extension.status() == 409 and extension.text_at("code") == "place_taken"
    expect people[0].status() == "expired"
  })
}

test "more acceptances than there are connections outlast another program's round" {
  with_server(() => {
    people = add_program(open_setup(41), List.filled_by(41, at => add_applicant("person{at}")))
    _ = add_program(open_setup(1), [add_applicant("caio")])
    _ = add_program(open_setup(1), [])
    (deadline, yara) = (deadline_in(start_round(law)), add_staff("yara"))
    (answers, round) = during_long_round(
      add_staff("zeca"),
      [law, arts],
      deadline,
      40,
      at => people[at].post("/accept"),
      () => start_joint_round([medicine], staff: yara),
    )

    expect round.status() == 201 and answers.all(reply => reply.status() == 200)
    expect people[40].post("/accept").status() == 409 and people[40].status() == "expired"
  })
}

test "extensions that are queued behind a round keep their offers from a later one" {
  is_their_round = each(false, true)
  with_server(() => {
    people =
      add_program(open_setup(2), ["ana", "bia", "caio", "davi"].map(name => add_applicant(name)))
    for _ in [medicine, arts] { _ = add_program(open_setup(1), []) }
    (deadline, zeca, yara) = (deadline_in(start_round(law)), add_staff("zeca"), add_staff("yara"))
    (extensions, round) = during_long_round(
      if is_their_round { zeca } else { admin() },
      [medicine, arts],
      deadline,
      2,
      at => extend(people[at].id, deadline + 24h, zeca),
      () => start_joint_round([law], staff: yara),
    )

    expect extensions.map(reply => reply.status()) == [200, 200] and round.status() == 201
    for kept in people[..2] {
      expect kept.get("/explanation").text_at("outcome") == "kept"
      expect deadline_in(kept.get()) == deadline + 24h
    }

    expect admin().get("/programs/{law}/rounds/2/offers").int_at("items.size") == 0
  })
}

// A lapsed offer couldn't come back here, since Bia is waiting for the place that it had borrowed.
test "an extension that arrives in time keeps the offer's place, though it begins too late" {
  with_server(() => {
    setup = `
      {"name":"Law","open_places":0,"reserved":[
        {"code":"school","places":0,"requires":["public_school"]},
        {"code":"income","places":1,"requires":["low_income"],"passes_to":["school"]}]}
      `
    (rui, zeca) = (add_reviewer("rui"), add_staff("zeca"))
    ana = enter_all(new_program(setup), rui, [(9, ["public_school"]), (8, ["low_income"])])[0]
    _ = rui.post("/claims/2/reviews", scenes.reject_after_all)
    _ = start_round(law)
    wait(2h)
    _ = start_round(law)
    deadline = deadline_in(extend(ana.id, Clock.now() + 1h))
    _ = rui.post("/claims/2/reviews", scenes.verify_after_all)

    wait(deadline - 2s - Clock.now())
    (_, reply) = tasks.all(
      () => hold("{sign_in_lock}", deadline + 3s),
      () => {
        sleep_until(deadline - 1s)
        extend(ana.id, deadline + 24h, zeca)
      },
    )

    expect reply.status() == 200 and reply.text_at("category") == "school"
  })
}

// ## Any request, and any rivals

table Request | status: Str {
  accept      | "enrolled"
  decline     | "declined"
  withdraw    | "withdrawn"
  extend      | "offered"
}

// Every write that can end Bia's offer as lapsed, and a round that has no need to.
type Rival =
  | law_round
  | joint_round
  | round_where_she_waits
  | unrelated_round
  | extension_for_ana
  | extension_of_her_other_offer
  | overturned_claim

type SecondsAfter = Int where -2 <= it <= 30
type Rivals = List<(Rival, SecondsAfter)> where it.size <= 3
type SecondsHeld = Int where 0 <= it < 30

const music = 4

const law_setup: Str = `
  {"name":"Law","open_places":1,"reserved":[{"code":"income","places":0,"requires":["low_income"]}]}
  `

// Law's one place was offered to Ana, and is now offered to Bia, while Caio waits. Bia has let
// Medicine's offer lapse, waits for Arts, and has a claim that her place doesn't depend on.
data Cast { ana: Entrant, bia: Entrant, other_offer: Entrant, rui: TestClient, deadline: Moment }

fn with_contested_place() -> Cast {
  rui = add_reviewer("rui")
  people = enter_all(new_program(law_setup), rui, [(9, []), (8, ["low_income"]), (7, [])])
  other_offer = add_program(open_setup(1), [people[1].client])[0]
  _ = add_program(open_setup(1), [people[1].client])
  _ = add_program(open_setup(1), [add_applicant("davi")])
  for program in [law, medicine] { _ = start_round(program) }
  wait(2h)
  Cast { ana: people[0], bia: people[1], other_offer, rui, deadline: deadline_in(start_round(law)) }
}

fn Cast.send(self, rival: Rival) -> Reply {
  match rival {
    :law_round => start_round(law)
    :joint_round => start_joint_round([law, medicine, arts])
    :round_where_she_waits => start_round(arts)
    :unrelated_round => start_round(music)
    :extension_for_ana => extend(@ana.id, @deadline + 24h)
    :extension_of_her_other_offer => extend(@other_offer.id, @deadline + 24h)
    :overturned_claim => @rui.post("/claims/1/reviews", scenes.reject_after_all)
  }
}

// The request is held up before its transaction or inside it, by a lock that the admin doesn't
// need. To their rounds and extensions, it might as well be waiting in another copy of the server.
fn race(
  request: Request,
  is_timely: Bool,
  has_begun: Bool,
  held: Duration,
  rivals: [(Rival, SecondsAfter)],
) {
  lock: sql.Statement = if has_begun {
    "select pg_advisory_xact_lock(hashtext('token'), id::int) from account where name in ('person1_1', 'zeca')"
  } else {
    "{sign_in_lock}"
  }

  with_server(() => {
    (cast, zeca) = (with_contested_place(), add_staff("zeca"))
    sent_at = cast.deadline + if is_timely { 0s - 100ms } else { 100ms }
    wait(cast.deadline - 3s - Clock.now())
    (_, replies) = tasks.all(
      () => hold(lock, sent_at + held),
      () => tasks.map_index(rivals.size + 1, at => {
        if rivals.get(at) is some((rival, after)) {
          sleep_until(cast.deadline + 1s * after + 200ms)
          return cast.send(rival)
        }

        sleep_until(sent_at)
        if request is :extend { return extend(cast.bia.id, cast.deadline + 24h, zeca) }
        cast.bia.post("/{request.name}")
      }),
    )

    for at, (rival, _) in rivals {
      is_repeated = rivals.count(other => other.0 == rival) > 1
      expect replies[at].status() is 200 | 201 | 409
        or (is_repeated and replies[at].text_at("code") == "deadline_not_later")
    }

    expect "{replies[rivals.size].status()} {cast.bia.status()}"
      == if is_timely { "200 {request.status}" } else { "409 expired" }
  })
}

test "a request that arrives in time counts, whatever is sent while it's held up" (
  request: Request,
  has_begun: Bool,
  held: SecondsHeld,
  rivals: Rivals,
) {
  set_time_limit(5m)
  race(request, is_timely: true, has_begun, 1s * held, rivals)
}

test "it counts against each rival, if it's held up for just under 30 seconds" {
  set_time_limit(5m)
  (request, has_begun) = (each(Request.accept, :extend), each(false, true))
  race(request, is_timely: true, has_begun, 29.9s, [(each(Rival.all), 0)])
}

test "it counts against a rival that's sent twice" {
  rival = each(Rival.extension_for_ana, :extension_of_her_other_offer)
  race(:decline, is_timely: true, has_begun: false, 0s, [(rival, 0), (rival, 0)])
}

test "a late answer is refused, even while a round or an extension is waiting for timely ones" {
  request = each(Request.accept, :decline, :withdraw)
  race(request, is_timely: false, has_begun: true, 5s, [
    (each(Rival.law_round, :extension_for_ana), 0),
  ])
}

test "a place elsewhere isn't blamed while a timely acceptance may yet take the offer's own" {
  with_server(() => {
    cast = with_contested_place()
    elsewhere = add_program(open_setup(1), [cast.ana.client])[0]
    _ = start_round(elsewhere.program)
    expect elsewhere.post("/accept").status() == 200
    wait(cast.deadline - 2s - Clock.now())
    (_, replies) = tasks.all(
      () => hold("{sign_in_lock}", cast.deadline + 5s),
      () => tasks.map_index(2, at => {
        sleep_until(cast.deadline - 1s + 2s * at)
        if at == 0 { cast.bia.post("/accept") } else { cast.send(:extension_for_ana) }
      }),
    )

    expect replies[0].status() == 200 and replies[1].text_at("code") == "place_taken"
  })
}

// ## Waiting

test "a write only waits if it has to end an offer, and only until that one's grace is over" {
  (rival, after) = (each(Rival.all), each(10s, 31s))
  with_server(() => {
    cast = with_contested_place()
    wait(cast.deadline + after - Clock.now())
    began = Clock.now()
    expect cast.send(rival).status() is 200 | 201
    expected = if rival is :unrelated_round or after > 30s { 0s } else { 20s }
    expect expected <= Clock.now() - began < expected + 1s
  })
}

test "an offer that has just lapsed is extended without a wait" {
  with_server(() => {
    cast = with_contested_place()
    wait(cast.deadline + 1s - Clock.now())
    expect extend(cast.bia.id, cast.deadline + 24h).status() == 200
    expect Clock.now() < cast.deadline + 2s
  })
}

test "a round doesn't wait again for an offer that lapses while it's waiting" {
  with_server(() => {
    people = add_program(open_setup(2), [add_applicant("ana"), add_applicant("bia")])
    deadline = deadline_in(start_round(law))
    _ = extend(people[1].id, deadline + 20s)
    wait(deadline + 1s - Clock.now())
    expect start_round(law).int_at("categories.0.filled") == 1 and Clock.now() < deadline + 31s
  })
}

test "a round whose own deadline passes while it waits saves nothing, and the next doesn't wait" {
  with_server(() => {
    bia = add_program(open_setup(1), [add_applicant("ana"), add_applicant("bia")])[1]
    deadline = deadline_in(start_round(law))
    wait(deadline + 1s - Clock.now())
    refused = start_round(law, Clock.now() + 10s)
    expect refused.status() == 400 and refused.text_at("code") == "deadline_passed"
    expect deadline + 30s <= Clock.now() < deadline + 31s
    expect admin().get("/programs/{law}/rounds").int_at("items.size") == 1
    expect bia.status() == "waiting"

    began = Clock.now()
    expect start_round(law).status() == 201 and Clock.now() < began + 1s
    expect bia.status() == "offered"
  })
}

test "a round that's repeated while it waits runs once, and a revoked token's doesn't run" {
  is_revoked = each(false, true)
  with_server(() => {
    (cast, zeca) = (with_contested_place(), add_staff("zeca"))
    wait(cast.deadline + 1s - Clock.now())
    retrying = zeca.with_header("idempotency-key", "round 3")
    codes = tasks.map_index(3, at => {
      sleep_until(cast.deadline + 2s * (at + 1))
      if at < 2 {
        return start_round(law, cast.deadline + 24h, retrying).status()
      }

      if is_revoked { admin().delete("/accounts/7/token").status() } else { 0 }
    })

    expect (codes, admin().get("/programs/{law}/rounds").int_at("items.size"))
      == if is_revoked { ([401, 401, 204], 2) } else { ([201, 201, 0], 3) }
  })
}

// ## Distant deadlines

// Ana applies to Law and Medicine, and is offered Law.
fn with_two_applications() -> Entrant {
  client = add_applicant("ana")
  ana = [law, medicine].map(_ => add_program(open_setup(1), [client]))[0][0]
  _ = start_round(law)
  ana
}

fn expect_rounds_run() {
  for program in [law, medicine] { expect start_round(program).status() == 201 }
  expect start_joint_round([law, medicine]).status() == 201
}

fn until(deadline: Str) -> Text { json.object().put("respond_by", deadline).finish() }

test "an extension can go to the end of 9999 in UTC, and no further" {
  with_server(() => {
    ana = with_two_applications()
    (before, path) = (ana.get(), "/applications/{ana.id}/extend")
    expect admin().post(path, until("9999-12-31T23:59:59-03:00")).status() == 400
    expect ana.get().body == before.body
    expect admin().post(path, until("9999-12-31T23:59:59Z")).status() == 200
    expect_rounds_run()
  })
}

type Hours = Int where -23 <= it <= 23
type Hour = Int where 0 <= it < 24

const saved: Sql =
  "select respond_by from application union all select respond_by from round order by 1"

// Medicine's round makes no offer, and Arts' makes one.
test "any route takes a deadline just if it's before 10000 in UTC, and rounds then go on" (
  hour: Hour,
  is_end_of_hour: Bool,
  offset: Hours,
) {
  set_time_limit(5m)
  time = "{hour.zero_pad(2)}:{if is_end_of_hour { "59:59.999999" } else { "00:00" }}"
  body = until("9999-12-31T{time}{if offset < 0 { "-" } else { "+" }}{offset.abs().zero_pad(2)}:00")
  with_server(() => {
    ana = with_two_applications()
    _ = add_program(open_setup(1), [add_applicant("bia")])
    for path in [
      "/applications/{ana.id}/extend",
      "/programs/{medicine}/rounds",
      "/programs/{arts}/rounds",
    ] {
      before = test_db.rows(saved)
      status = admin().post(path, body).status()
      if hour - offset < 24 {
        expect status is 200 | 201
      } else {
        expect status == 400 and test_db.rows(saved) == before
      }
    }

    expect_rounds_run()
    expect start_round(arts).status() == 201
  })
}

test "the limit is the last microsecond of 9999, even for a round that makes no offer" {
  with_server(() => {
    ana = with_two_applications()
    for path in ["/applications/{ana.id}/extend", "/programs/{medicine}/rounds"] {
      expect admin().post(path, until("9999-12-31T23:00:00-01:00")).status() == 400
      expect admin().post(path, until("9999-12-31T23:59:59.999999Z")).status() is 200 | 201
    }

    expect_rounds_run()
  })
}
