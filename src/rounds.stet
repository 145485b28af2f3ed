// Staff run rounds of offers, for one program or for several together. This has a round's steps in
// order, with its locks and its refusals. round_inputs.stet reads what it starts from, results.stet
// works it out, and round_records.stet and places.stet save the result.
import error
import json { Json }
import server/db { Tx }
import server/http { Created, Staff }
import ./access { Locked, StaffWriter, User }
import ./applications
import ./deadlines
import ./places
import ./programs { Program }
import ./results
import ./round_inputs { taking_part }
import ./round_records { Summary }

pub fn add_routes(edit router: http.Router<User>) {
  // A round reads and records every application, and a joint one can have 100,000.
  router.with(http.Options { cpu: 60s, memory: 1 << 30 }, group => {
    deadlines.add_waiting_route(edit group, "POST /programs/:id/rounds", run_round)
    deadlines.add_waiting_route(edit group, "POST /rounds", run_joint_round)
  })
}

data NewRound is Json { respond_by: Moment }

fn run_round(writer: StaffWriter, edit tx: Tx, id: Int, new: NewRound) -> Created<Summary> {
  Created(run_together(writer, edit tx, [id], new.respond_by)[0])
}

data NewJointRound is Json { program_ids: List<Int>, respond_by: Moment }
data JointRound is Json { rounds: List<Summary> }

fn run_joint_round(writer: StaffWriter, edit tx: Tx, new: NewJointRound) -> Created<JointRound> {
  ids = new.program_ids.sorted()
  if ids.is_empty() {
    fail error.bad_request("list at least one program", code: "no_programs")
  }

  if Set.of(ids).size < ids.size {
    fail error.bad_request("a program is listed twice", code: "repeated_program")
  }

  Created(JointRound { rounds: run_together(writer, edit tx, ids, new.respond_by) })
}

// Returns a summary for each program, in the order of `ids`.
fn run_together(writer: StaffWriter, edit tx: Tx, ids: [Int], respond_by: Moment) -> List<Summary> {
  places.take_turn(edit tx)

  // No other write takes more than one program's lock, so the order of these doesn't matter.
  locks = ids.map(id => programs.lock(edit tx, id))
  for locked in locks {
    if locked.program.stage is :taking_applications {
      fail refusal(locked.program, "close the program's applications first", "applications_open")
    }
  }

  holders_locks = lock_holders_programs(writer.staff, edit tx, ids)
  deadlines.check_new(edit tx, respond_by)
  deadlines.end_lapsed_offers(edit tx, lapsed_offers_of_entrants(writer, ids))
  for locked in locks { check_ready(writer.staff, edit tx, locked.program) }

  (contests, holdings) = round_inputs.read_all(writer.staff, edit tx, ids)
  allow_long_idle(edit tx)
  worked_out = results.work_out(contests, round_inputs.to_bids(holdings))

  places.vacate(writer, edit tx, holders_locks, worked_out, holdings)
  summaries = List.filled_by(ids.size, at => {
    (locked, done) = (locks[at], worked_out[at])
    round = round_records.save(writer, edit tx, locked, respond_by, done)
    places.give(writer, edit tx, locked, round, done.entries, holdings)
    tx.execute(
      "update {locked.program_for_staff(writer)} set stage = 'offering' where id = {ids[at]}"
    )
    round_records.summary(edit tx, round)
  })

  deadlines.check_new(edit tx, respond_by)  // Again, after all that could have held it up.
  summaries
}

// Staff chose the name, and anyone who's signed in may see it.
fn refusal(program: Program, why: error.Sentence, code: error.Sentence) -> error.Error {
  error.conflict("{error.any_text("program {program.id.value}, {program.name}")}: {why}", code)
}

// An offer in any program can keep its holder out of this round. One that lapses after the round
// was asked for is left, so that it never waits for longer than the grace. The subquery goes by one
// key (see the top of database.stet).
fn lapsed_offers_of_entrants(writer: StaffWriter, ids: [Int]) -> applications.Writable {
  access.lapsed_offers(writer).where("""
    respond_by <= {writer.arrived_at} and (
      select bool_or(own.program_id = any({ids}) and own.status in ('waiting', 'offered'))
      from {access.applications_for_staff(writer.staff)} own
      where own.applicant_id = application.applicant_id)
    """)
}

// Going ahead without someone's score or review could give their place to someone ranked below
// them. The subquery goes by one key (see the top of database.stet).
fn check_ready(staff: Staff<User>, edit tx: Tx, program: Program) {
  rows = taking_part(staff, [program.id.value])
  if tx.one<Int>("select id from {rows} where score is null limit 1") is not none {
    fail refusal(program, "some applications have no score", "scores_missing")
  }

  pending = tx.one<Int>("""
    select id from {rows} where (
      select bool_or(claim.status = 'pending') from {access.claims_for_staff(staff)}
      where claim.application_id = application.id)
    limit 1
    """)
  if pending is not none {
    fail refusal(program, "some claims haven't been reviewed", "claims_pending")
  }
}

// Locks each program where someone in the round holds a place, since they may switch from it, and
// keep the answer that they gave there. Until the round is over, these can only become fewer.
fn lock_holders_programs(staff: Staff<User>, edit tx: Tx, ids: [Int]) -> List<Locked> {
  tx.all<Int?>("""
    select distinct (
      select held.program_id from {places.holders(staff)} held
      where held.applicant_id = application.applicant_id)
    from {taking_part(staff, ids)}
    """)
    .filter_map(id => programs.lock(edit tx, try id))
}

// Working out a round can take longer than the 3 seconds for which a transaction may usually be
// idle.
fn allow_long_idle(edit tx: Tx) {
  _ = tx.one<Text>("select set_config('idle_in_transaction_session_timeout', '2min', true)")
}
