// Staff run rounds of offers, for one program or for several together.
import error
import format
import json { Json }
import sql { Row }
import server/db { Page, Tx }
import server/http { Created, SignedIn, Staff }
import ./access { Locked, Rounds, StaffWriter, User }
import ./applications { Application }
import ./deadlines
import ./matching
import ./programs { Program }
import ./results { Entrant, Entry, Outcome, Results, Tally }
import ./round_records { Round, Summary }
import ./statuses { Status }

pub fn add_routes(edit router: http.Router<User>) {
  // A round reads and records every application, and a joint one can have 100,000.
  router.with(http.Options { cpu: 60s, memory: 1 << 30 }, group => {
    deadlines.add_waiting_route(edit group, "POST /programs/:id/rounds", run_round)
    deadlines.add_waiting_route(edit group, "POST /rounds", run_joint_round)
  })
}

data NewRound is Json { respond_by: Moment }

fn run_round(writer: StaffWriter, edit tx: Tx, id: Int, new: NewRound) -> Created<Summary> {
  Created(run_together(writer, edit tx, [id], new.respond_by)[0])
}

data NewJointRound is Json { program_ids: List<Int>, respond_by: Moment }
data JointRound is Json { rounds: List<Summary> }

fn run_joint_round(writer: StaffWriter, edit tx: Tx, new: NewJointRound) -> Created<JointRound> {
  ids = new.program_ids.sorted()
  if ids.is_empty() {
    fail error.bad_request("list at least one program", code: "no_programs")
  }

  if Set.of(ids).size < ids.size {
    fail error.bad_request("a program is listed twice", code: "repeated_program")
  }

  Created(JointRound { rounds: run_together(writer, edit tx, ids, new.respond_by) })
}

// Returns a summary for each program, in the order of `ids`.
fn run_together(writer: StaffWriter, edit tx: Tx, ids: [Int], respond_by: Moment) -> List<Summary> {
  take_turn(edit tx)

  // No other write takes more than one program's lock, so the order of these doesn't matter.
  locks = ids.map(id => programs.lock(edit tx, id))
  for locked in locks {
    if locked.program.stage is :taking_applications {
      fail refusal(locked.program, "close the program's applications first", "applications_open")
    }
  }

  holding = lock_held_places(writer.staff, edit tx, ids)
  deadlines.check_new(edit tx, respond_by)
  deadlines.end_lapsed_offers(edit tx, lapsed_offers_of_entrants(writer, ids))
  for locked in locks { check_ready(writer.staff, edit tx, locked.program) }

  (worked_out, held) = work_out(writer.staff, edit tx, ids)
  leave_places(writer, edit tx, holding, worked_out, held)
  summaries = List.filled_by(ids.size, at => {
    (locked, done) = (locks[at], worked_out[at])
    round = round_records.save(writer, edit tx, locked, respond_by, done)
    give_places(writer, edit tx, locked, round, done.entries, held)
    tx.execute(
      "update {locked.program_for_staff(writer)} set stage = 'offering' where id = {ids[at]}"
    )
    round_records.summary(edit tx, round)
  })

  deadlines.check_new(edit tx, respond_by)  // Again, after all that could have held it up.
  summaries
}

// Only rounds and extensions give out places. They take turns across all programs, so that each
// knows who has one. This comes before any program's lock.
pub fn take_turn(edit tx: Tx) {
  tx.execute("select pg_advisory_xact_lock(hashtext('round'), 0)")
}

// Staff chose the name, and anyone who's signed in may see it.
fn refusal(program: Program, why: error.Sentence, code: error.Sentence) -> error.Error {
  error.conflict("{error.any_text("program {program.id.value}, {program.name}")}: {why}", code)
}

fn taking_part(staff: Staff<User>, program_ids: [Int]) -> sql.Rows<access.Applications> {
  access.applications_for_staff(staff)
    .where("program_id = any({program_ids}) and (status = 'waiting' or category is not null)")
}

// An offer in any program can keep its holder out of this round. One that lapses after the round
// was asked for is left, so that it never waits for longer than the grace. The subquery goes by one
// key, as in `entrants`.
fn lapsed_offers_of_entrants(writer: StaffWriter, ids: [Int]) -> applications.Writable {
  access.lapsed_offers(writer).where("""
    respond_by <= {writer.arrived_at} and (
      select bool_or(own.program_id = any({ids}) and own.status in ('waiting', 'offered'))
      from {access.applications_for_staff(writer.staff)} own
      where own.applicant_id = application.applicant_id)
    """)
}

// Going ahead without someone's score or review could give their place to someone ranked below
// them.
fn check_ready(staff: Staff<User>, edit tx: Tx, program: Program) {
  rows = taking_part(staff, [program.id.value])
  if tx.one<Int>("select id from {rows} where score is null limit 1") is not none {
    fail refusal(program, "some applications have no score", "scores_missing")
  }

  pending = tx.one<Int>("""
    select id from {rows} where (
      select bool_or(claim.status = 'pending') from {access.claims_for_staff(staff)}
      where claim.application_id = application.id)
    limit 1
    """)
  if pending is not none {
    fail refusal(program, "some claims haven't been reviewed", "claims_pending")
  }
}

pub fn holders(staff: Staff<User>) -> sql.Rows<access.Applications> {
  access.applications_for_staff(staff).where("category is not null")
}

// Locks each program where someone in the round holds a place, since they may switch from it, and
// keep the answer that they gave there. Until the round is over, these can only become fewer.
fn lock_held_places(staff: Staff<User>, edit tx: Tx, ids: [Int]) -> List<Locked> {
  tx.all<Int?>("""
    select distinct (
      select held.program_id from {holders(staff)} held
      where held.applicant_id = application.applicant_id)
    from {taking_part(staff, ids)}
    """)
    .filter_map(id => programs.lock(edit tx, try id))
}

data Found is Row { program_id: Int, entrant: Entrant, held: json.AsText<Application>? }

// It's one statement, so that it sees each person's list of choices as it was at one moment.
//
// Here and in `check_ready`, a subquery finds its rows by one key alone. Given a status to go by
// too, a planner with stale statistics may search every claim for each applicant.
fn entrants(staff: Staff<User>, edit tx: Tx, ids: [Int]) -> List<Found> {
  tx.all<Found>("""
    select program_id, id as application_id, applicant_id, score, category, origin, choice,
      coalesce((
        select array_agg(claim.criterion order by claim.criterion) filter (where claim.status = 'verified')
        from {access.claims_for_staff(staff)} where claim.application_id = application.id
      ), '\{}') as verified,
      (
        select to_json(held) from {access.with_choices(holders(staff))} held
        where held.applicant_id = application.applicant_id
      ) as held
    from {access.with_choices(taking_part(staff, ids))} application where score is not null
    """)
}

// For each application in the round, the place that its owner held when it began, in any program.
type Held = Map<Int, Application>

fn work_out(staff: Staff<User>, edit tx: Tx, ids: [Int]) -> (List<Results>, Held) {
  var all = Map.of(ids, id => {
    (id, results.Program { id, quotas: programs.quotas_of(edit tx, id), entrants: [] })
  })

  var held = Held(), places = matching.Places()
  for found in entrants(staff, edit tx, ids) {
    edit program = all.get(found.program_id) else panic("only these programs were read")
    program.entrants.push(found.entrant)
    place = found.held?.value else continue
    held[found.entrant.application_id] = place
    places[place.applicant_id] = matching.Bid {
      applicant_id: place.applicant_id,
      application_id: place.id.value,
      program_id: place.program_id,
      choice: place.choice,
    }
  }

  // This can take longer than the 3 seconds for which a transaction may usually be idle.
  _ = tx.one<Text>("select set_config('idle_in_transaction_session_timeout', '2min', true)")
  (results.work_out(all.values(), places), held)
}

// This comes before any place is given, since the database never lets anyone have two.
fn leave_places(writer: StaffWriter, edit tx: Tx, holding: [Locked], all: [Results], held: Held) {
  var left = Map<Int, List<Int>>()
  for done in all {
    for entry in done.entries {
      if entry.outcome is not :switched { continue }
      place = held.get(entry.application_id) else panic("someone who switched had a place")
      left.get_or_insert(place.program_id, []).push(place.id.value)
    }
  }

  for locked in holding {
    ids = left.get(locked.program.id.value) else continue
    tx.execute("""
      update {locked.applications_for_staff(writer)}
      set status = 'waiting', category = null, origin = null, respond_by = null
      where id = any({ids})
      """)
  }
}

data Terms is Json { status: Status, respond_by: Moment? }

// Someone who had a place keeps their status. They keep their deadline too, unless they've switched
// and the round's is later.
fn terms(outcome: Outcome, held: Application?, deadline: Moment) -> Terms {
  // Nobody is enrolled who hadn't accepted, has to accept again, or has less time to answer.
  claim result.status == (held?.status else :offered)
  claim if held?.respond_by is some(was) { result.respond_by is some(now) and now >= was }

  was = held else return Terms { status: :offered, respond_by: deadline }
  respond_by =
    was.respond_by.map(own => if outcome is :switched { max(own, deadline) } else { own })
  Terms { status: was.status, respond_by }
}

data Place is Json { category: Text, origin: Text, terms: format.Flat<Terms> }

// The places are sent as one object, by application id, and aren't read back from the round's
// entries. The planner expects a new round to have one of those, and would search them all for each
// holder.
fn give_places(
  writer: StaffWriter,
  edit tx: Tx,
  locked: Locked,
  round: Round,
  entries: [Entry],
  held: Held,
) {
  by_id = json.AsText(Map.of_pairs(entries.filter_map(entry => {
    place = Place {
      category: try entry.category,
      origin: try entry.origin,
      terms: format.Flat(terms(entry.outcome, held.get(entry.application_id), round.respond_by)),
    }

    ("{entry.application_id}", place)
  })))

  tx.execute("""
    update {locked.applications_for_staff(writer)} set
      category = {by_id}::jsonb -> id::text ->> 'category',
      origin = {by_id}::jsonb -> id::text ->> 'origin',
      status = {by_id}::jsonb -> id::text ->> 'status',
      respond_by = ({by_id}::jsonb -> id::text ->> 'respond_by')::timestamptz
    where {by_id}::jsonb -> id::text is not null
    """)
}
