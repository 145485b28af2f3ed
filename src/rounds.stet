// Staff run a program's rounds of offers. What a round did is recorded, and never changes.
import error
import format
import json { Json }
import sql { Row }
import server/db { Page, Tx }
import server/http { Created, SignedIn, Staff }
import server/owned
import server/row
import server/row_ids { Id }
import server/verbs { Verbs }
import ./access { Locked, Rounds, StaffWriter, User }
import ./applications
import ./programs
import ./results { Entrant, Entry, Results, Tally }

pub fn add_routes(edit router: http.Router<User>) {
  // A round reads and records every applicant, of whom a popular program has tens of thousands.
  router.with(http.Options { cpu: 30s, memory: 1 << 30, time_limit: 2m }, group => {
    group.change("POST /programs/:id/rounds", run_round)
  })

  router.query("GET /programs/:id/rounds", list_rounds)
  router.query("GET /programs/:id/rounds/:number", show_round)
}

// ## Running a round

data NewRound is Json { respond_by: Moment }

fn run_round(writer: StaffWriter, edit tx: Tx, id: Int, new: NewRound) -> Created<Summary> {
  // Only rounds give out places. They take turns across all programs, so that each knows who has
  // one.
  tx.execute("select pg_advisory_xact_lock(hashtext('round'), 0)")
  locked = programs.lock(edit tx, id)
  if locked.program.stage is :taking_applications {
    fail error.conflict("close the program's applications first", code: "applications_open")
  }

  check_in_future(edit tx, new.respond_by)
  applications.free_lapsed_offers(writer, edit tx)
  check_ready(writer.staff, edit tx, id)
  worked_out =
    results.work_out(programs.quotas_of(edit tx, id), entrants(writer.staff, edit tx, id))
  round = record(writer, edit tx, locked, new.respond_by, worked_out)
  give_places(writer, edit tx, locked, round, worked_out.entries)
  tx.execute("update {locked.program_for_staff(writer)} set stage = 'offering' where id = {id}")
  done = summary(edit tx, round)
  check_in_future(edit tx, new.respond_by)  // Again, after all that could have held it up.
  Created(done)
}

// An offer that's lapsed when it's made would end its application for good. A round can be held up
// for minutes, and `now()` stays at the time when it began.
fn check_in_future(edit tx: Tx, respond_by: Moment) {
  if not row.required(tx.one<Bool>("select {respond_by} > clock_timestamp()")) {
    fail error.bad_request("respond_by has to be in the future", code: "deadline_passed")
  }
}

fn taking_part(staff: Staff<User>, program_id: Int) -> sql.Rows<access.Applications> {
  access.applications_for_staff(staff)
    .where("program_id = {program_id} and (status = 'waiting' or category is not null)")
}

// Going ahead without someone's score or review could give their place to someone ranked below
// them.
fn check_ready(staff: Staff<User>, edit tx: Tx, program_id: Int) {
  rows = taking_part(staff, program_id)
  if tx.one<Int>("select id from {rows} where score is null limit 1") is not none {
    fail error.conflict("some applications have no score", code: "scores_missing")
  }

  pending = tx.one<Int>("""
    select id from {rows} where (
      select bool_or(claim.status = 'pending') from {access.claims_for_staff(staff)}
      where claim.application_id = application.id)
    limit 1
    """)
  if pending is not none {
    fail error.conflict("some claims haven't been reviewed", code: "claims_pending")
  }
}

// Here and in `check_ready`, a subquery finds its rows by one key alone. Given a status to go by
// too, a planner with stale statistics may search every claim for each applicant.
fn entrants(staff: Staff<User>, edit tx: Tx, program_id: Int) -> List<Entrant> {
  tx.all<Entrant>("""
    select id as application_id, score, category, origin,
      coalesce((
        select array_agg(claim.criterion order by claim.criterion) filter (where claim.status = 'verified')
        from {access.claims_for_staff(staff)} where claim.application_id = application.id
      ), '\{}') as verified,
      category is null and coalesce((
        select bool_or(other.category is not null) from {access.applications_for_staff(staff)} other
        where other.applicant_id = application.applicant_id
      ), false) as is_placed_elsewhere
    from {taking_part(staff, program_id)} where score is not null
    """)
}

data EntryRow is Row { round_id: Int, entry: Entry }
data TallyRow is Row { round_id: Int, position: Int, tally: Tally }

fn record(
  writer: StaffWriter,
  edit tx: Tx,
  locked: Locked,
  respond_by: Moment,
  done: Results,
) -> Round {
  program_id = locked.program.id.value
  earlier = row.required(
    tx.one<Int>("select count(*) from {access.rounds()} where program_id = {program_id}")
  )
  round = row.required(tx.execute_one<Round>("""
    insert into {locked.rounds_for_staff(writer)} (program_id, number, respond_by)
    values ({program_id}, {earlier + 1}, {respond_by}) returning *
    """))

  round_id = round.id.value
  _ = tx.insert_all(
    locked.entries_for_staff(writer),
    done.entries.map(entry => EntryRow { round_id, entry }),
  )

  // These come last, since the database takes no more entries for a round that has tallies.
  for position, tally in done.tallies {
    tx.insert(locked.tallies_for_staff(writer), TallyRow { round_id, position, tally })
  }

  round
}

data Place is Json { category: Text, origin: Text }

// A holder whose category changes keeps their status and their deadline.
//
// The places are sent as one object, by application id, and aren't read back from the round's
// entries. The planner expects a new round to have one of those, and would search them all for each
// holder.
fn give_places(writer: StaffWriter, edit tx: Tx, locked: Locked, round: Round, entries: [Entry]) {
  by_id = json.AsText(Map.of_pairs(entries.filter_map(entry => {
    ("{entry.application_id}", Place { category: try entry.category, origin: try entry.origin })
  })))

  tx.execute("""
    update {locked.applications_for_staff(writer)} set
      category = {by_id}::jsonb -> id::text ->> 'category',
      origin = {by_id}::jsonb -> id::text ->> 'origin',
      respond_by = case when status = 'waiting' then {round.respond_by} else respond_by end,
      status = case when status = 'waiting' then 'offered' else status end
    where {by_id}::jsonb -> id::text is not null
    """)
}

// ## Reading a round

pub data Round is Json, Row {
  id: Id<Rounds>,
  program_id: Int,
  number: Int,
  ran_at: Moment,
  respond_by: Moment,
}

pub fn find(edit tx: Tx, program_id: Int, number: Int) -> Round {
  error.found(
    tx.one<Round>(
      "select * from {access.rounds()} where program_id = {program_id} and number = {number}"
    )
  )
}

pub fn tallies_of(edit tx: Tx, round: Round) -> List<Tally> {
  tx.all<Tally>("select * from {access.tallies()} where round_id = {round.id} order by position")
}

pub data Transfer is Json, Row { origin: Text, category: Text, places: Int }

// It names nobody, so anyone who's signed in may see it.
data Summary is Json {
  round: format.Flat<Round>,
  categories: List<Tally>,
  transfers: List<Transfer>,
}

Summary is row_ids.Searchable {
  skip categories
  skip transfers
}

fn summary(edit tx: Tx, round: Round) -> Summary {
  Summary {
    round: format.Flat(round),
    categories: tallies_of(edit tx, round),
    transfers: tx.all<Transfer>(
      "select * from {access.transfers_in(round.id)} order by origin, category"
    ),
  }
}

fn list_rounds(_: SignedIn<User>, edit tx: Tx, id: Int, paging: owned.Wanted<100>) -> Page<Round> {
  _ = programs.find(edit tx, id)
  tx.page<Round>(access.rounds().where("program_id = {id}"), "number", paging.page())
}

fn show_round(_: SignedIn<User>, edit tx: Tx, id: Int, number: Int) -> Summary {
  summary(edit tx, find(edit tx, id, number))
}
