// The record of what a round did, which is saved once and never changes.
import error
import format
import json { Json }
import sql { Row }
import server/db { Page, Tx }
import server/http { SignedIn }
import server/owned
import server/row
import server/row_ids { Id }
import server/verbs { Verbs }
import ./access { Locked, Rounds, StaffWriter, User }
import ./programs
import ./results { Entry, Results, Tally }

pub fn add_routes(edit router: http.Router<User>) {
  router.query("GET /programs/:id/rounds", list_rounds)
  router.query("GET /programs/:id/rounds/:number", show_round)
}

pub data Round is Json, Row {
  id: Id<Rounds>,
  program_id: Int,
  number: Int,
  ran_at: Moment,
  respond_by: Moment,
}

// ## Saving

data EntryRow is Row { round_id: Int, entry: Entry }
data TallyRow is Row { round_id: Int, position: Int, tally: Tally }

pub fn save(
  writer: StaffWriter,
  edit tx: Tx,
  locked: Locked,
  respond_by: Moment,
  done: Results,
) -> Round {
  program_id = locked.program.id.value
  earlier = row.required(
    tx.one<Int>("select count(*) from {access.rounds()} where program_id = {program_id}")
  )
  round = row.required(tx.execute_one<Round>("""
    insert into {locked.rounds_for_staff(writer)} (program_id, number, respond_by)
    values ({program_id}, {earlier + 1}, {respond_by}) returning *
    """))

  round_id = round.id.value
  _ = tx.insert_all(
    locked.entries_for_staff(writer),
    done.entries.map(entry => EntryRow { round_id, entry }),
  )

  // These come last, since the database takes no more entries for a round that has tallies.
  for position, tally in done.tallies {
    tx.insert(locked.tallies_for_staff(writer), TallyRow { round_id, position, tally })
  }

  round
}

// ## Reading

pub fn find(edit tx: Tx, program_id: Int, number: Int) -> Round {
  error.found(
    tx.one<Round>(
      "select * from {access.rounds()} where program_id = {program_id} and number = {number}"
    )
  )
}

pub fn tallies_of(edit tx: Tx, round: Round) -> List<Tally> {
  tx.all<Tally>("select * from {access.tallies()} where round_id = {round.id} order by position")
}

pub data Transfer is Json, Row { origin: Text, category: Text, places: Int }

// It names nobody, so anyone who's signed in may see it.
pub data Summary is Json {
  round: format.Flat<Round>,
  categories: List<Tally>,
  transfers: List<Transfer>,
}

Summary is row_ids.Searchable {
  skip categories
  skip transfers
}

pub fn summary(edit tx: Tx, round: Round) -> Summary {
  Summary {
    round: format.Flat(round),
    categories: tallies_of(edit tx, round),
    transfers: tx.all<Transfer>(
      "select * from {access.transfers_in(round.id)} order by origin, category"
    ),
  }
}

fn list_rounds(_: SignedIn<User>, edit tx: Tx, id: Int, paging: owned.Wanted<100>) -> Page<Round> {
  _ = programs.find(edit tx, id)
  tx.page<Round>(access.rounds().where("program_id = {id}"), "number", paging.page())
}

fn show_round(_: SignedIn<User>, edit tx: Tx, id: Int, number: Int) -> Summary {
  summary(edit tx, find(edit tx, id, number))
}
