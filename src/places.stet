// The places that people hold now, in any program, and how a round's result changes them.
import format
import json { Json }
import sql
import server/db { Tx }
import server/http { Staff }
import ./access { Locked, StaffWriter, User }
import ./applications { Application }
import ./results { Entry, Outcome, Results }
import ./round_records { Round }
import ./statuses { Status }

// Only rounds and extensions give out places. They take turns across all programs, so that each
// knows who has one. This comes before any program's lock.
pub fn take_turn(edit tx: Tx) {
  tx.execute("select pg_advisory_xact_lock(hashtext('round'), 0)")
}

// A lapsed offer is among these until it has been ended.
pub fn holders(staff: Staff<User>) -> sql.Rows<access.Applications> {
  access.applications_for_staff(staff).where("category is not null")
}

// ## Saving a round's places

// By the id of each application in a round, the one that gave its owner a place when the round
// began. That may be the same application, or theirs to another program.
pub type Holdings = Map<Int, Application>

// Frees the places that people have switched from, each of which is in a program that `locks` has.
// This comes before any place is given, since the database never lets anyone have two.
pub fn vacate(
  writer: StaffWriter,
  edit tx: Tx,
  locks: [Locked],
  worked_out: [Results],
  holdings: Holdings,
) {
  var left = Map<Int, List<Int>>()
  for done in worked_out {
    for entry in done.entries {
      if entry.outcome is not :switched { continue }
      place = holdings.get(entry.application_id) else panic("someone who switched had a place")
      left.get_or_insert(place.program_id, []).push(place.id.value)
    }
  }

  for locked in locks {
    ids = left.get(locked.program.id.value) else continue
    tx.execute("""
      update {locked.applications_for_staff(writer)}
      set status = 'waiting', category = null, origin = null, respond_by = null
      where id = any({ids})
      """)
  }
}

data Terms is Json { status: Status, respond_by: Moment? }

// Someone who had a place keeps their status. They keep their deadline too, unless they've switched
// and the round's is later.
fn terms(outcome: Outcome, held: Application?, deadline: Moment) -> Terms {
  // Nobody is enrolled who hadn't accepted, has to accept again, or has less time to answer.
  claim result.status == (held?.status else :offered)
  claim if held?.respond_by is some(was) { result.respond_by is some(now) and now >= was }

  was = held else return Terms { status: :offered, respond_by: deadline }
  respond_by =
    was.respond_by.map(own => if outcome is :switched { max(own, deadline) } else { own })
  Terms { status: was.status, respond_by }
}

data Place is Json { category: Text, origin: Text, terms: format.Flat<Terms> }

// The places are sent as one object, by application id, and aren't read back from the round's
// entries. The planner expects a new round to have one of those, and would search them all for each
// holder.
pub fn give(
  writer: StaffWriter,
  edit tx: Tx,
  locked: Locked,
  round: Round,
  entries: [Entry],
  holdings: Holdings,
) {
  by_id = json.AsText(Map.of_pairs(entries.filter_map(entry => {
    place = Place {
      category: try entry.category,
      origin: try entry.origin,
      terms: format.Flat(
        terms(entry.outcome, holdings.get(entry.application_id), round.respond_by)
      ),
    }

    ("{entry.application_id}", place)
  })))

  tx.execute("""
    update {locked.applications_for_staff(writer)} set
      category = {by_id}::jsonb -> id::text ->> 'category',
      origin = {by_id}::jsonb -> id::text ->> 'origin',
      status = {by_id}::jsonb -> id::text ->> 'status',
      respond_by = ({by_id}::jsonb -> id::text ->> 'respond_by')::timestamptz
    where {by_id}::jsonb -> id::text is not null
    """)
}
