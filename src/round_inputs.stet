// Reads what a round starts from: each program's categories and entrants, and the places that those
// people hold.
import json
import sql { Row }
import server/db { Tx }
import server/http { Staff }
import ./access { User }
import ./applications { Application }
import ./claims
import ./matching
import ./places { Holdings }
import ./programs
import ./results { Contest, Entrant }

pub fn taking_part(staff: Staff<User>, program_ids: [Int]) -> sql.Rows<access.Applications> {
  access.applications_for_staff(staff)
    .where("program_id = any({program_ids}) and (status = 'waiting' or category is not null)")
}

// Returns a contest for each program, in the order of `ids`.
pub fn read_all(staff: Staff<User>, edit tx: Tx, ids: [Int]) -> (List<Contest>, Holdings) {
  var by_id = Map.of(ids, id => {
    (id, Contest { program_id: id, categories: programs.categories_of(edit tx, id), entrants: [] })
  })

  var holdings = Holdings()
  for found in entrants(staff, edit tx, ids) {
    edit contest = by_id.get(found.program_id) else panic("only these programs were read")
    contest.entrants.push(found.entrant)
    holdings[found.entrant.application_id] = found.held?.value else continue
  }

  (by_id.values(), holdings)
}

data Found is Row { program_id: Int, entrant: Entrant, held: json.AsText<Application>? }

// It's one statement, so that it sees each person's list of choices as it was at one moment.
// The criteria are sorted, since explanations show them as they're read. The holder's subquery goes
// by one key (see the top of database.stet).
fn entrants(staff: Staff<User>, edit tx: Tx, ids: [Int]) -> List<Found> {
  rows = claims.with_verified(staff, taking_part(staff, ids), is_sorted: true)
  tx.all<Found>("""
    select program_id, id as application_id, applicant_id, score, category, origin, choice, verified,
      (
        select to_json(held) from {access.with_choices(places.holders(staff))} held
        where held.applicant_id = application.applicant_id
      ) as held
    from {rows} application where score is not null
    """)
}

// The part of each holding that decides whether its owner switches. Their status and their deadline
// only matter once the result is saved.
pub fn to_bids(holdings: Holdings) -> matching.Places {
  var bids = matching.Places()
  for _, place in holdings {
    bids[place.applicant_id] = matching.Bid {
      applicant_id: place.applicant_id,
      application_id: place.id.value,
      program_id: place.program_id,
      choice: place.choice,
    }
  }

  bids
}
