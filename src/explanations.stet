// Tells an applicant what a round did with their application, and why.
import error
import json { Json }
import server/db { Tx }
import server/http { MaybeStaff }
import server/verbs { Verbs }
import ./access { User }
import ./applications { Score }
import ./programs
import ./reasons { Standing }
import ./results { Entry, Outcome }
import ./round_records

pub fn add_routes(edit router: http.Router<User>) {
  router.query("GET /applications/:id/explanation", explain)
}

// With no round, it's the last one that they took part in.
data Wanted is http.Query { round: Int? = none }

data Explanation {
  round: Int,
  rank: Int,
  score: Score,
  verified_criteria: List<Text>,
  outcome: Outcome,
  category: Text?,
  origin: Text?,
  placed_in: Int?,
  categories: List<Standing>,
}

Explanation is Json { writes_null = true }

fn explain(user: MaybeStaff<User>, edit tx: Tx, id: Int, wanted: Wanted) -> Explanation {
  program_id = applications.find(edit tx, access.visible_applications(user), id).program_id
  entries = access.visible_entries(user).where("application_id = {id}")
  number = wanted.round
    else tx.one<Int>("""
      select round.number from {access.rounds()} join {entries} on entry.round_id = round.id
      order by round.number desc limit 1
      """)
    else fail error.not_found("the application hasn't been in a round")

  round = round_records.find(edit tx, program_id, number)
  entry = tx.one<Entry>("select * from {entries} where round_id = {round.id}")
    else fail error.not_found("the application wasn't in that round")

  categories = programs.categories_of(edit tx, program_id)
  Explanation {
    round: number,
    rank: entry.rank,
    score: entry.score,
    verified_criteria: entry.verified,
    outcome: entry.outcome,
    category: entry.category,
    origin: entry.origin,
    placed_in: entry.placed_in,
    categories: reasons.standings(categories, round_records.tallies_of(edit tx, round), entry),
  }
}
