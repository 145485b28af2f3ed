// Works out all that a round has to record: the ranking, each person's outcome, the waiting lists
// and the cutoffs. It reads and saves nothing.
import json { Json }
import sql { Row }
import ./allocation { Candidate, Seat }
import ./applications { Score }
import ./quotas { Quota }

// An application as the round finds it. A holder has both a category and an origin.
pub data Entrant is Row {
  application_id: Int,
  score: Score,
  verified: List<Text>,
  category: Text? = none,
  origin: Text? = none,
  is_placed_elsewhere: Bool = false,
}

// `kept` and `moved` are for someone who had a place already. A move is to an earlier category.
pub type Outcome = offered | kept | moved | waiting | placed_elsewhere
pub Outcome is Json
pub Outcome is Row

// What the round did with one application.
pub data Entry is Row {
  application_id: Int,
  rank: Int,
  score: Score,
  verified: List<Text>,
  outcome: Outcome,
  category: Text?,
  origin: Text?,
  waiting_positions: List<Int?>,  // One for each category, if they're on its waiting list.
}

// How a category stood after the round. Its cutoff is the lowest ranked of those who hold a place
// in it.
pub data Tally is Json, Row {
  code: Text,
  places: Int,
  received: Int,
  passed_on: Int,
  filled: Int,
  unfilled: Int,
  waiting: Int,
  cutoff_rank: Int?,
  cutoff_score: Score?,
}

pub data Results { entries: List<Entry>, tallies: List<Tally> }

// The higher score comes first, and in a tie, the earlier application.
fn ranked(entrants: [Entrant]) -> List<Entrant> {
  claim is_permutation(result, entrants)
  claim every lower in 0..result.size {
    every higher in 0..lower {
      result[higher].score > result[lower].score
        or (result[higher].score == result[lower].score
          and result[higher].application_id <= result[lower].application_id)
    }
  }

  entrants.sorted_by(entrant => (-entrant.score.units, entrant.application_id))
}

pub fn work_out(all: [Quota], entrants: [Entrant]) -> Results {
  ranking = ranked(entrants)
  categories = quotas.to_categories(all)
  candidates = ranking.map(entrant => Candidate {
    verified: entrant.verified,
    is_placed_elsewhere: entrant.is_placed_elsewhere,
  })

  held = ranking.map(entrant => entrant.seat(all))
  allocated = allocation.allocate(categories, candidates, held)

  var entries = List<Entry>(), waiting = List<Int>.filled(all.size, 0)
  for who, entrant in ranking {
    seat = allocated.seats[who]
    outcome = outcome_of(held[who], seat, entrant.is_placed_elsewhere)
    var waiting_positions = List<Int?>.filled(all.size, none)
    for at, category in categories {
      if outcome is :waiting and candidates[who].meets(category.requires) {
        waiting[at] += 1
        waiting_positions[at] = waiting[at]
      }
    }

    entries.push(Entry {
      application_id: entrant.application_id,
      rank: who + 1,
      score: entrant.score,
      verified: entrant.verified,
      outcome,
      category: seat.map(taken => Text(all[taken.category].code)),
      origin: seat.map(taken => Text(all[taken.origin].code)),
      waiting_positions,
    })
  }

  seats = allocated.seats.filter_map(seat => seat)
  tallies = List.filled_by(all.size, at => {
    last = allocated.seats.find_last_where(seat => seat?.category == at)
    Tally {
      code: all[at].code,
      places: all[at].places,
      received: seats.count(seat => seat.category == at and seat.origin != at),
      passed_on: seats.count(seat => seat.origin == at and seat.category != at),
      filled: seats.count(seat => seat.category == at),
      unfilled: allocated.unfilled[at],
      waiting: waiting[at],
      cutoff_rank: last.map(who => entries[who].rank),
      cutoff_score: last.map(who => entries[who].score),
    }
  })

  Results { entries, tallies }
}

fn Entrant.seat(self, all: [Quota]) -> Seat? {
  Seat {
    category: quotas.position_of(all, try @category),
    origin: quotas.position_of(all, try @origin),
  }
}

fn outcome_of(before: Seat?, after: Seat?, is_placed_elsewhere: Bool) -> Outcome {
  seat = after else return if is_placed_elsewhere { :placed_elsewhere } else { :waiting }
  earlier = before else return :offered
  if earlier.category == seat.category { :kept } else { :moved }
}
