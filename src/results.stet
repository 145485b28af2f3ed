// Works out all that a round has to record: the ranking, each person's outcome, the waiting lists
// and the cutoffs. It reads and saves nothing.
import json { Json }
import sql { Row }
import ./allocation { Candidate, Category, Seat }
import ./applications { Score }
import ./quotas { Quota }

part results_rules, results_proofs

// An application as the round finds it. A holder has both a category and an origin.
pub data Entrant is Row {
  application_id: Int,
  score: Score,
  verified: List<Text>,
  category: Text? = none,
  origin: Text? = none,
  is_placed_elsewhere: Bool = false,
}

// `kept` and `moved` are for someone who had a place already. A move is to an earlier category.
pub type Outcome = offered | kept | moved | waiting | placed_elsewhere
pub Outcome is Json
pub Outcome is Row

// What the round did with one application.
pub data Entry is Row {
  application_id: Int,
  rank: Int,
  score: Score,
  verified: List<Text>,
  outcome: Outcome,
  category: Text?,
  origin: Text?,
  waiting_positions: List<Int?>,  // One for each category, if they're on its waiting list.
}

// How a category stood after the round. Its cutoff is the lowest ranked of those who hold a place
// in it.
pub data Tally is Json, Row {
  code: Text,
  places: Int,
  received: Int,
  passed_on: Int,
  filled: Int,
  unfilled: Int,
  waiting: Int,
  cutoff_rank: Int?,
  cutoff_score: Score?,
}

pub data Results { entries: List<Entry>, tallies: List<Tally> }

// The higher score comes first, and in a tie, the earlier application.
fn ranked(entrants: [Entrant]) -> List<Entrant> {
  claim is_permutation(result, entrants)
  claim every lower in 0..result.size {
    every higher in 0..lower {
      result[higher].score > result[lower].score
        or (result[higher].score == result[lower].score
          and result[higher].application_id <= result[lower].application_id)
    }
  }

  entrants.sorted_by(entrant => (-entrant.score.units, entrant.application_id))
}

pub fn work_out(all: [Quota], entrants: [Entrant]) -> Results {
  require entrants.all(entrant => (entrant.category is none) == (entrant.origin is none))
  require every later in 0..all.size {
    every earlier in 0..later { all[earlier].code != all[later].code }
  }

  claim records_everyone(all, ranked(entrants), result.entries)
  claim keeps_places(all, ranked(entrants), result.entries)
  claim goes_by_rank(all, ranked(entrants), result.entries)
  claim passes_in_order(all, ranked(entrants), result.entries)
  claim names_outcomes(ranked(entrants), result.entries)

  // Nobody is offered a second place, or one that's reserved for what they haven't shown.
  claim every who, entry in result.entries {
    if entry.outcome is :offered {
      ranked(entrants)[who].category is none and not ranked(entrants)[who].is_placed_elsewhere
    }
  }

  claim every entry in result.entries {
    every quota in all {
      if entry.outcome is :offered | :moved and entry.category == quota.code {
        every criterion in quota.requires { entry.verified.has(criterion) }
      }
    }
  }

  ranking = ranked(entrants)
  categories = quotas.to_categories(all)
  candidates = ranking.map(entrant => Candidate {
    verified: entrant.verified,
    is_placed_elsewhere: entrant.is_placed_elsewhere,
  })

  held = ranking.map(entrant => entrant.seat(all))
  allocated = allocation.allocate(categories, candidates, held)

  (entries, waiting) = list_entries(all, ranking, allocated.seats)
  proof codes_give_positions(all)
  spec run = Run { categories, candidates, held, seats: allocated.seats }
  proof rules_carry_over(run, all, ranking, entries)

  seats = allocated.seats.filter_map(seat => seat)
  tallies = List.filled_by(all.size, at => {
    last = allocated.seats.find_last_where(seat => seat?.category == at)
    Tally {
      code: all[at].code,
      places: all[at].places,
      received: seats.count(seat => seat.category == at and seat.origin != at),
      passed_on: seats.count(seat => seat.origin == at and seat.category != at),
      filled: seats.count(seat => seat.category == at),
      unfilled: allocated.unfilled[at],
      waiting: waiting[at],
      cutoff_rank: last.map(who => entries[who].rank),
      cutoff_score: last.map(who => entries[who].score),
    }
  })

  Results { entries, tallies }
}

fn Entrant.seat(self, all: [Quota]) -> Seat? {
  Seat {
    category: quotas.position_of(all, try @category),
    origin: quotas.position_of(all, try @origin),
  }
}

// Also returns the length of each category's waiting list.
fn list_entries(all: [Quota], ranking: [Entrant], seats: [Seat?]) -> (List<Entry>, List<Int>) {
  proved require seats.size == ranking.size
  claim result.0.size == ranking.size
  claim every who, entry in result.0 { is_entry_for(all, ranking[who], who, seats[who], entry) }

  var entries = List<Entry>(), waiting = List<Int>.filled(all.size, 0)
  for who, entrant in ranking {
    invariant entries.size == who
    invariant every done, entry in entries {
      is_entry_for(all, ranking[done], done, seats[done], entry)
    }

    category = seats[who].map(taken => Text(all[taken.category].code))
    outcome = entrant.outcome(category)
    var waiting_positions = List<Int?>.filled(all.size, none)
    for at, quota in all {
      if outcome is :waiting and entrant.meets(quota) {
        waiting[at] += 1
        waiting_positions[at] = waiting[at]
      }
    }

    entries.push(Entry {
      application_id: entrant.application_id,
      rank: who + 1,
      score: entrant.score,
      verified: entrant.verified,
      outcome,
      category,
      origin: seats[who].map(taken => Text(all[taken.origin].code)),
      waiting_positions,
    })
  }

  (entries, waiting)
}

fn Entrant.meets(self, quota: Quota) -> Bool {
  quota.requires.all(criterion => @verified.has(criterion))
}

// `category` is where they hold a place after the round.
fn Entrant.outcome(self, category: Text?) -> Outcome {
  if category is none {
    return if @is_placed_elsewhere { :placed_elsewhere } else { :waiting }
  }

  if @category is none { :offered } else if @category == category { :kept } else { :moved }
}
