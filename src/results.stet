// Works out all that a round has to record: the ranking, each person's outcome, the waiting lists
// and the cutoffs. It reads and saves nothing.
import json { Json }
import sql { Row }
import ./allocation { Board, BoardCategory, Candidate, Seat }
import ./applications { Score }
import ./matching { Bid, Places }
import ./setups { Category }

part results_rules, results_proofs

// An application as the round finds it. A holder has both a category and an origin.
pub data Entrant is Row {
  application_id: Int,
  applicant_id: Int,
  score: Score,
  verified: List<Text>,
  category: Text? = none,
  origin: Text? = none,
  choice: Int? = none,
}

// One program's part in a round: the places that it has, and those who compete for them.
pub data Contest { program_id: Int, categories: List<Category>, entrants: List<Entrant> }

// `kept` and `moved` are for someone who had a place here already, and `switched` for someone who
// had one in another program. A move is to an earlier category.
pub type Outcome = offered | switched | kept | moved | waiting | placed_elsewhere
pub Outcome is Json
pub Outcome is Row

// What the round did with one application.
pub data Entry is Row {
  application_id: Int,
  rank: Int,
  score: Score,
  verified: List<Text>,
  outcome: Outcome,
  category: Text?,
  origin: Text?,
  waiting_positions: List<Int?>,  // One for each category, if they're on its waiting list.
  placed_in: Int?,                // The program where they hold a place after the round.
}

// How a category stood after the round. Its cutoff is the lowest ranked of those who hold a place
// in it.
pub data Tally is Json, Row {
  code: Text,
  places: Int,
  received: Int,
  passed_on: Int,
  filled: Int,
  unfilled: Int,
  waiting: Int,
  cutoff_rank: Int?,
  cutoff_score: Score?,
}

pub data Results { entries: List<Entry>, tallies: List<Tally> }

// The higher score comes first, and in a tie, the earlier application.
fn ranked(entrants: [Entrant]) -> List<Entrant> {
  claim is_permutation(result, entrants)
  claim every lower in 0..result.size {
    every higher in 0..lower {
      result[higher].score > result[lower].score
        or (result[higher].score == result[lower].score
          and result[higher].application_id <= result[lower].application_id)
    }
  }

  entrants.sorted_by(entrant => (-entrant.score.units, entrant.application_id))
}

// `held` has the place of each entrant who has one, whether or not its program is among these.
pub fn work_out(contests: [Contest], held: Places) -> List<Results> {
  // Each program gives out its places by rank, passes them on in order and makes or loses none
  // (rules 1, 2, 4, 5, 9 and 10 in NOTES.md).
  claim result.size == contests.size and every at, contest in contests {
    keeps_rules(contest.categories, ranked(contest.entrants), result[at])
  }

  // A round only takes someone's place to give them one that they listed above it (rule 3).
  claim every at, contest in contests {
    every who, entrant in ranked(contest.entrants) {
      respects_held_place(bid_of(entrant, contest.program_id), result[at].entries[who], held)
    }
  }

  // Each outcome is the right one, going by where its owner began and ended the round.
  claim any places: Places {
    could_end_with(contests, held, places) and every at, contest in contests {
      every who, entrant in ranked(contest.entrants) {
        is_right_outcome(entrant, contest.program_id, held, places, result[at].entries[who])
      }
    }
  }

  // Nobody is told of a place in another program unless they have one there, or had one.
  claim every at, contest in contests {
    every who, entrant in ranked(contest.entrants) {
      if applies_once(entrant, contest.program_id, contests, held) {
        names_another_program(entrant, contest.program_id, held, result[at].entries[who])
      }
    }
  }

  // Nobody ends with places in two programs (rule 3). Someone who has one only sits out those that
  // they didn't list above it (rules 2 and 5).
  claim every at, contest in contests {
    every other_at, other in contests {
      agree(
        contest.program_id,
        ranked(contest.entrants),
        result[at].entries,
        other.program_id,
        ranked(other.entrants),
        result[other_at].entries,
      )
    }
  }

  rankings = contests.map(contest => ranked(contest.entrants))
  pools = List.filled_by(contests.size, at => matching.Pool {
    board: board_for(contests[at].categories, rankings[at]),
    bids: rankings[at].map(entrant => entrant.bid(contests[at].program_id)),
  })

  found = matching.match_up(pools, held)
  done = List.filled_by(contests.size, at => {
    results_of(contests[at].categories, rankings[at], found.boards[at], held, found.places)
  })

  // The matching's places are the ones that the claim about outcomes says there are.
  prove could_end_with(contests, held, found.places)
  prove every at, contest in contests {
    every who, entrant in ranked(contest.entrants) {
      is_right_outcome(entrant, contest.program_id, held, found.places, done[at].entries[who])
    }
  }

  prove every contest in contests {
    every entrant in ranked(contest.entrants) {
      place = found.places.get(entrant.applicant_id)
      if applies_once(entrant, contest.program_id, contests, held)
          and place?.program_id == contest.program_id {
        place == bid_of(entrant, contest.program_id)
      }
    }
  }

  done
}

fn Entrant.bid(self, program_id: Int) -> Bid {
  Bid { applicant_id: @applicant_id, application_id: @application_id, program_id, choice: @choice }
}

fn board_for(categories: [Category], ranking: [Entrant]) -> Board {
  require ranking.all(entrant => (entrant.category is none) == (entrant.origin is none))
  claim is_board_of(result, categories, ranking)
  claim every candidate in result.candidates { not candidate.is_placed_elsewhere }

  Board.new(
    setups.for_board(categories),
    ranking.map(entrant => Candidate { verified: entrant.verified }),
    ranking.map(entrant => entrant.seat(categories)),
  )
}

// `held` has everyone's place before the round, and `places` after it.
fn results_of(
  categories: [Category],
  ranking: [Entrant],
  board: Board,
  held: Places,
  places: Places,
) -> Results {
  require every later in 0..categories.size {
    every earlier in 0..later { categories[earlier].code != categories[later].code }
  }

  proved require is_board_of(board, categories, ranking) and board.is_settled()
  claim keeps_rules(categories, ranking, result)
  claim names_outcomes(ranking, board, held, places, result.entries)

  // Nobody is left waiting above a cutoff, unless its holder was in that category already.
  claim every entry in result.entries {
    every at, one in result.tallies {
      if entry.waiting_positions[at] is not none
          and one.cutoff_rank is some(last)
          and entry.rank <= last {
        result.entries[last - 1].outcome is :kept
      }
    }
  }

  (entries, waiting) = list_entries(categories, ranking, board, held, places)
  proof codes_give_positions(categories)
  proof rules_carry_over(board, categories, ranking, entries)

  tallies = List.filled_by(
    categories.size,
    at => tally(categories[at], entries, board.free[at], waiting[at]),
  )
  proof totals_carry_over(board, categories, ranking, entries, tallies)
  Results { entries, tallies }
}

fn tally(category: Category, entries: [Entry], unfilled: Int, waiting: Int) -> Tally {
  proved require every who, entry in entries { entry.rank == who + 1 }
  proved require waiting == entries.count(entry => waits_for(entry, category))
  claim is_tally_of(category, entries, result) and result.unfilled == unfilled

  var filled = 0, received = 0, passed_on = 0
  var last: Size? = none
  for who, entry in entries {
    invariant filled == entries[..who].count(one => one.category == category.code)
    invariant received
      == entries[..who].count(one => one.category == category.code and one.origin != category.code)
    invariant last == entries[..who].find_last_where(one => one.category == category.code)

    if entry.category == category.code {
      filled += 1
      last = who
      if entry.origin != category.code { received += 1 }
    } else if entry.origin == category.code {
      passed_on += 1
    }
  }

  Tally {
    code: category.code,
    places: category.places,
    received,
    passed_on,
    filled,
    unfilled,
    waiting,
    cutoff_rank: last.map(who => entries[who].rank),
    cutoff_score: last.map(who => entries[who].score),
  }
}

fn Entrant.seat(self, categories: [Category]) -> Seat? {
  Seat {
    category: setups.position_of(categories, try @category),
    origin: setups.position_of(categories, try @origin),
  }
}

// Also returns the length of each category's waiting list.
fn list_entries(
  categories: [Category],
  ranking: [Entrant],
  board: Board,
  held: Places,
  places: Places,
) -> (List<Entry>, List<Int>) {
  proved require board.seats.size == ranking.size
  claim names_outcomes(ranking, board, held, places, result.0)
  claim every who, entry in result.0 { is_entry_for(categories, ranking[who], who, board, entry) }
  claim lists_by_rank(categories, result.0) and are_list_lengths(categories, result.0, result.1)

  var entries = List<Entry>(), waiting = List<Int>.filled(categories.size, 0)
  for who, entrant in ranking {
    invariant lists_by_rank(categories, entries) and are_list_lengths(categories, entries, waiting)

    // This is what ties each entry to the allocation, for `rules_carry_over`.
    invariant entries.size == who and every done, entry in entries {
      is_entry_for(categories, ranking[done], done, board, entry)
        and has_outcome(ranking[done], board.candidates[done], held, places, entry)
    }

    code = board.seats[who].map(taken => Text(categories[taken.category].code))
    outcome = entrant.outcome(code, board.candidates[who], held)
    var waiting_positions = List<Int?>.filled(categories.size, none)
    spec lengths = waiting
    for at, category in categories {
      invariant every one in 0..categories.size {
        if one < at and outcome is :waiting and has_criteria(entrant.verified, categories[one]) {
          waiting[one] == lengths[one] + 1 and waiting_positions[one] == waiting[one]
        } else {
          waiting[one] == lengths[one] and waiting_positions[one] is none
        }
      }

      if outcome is :waiting and entrant.meets(category) {
        waiting[at] += 1
        waiting_positions[at] = waiting[at]
      }
    }

    entries.push(Entry {
      application_id: entrant.application_id,
      rank: who + 1,
      score: entrant.score,
      verified: entrant.verified,
      outcome,
      category: code,
      origin: board.seats[who].map(taken => Text(categories[taken.origin].code)),
      waiting_positions,
      placed_in: places.get(entrant.applicant_id)?.program_id,
    })
  }

  (entries, waiting)
}

fn Entrant.meets(self, category: Category) -> Bool {
  claim result == has_criteria(@verified, category)

  category.requires.all(criterion => @verified.has(criterion))
}

// `code` is the category where they hold a place after the round.
fn Entrant.outcome(self, code: Text?, candidate: Candidate, held: Places) -> Outcome {
  if code is none {
    return if candidate.is_placed_elsewhere { :placed_elsewhere } else { :waiting }
  }

  if @category is none {
    return if held.has(@applicant_id) { :switched } else { :offered }
  }

  if @category == code { :kept } else { :moved }
}
