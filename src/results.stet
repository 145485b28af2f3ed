// Works out all that a round has to record: the ranking, each person's outcome, the waiting lists
// and the cutoffs. It reads and saves nothing.
import json { Json }
import sql { Row }
import ./allocation { Board, Candidate, Category, Seat }
import ./applications { Score }
import ./matching { Bid, Places }
import ./quotas { Quota }

part results_rules, results_proofs

// An application as the round finds it. A holder has both a category and an origin.
pub data Entrant is Row {
  application_id: Int,
  applicant_id: Int,
  score: Score,
  verified: List<Text>,
  category: Text? = none,
  origin: Text? = none,
  choice: Int? = none,
}

// One program's part in a round: the places that it has, and those who compete for them.
pub data Contest { program_id: Int, quotas: List<Quota>, entrants: List<Entrant> }

// `kept` and `moved` are for someone who had a place here already, and `switched` for someone who
// had one in another program. A move is to an earlier category.
pub type Outcome = offered | switched | kept | moved | waiting | placed_elsewhere
pub Outcome is Json
pub Outcome is Row

// What the round did with one application.
pub data Entry is Row {
  application_id: Int,
  rank: Int,
  score: Score,
  verified: List<Text>,
  outcome: Outcome,
  category: Text?,
  origin: Text?,
  waiting_positions: List<Int?>,  // One for each category, if they're on its waiting list.
  placed_in: Int?,                // The program where they hold a place after the round.
}

// How a category stood after the round. Its cutoff is the lowest ranked of those who hold a place
// in it.
pub data Tally is Json, Row {
  code: Text,
  places: Int,
  received: Int,
  passed_on: Int,
  filled: Int,
  unfilled: Int,
  waiting: Int,
  cutoff_rank: Int?,
  cutoff_score: Score?,
}

pub data Results { entries: List<Entry>, tallies: List<Tally> }

// The higher score comes first, and in a tie, the earlier application.
fn ranked(entrants: [Entrant]) -> List<Entrant> {
  claim is_permutation(result, entrants)
  claim every lower in 0..result.size {
    every higher in 0..lower {
      result[higher].score > result[lower].score
        or (result[higher].score == result[lower].score
          and result[higher].application_id <= result[lower].application_id)
    }
  }

  entrants.sorted_by(entrant => (-entrant.score.units, entrant.application_id))
}

// `held` has the place of each entrant who has one, whether or not its program is among these.
pub fn work_out(contests: [Contest], held: Places) -> List<Results> {
  claim result.size == contests.size and every at, contest in contests {
    keeps_rules(contest.quotas, ranked(contest.entrants), result[at])
  }

  claim every at, contest in contests {
    every who, entrant in ranked(contest.entrants) {
      respects_held_place(bid_of(entrant, contest.program_id), result[at].entries[who], held)
    }
  }

  // Each outcome is the right one, going by where its owner began and ended the round.
  claim any places: Places {
    could_end_with(contests, held, places) and every at, contest in contests {
      every who, entrant in ranked(contest.entrants) {
        is_right_outcome(entrant, contest.program_id, held, places, result[at].entries[who])
      }
    }
  }

  // Nobody is told of a place in another program unless they have one there, or had one.
  claim every at, contest in contests {
    every who, entrant in ranked(contest.entrants) {
      if applies_once(entrant, contest.program_id, contests, held) {
        names_another_program(entrant, contest.program_id, held, result[at].entries[who])
      }
    }
  }

  claim every at, contest in contests {
    every other_at, other in contests {
      agree(
        contest.program_id,
        ranked(contest.entrants),
        result[at].entries,
        other.program_id,
        ranked(other.entrants),
        result[other_at].entries,
      )
    }
  }

  rankings = contests.map(contest => ranked(contest.entrants))
  pools = List.filled_by(contests.size, at => matching.Pool {
    board: board_for(contests[at].quotas, rankings[at]),
    bids: rankings[at].map(entrant => entrant.bid(contests[at].program_id)),
  })

  found = matching.match_up(pools, held)
  done = List.filled_by(contests.size, at => {
    results_of(contests[at].quotas, rankings[at], found.boards[at], held, found.places)
  })

  // The matching's places are the ones that the claim about outcomes says there are.
  prove could_end_with(contests, held, found.places)
  prove every at, contest in contests {
    every who, entrant in ranked(contest.entrants) {
      is_right_outcome(entrant, contest.program_id, held, found.places, done[at].entries[who])
    }
  }

  prove every contest in contests {
    every entrant in ranked(contest.entrants) {
      place = found.places.get(entrant.applicant_id)
      if applies_once(entrant, contest.program_id, contests, held)
          and place?.program_id == contest.program_id {
        place == bid_of(entrant, contest.program_id)
      }
    }
  }

  done
}

fn Entrant.bid(self, program_id: Int) -> Bid {
  Bid { applicant_id: @applicant_id, application_id: @application_id, program_id, choice: @choice }
}

fn board_for(all: [Quota], ranking: [Entrant]) -> Board {
  require ranking.all(entrant => (entrant.category is none) == (entrant.origin is none))
  claim is_board_of(result, all, ranking)
  claim every candidate in result.candidates { not candidate.is_placed_elsewhere }

  Board.new(
    quotas.to_categories(all),
    ranking.map(entrant => Candidate { verified: entrant.verified }),
    ranking.map(entrant => entrant.seat(all)),
  )
}

// `held` has everyone's place before the round, and `places` after it.
fn results_of(
  all: [Quota],
  ranking: [Entrant],
  board: Board,
  held: Places,
  places: Places,
) -> Results {
  require every later in 0..all.size {
    every earlier in 0..later { all[earlier].code != all[later].code }
  }

  proved require is_board_of(board, all, ranking) and board.is_settled()
  claim keeps_rules(all, ranking, result)
  claim names_outcomes(ranking, board, held, places, result.entries)

  // Nobody is offered a second place, or one that's reserved for what they haven't shown.
  claim every who, entry in result.entries {
    if entry.outcome is :offered {
      ranking[who].category is none and not held.has(ranking[who].applicant_id)
    }
  }

  claim every entry in result.entries {
    every quota in all {
      if entry.outcome is :offered | :switched | :moved and entry.category == quota.code {
        every criterion in quota.requires { entry.verified.has(criterion) }
      }
    }
  }

  // Nobody is left waiting above a cutoff, unless its holder was in that category already.
  claim every entry in result.entries {
    every at, one in result.tallies {
      if entry.waiting_positions[at] is not none
          and one.cutoff_rank is some(last)
          and entry.rank <= last {
        result.entries[last - 1].outcome is :kept
      }
    }
  }

  (entries, waiting) = list_entries(all, ranking, board, held, places)
  proof codes_give_positions(all)
  proof rules_carry_over(board, all, ranking, entries)

  tallies = List.filled_by(all.size, at => tally(all[at], entries, board.free[at], waiting[at]))
  proof totals_carry_over(board, all, ranking, entries, tallies)
  Results { entries, tallies }
}

fn tally(quota: Quota, entries: [Entry], unfilled: Int, waiting: Int) -> Tally {
  proved require every who, entry in entries { entry.rank == who + 1 }
  proved require waiting == entries.count(entry => waits_for(entry, quota))
  claim is_tally_of(quota, entries, result) and result.unfilled == unfilled

  var filled = 0, received = 0, passed_on = 0
  var last: Size? = none
  for who, entry in entries {
    invariant filled == entries[..who].count(one => one.category == quota.code)
    invariant received
      == entries[..who].count(one => one.category == quota.code and one.origin != quota.code)
    invariant last == entries[..who].find_last_where(one => one.category == quota.code)

    if entry.category == quota.code {
      filled += 1
      last = who
      if entry.origin != quota.code { received += 1 }
    } else if entry.origin == quota.code {
      passed_on += 1
    }
  }

  Tally {
    code: quota.code,
    places: quota.places,
    received,
    passed_on,
    filled,
    unfilled,
    waiting,
    cutoff_rank: last.map(who => entries[who].rank),
    cutoff_score: last.map(who => entries[who].score),
  }
}

fn Entrant.seat(self, all: [Quota]) -> Seat? {
  Seat {
    category: quotas.position_of(all, try @category),
    origin: quotas.position_of(all, try @origin),
  }
}

// Also returns the length of each category's waiting list.
fn list_entries(
  all: [Quota],
  ranking: [Entrant],
  board: Board,
  held: Places,
  places: Places,
) -> (List<Entry>, List<Int>) {
  proved require board.seats.size == ranking.size
  claim names_outcomes(ranking, board, held, places, result.0)
  claim every who, entry in result.0 { is_entry_for(all, ranking[who], who, board, entry) }
  claim lists_by_rank(all, result.0) and are_list_lengths(all, result.0, result.1)

  var entries = List<Entry>(), waiting = List<Int>.filled(all.size, 0)
  for who, entrant in ranking {
    invariant lists_by_rank(all, entries) and are_list_lengths(all, entries, waiting)

    // This is what ties each entry to the allocation, for `rules_carry_over`.
    invariant entries.size == who and every done, entry in entries {
      is_entry_for(all, ranking[done], done, board, entry)
        and has_outcome(ranking[done], board.candidates[done], held, places, entry)
    }

    category = board.seats[who].map(taken => Text(all[taken.category].code))
    outcome = entrant.outcome(category, board.candidates[who], held)
    var waiting_positions = List<Int?>.filled(all.size, none)
    spec lengths = waiting
    for at, quota in all {
      invariant every one in 0..all.size {
        if one < at and outcome is :waiting and has_criteria(entrant.verified, all[one]) {
          waiting[one] == lengths[one] + 1 and waiting_positions[one] == waiting[one]
        } else {
          waiting[one] == lengths[one] and waiting_positions[one] is none
        }
      }

      if outcome is :waiting and entrant.meets(quota) {
        waiting[at] += 1
        waiting_positions[at] = waiting[at]
      }
    }

    entries.push(Entry {
      application_id: entrant.application_id,
      rank: who + 1,
      score: entrant.score,
      verified: entrant.verified,
      outcome,
      category,
      origin: board.seats[who].map(taken => Text(all[taken.origin].code)),
      waiting_positions,
      placed_in: places.get(entrant.applicant_id)?.program_id,
    })
  }

  (entries, waiting)
}

fn Entrant.meets(self, quota: Quota) -> Bool {
  claim result == has_criteria(@verified, quota)

  quota.requires.all(criterion => @verified.has(criterion))
}

// `category` is where they hold a place after the round.
fn Entrant.outcome(self, category: Text?, candidate: Candidate, held: Places) -> Outcome {
  if category is none {
    return if candidate.is_placed_elsewhere { :placed_elsewhere } else { :waiting }
  }

  if @category is none {
    return if held.has(@applicant_id) { :switched } else { :offered }
  }

  if @category == category { :kept } else { :moved }
}
