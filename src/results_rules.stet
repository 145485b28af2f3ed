// What a round is proved to do, in the codes and ranks that people read. None of this runs, and
// it calls nothing of the code's. `ranking` and `entries` each list the same people, best first.
part of results

// One program's rules, whichever others are in the round.
spec fn keeps_rules(categories: [Category], ranking: [Entrant], done: Results) -> Bool {
  records_everyone(categories, ranking, done.entries)
    and keeps_places(categories, ranking, done.entries)
    and goes_by_rank(categories, ranking, done.entries)
    and passes_in_order(categories, ranking, done.entries)
    and calls_back_first(categories, ranking, done.entries)
    and lists_by_rank(categories, done.entries)
    and tallies_entries(categories, done.entries, done.tallies)
    and adds_up(categories, done.tallies)
    and wastes_nothing(categories, done.entries, done.tallies)
}

// Where the category comes in the program's list. Having no place comes after them all.
spec fn position(categories: [Category], code: Text?) -> Int {
  claim 0 <= result <= categories.size

  categories.find_where(category => code == category.code) else categories.size
}

spec fn has_criteria(verified: [Text], category: Category) -> Bool {
  every criterion in category.requires { verified.has(criterion) }
}

spec fn competes(entry: Entry, category: Category) -> Bool {
  entry.outcome is not :placed_elsewhere and has_criteria(entry.verified, category)
}

// Each entry is its own entrant's, and a place names two of the program's categories.
spec fn records_everyone(categories: [Category], ranking: [Entrant], entries: [Entry]) -> Bool {
  entries.size == ranking.size and every who, entry in entries {
    entry.application_id == ranking[who].application_id
      and entry.rank == who + 1
      and entry.score == ranking[who].score
      and entry.verified == ranking[who].verified
      and (entry.category is none) == (position(categories, entry.category) == categories.size)
      and (entry.category is none) == (position(categories, entry.origin) == categories.size)
      and (entry.category is none) == (entry.origin is none)
  }
}

// ## Places

// Everyone among the first `count` who competes in the category has a place there, or in one that
// they're considered for before it.
spec fn serves_first(categories: [Category], entries: [Entry], at: Int, count: Int) -> Bool {
  0 <= at < categories.size and count <= entries.size and every who in 0..count {
    if competes(entries[who], categories[at]) { position(categories, entries[who].category) <= at }
  }
}

// Everyone who competes in the category has a place somewhere.
spec fn leaves_nobody_waiting(categories: [Category], entries: [Entry], at: Int) -> Bool {
  0 <= at < categories.size and every entry in entries {
    if competes(entry, categories[at]) { entry.category is not none }
  }
}

// Nobody loses their place, unless it's for another program's, or is moved to a later category.
spec fn keeps_places(categories: [Category], ranking: [Entrant], entries: [Entry]) -> Bool {
  entries.size == ranking.size and every who, entry in entries {
    if ranking[who].category is not none and entry.outcome is not :placed_elsewhere {
      entry.category is not none
        and position(categories, entry.category) <= position(categories, ranking[who].category)
    }
  }
}

// Whoever is new to a category competes in it, and nobody above them was passed over.
spec fn goes_by_rank(categories: [Category], ranking: [Entrant], entries: [Entry]) -> Bool {
  entries.size == ranking.size and every who, entry in entries {
    if entry.category is not none and entry.category != ranking[who].category {
      serves_first(categories, entries, position(categories, entry.category), who)
        and competes(entry, categories[position(categories, entry.category)])
    }
  }
}

// A place is only passed on if its own category has no use for it, and then to the first on its
// list that does.
spec fn passes_in_order(categories: [Category], ranking: [Entrant], entries: [Entry]) -> Bool {
  entries.size == ranking.size and every who, entry in entries {
    if entry.origin != entry.category
        and (entry.category != ranking[who].category or entry.origin != ranking[who].origin) {
      is_next_in_line(categories, entries, position(categories, entry.origin), entry.category)
    }
  }
}

spec fn is_next_in_line(
  categories: [Category],
  entries: [Entry],
  origin: Int,
  code: Text?,
) -> Bool {
  if not serves_first(categories, entries, origin, entries.size) { return false }
  list = categories[origin].passes_to
  turn = list.find_where(next => code == next) else return false
  every earlier in 0..turn {
    leaves_nobody_waiting(categories, entries, position(categories, list[earlier]))
  }
}

// If someone is left waiting for a category that has a place lent to another, nobody is new to that
// other one, whether by an offer or by a move.
spec fn calls_back_first(categories: [Category], ranking: [Entrant], entries: [Entry]) -> Bool {
  entries.size == ranking.size and every lent in entries {
    every who, entry in entries {
      if lent.origin != lent.category
          and entry.category == lent.category
          and entry.category != ranking[who].category {
        leaves_nobody_waiting(categories, entries, position(categories, lent.origin))
      }
    }
  }
}

// `held` has everyone's place before the round, and `places` after it.
spec fn names_outcomes(
  ranking: [Entrant],
  board: Board,
  held: Places,
  places: Places,
  entries: [Entry],
) -> Bool {
  entries.size == ranking.size == board.candidates.size and every who, entry in entries {
    has_outcome(ranking[who], board.candidates[who], held, places, entry)
  }
}

spec fn has_outcome(
  before: Entrant,
  candidate: Candidate,
  held: Places,
  places: Places,
  after: Entry,
) -> Bool {
  is_new = before.category is none and after.category is not none
  after.placed_in == places.get(before.applicant_id)?.program_id and match after.outcome {
    :offered => is_new and not held.has(before.applicant_id)
    :switched => is_new and held.has(before.applicant_id)
    :kept => after.category is not none and after.category == before.category
    :moved => before.category is not none
      and after.category is not none
      and after.category != before.category
    :waiting => after.category is none and not candidate.is_placed_elsewhere
    :placed_elsewhere => after.category is none and candidate.is_placed_elsewhere
  }
}

// ## Across programs

spec fn bid_of(entrant: Entrant, program_id: Int) -> Bid {
  Entrant { applicant_id, application_id, choice, .. } = entrant
  Bid { applicant_id, application_id, program_id, choice }
}

// Someone who had a place still has one, and it's only here if it was, or they listed this above
// it.
spec fn respects_held_place(bid: Bid, entry: Entry, held: Places) -> Bool {
  was = held.get(bid.applicant_id) else return true
  entry.placed_in is not none
    and (entry.category is none or bid == was or matching.is_above(bid, was))
}

// Every holder still has a place. Each is the one that they held, or is for an application of
// theirs in the round.
spec fn could_end_with(contests: [Contest], held: Places, places: Places) -> Bool {
  (every id, _ in held { places.has(id) }) and every id, place in places {
    held.get(id) == place or any contest in contests {
      any entrant in contest.entrants {
        entrant.applicant_id == id and bid_of(entrant, contest.program_id) == place
      }
    }
  }
}

// `places` has everyone's place after the round, and the entry shows one just if it's this one.
spec fn is_right_outcome(
  before: Entrant,
  program_id: Int,
  held: Places,
  places: Places,
  after: Entry,
) -> Bool {
  (bid, place) = (bid_of(before, program_id), places.get(before.applicant_id))
  (after.category is not none) == (place == bid)
    and after.placed_in == place?.program_id
    and after.outcome
      == if place != bid {
        if place is some(other) and not matching.is_above(bid, other) {
          Outcome.placed_elsewhere
        } else {
          :waiting
        }
      } else if before.category is none {
        if held.has(before.applicant_id) { :switched } else { :offered }
      } else {
        if after.category == before.category { :kept } else { :moved }
      }
}

// They have no other application to this program, as the database ensures. So if `held` has them
// in it, it's by this one.
spec fn applies_once(entrant: Entrant, program_id: Int, contests: [Contest], held: Places) -> Bool {
  (id, bid) = (entrant.applicant_id, bid_of(entrant, program_id))
  (held.get(id)?.program_id != program_id or (held.get(id) == bid and entrant.category is not none))
    and every contest in contests {
      every other in contest.entrants {
        if contest.program_id == program_id and other.applicant_id == id { other == entrant }
      }
    }
}

spec fn names_another_program(
  before: Entrant,
  program_id: Int,
  held: Places,
  after: Entry,
) -> Bool {
  match after.outcome {
    :placed_elsewhere => after.placed_in is some(other) and other != program_id
    :switched => held.get(before.applicant_id) is some(was) and was.program_id != program_id
    else => true
  }
}

// If someone has a place in the first program, they have no other in the second. They wait there if
// they listed it above that place, and otherwise sit it out.
spec fn agree(
  id: Int,
  ranking: [Entrant],
  entries: [Entry],
  other_id: Int,
  other_ranking: [Entrant],
  other_entries: [Entry],
) -> Bool {
  entries.size == ranking.size
    and other_entries.size == other_ranking.size
    and every who, entry in entries {
      every other_who, other in other_entries {
        (place, bid) = (bid_of(ranking[who], id), bid_of(other_ranking[other_who], other_id))
        if entry.category is not none and bid.applicant_id == place.applicant_id and bid != place {
          other.category is none
            and other.placed_in == id
            and other.outcome
              == if matching.is_above(bid, place) { :waiting } else { :placed_elsewhere }
        }
      }
    }
}

// ## Waiting lists

spec fn waits_for(entry: Entry, category: Category) -> Bool {
  entry.outcome is :waiting and has_criteria(entry.verified, category)
}

// Each list has just those who wait for its category, numbered from 1 in order of rank.
spec fn lists_by_rank(categories: [Category], entries: [Entry]) -> Bool {
  every who, entry in entries { has_positions(categories, entries[..who], entry) }
}

spec fn has_positions(categories: [Category], above: [Entry], entry: Entry) -> Bool {
  entry.waiting_positions.size == categories.size and every at, category in categories {
    match entry.waiting_positions[at] {
      none => not waits_for(entry, category)
      some(number) => waits_for(entry, category)
        and number == above.count(other => waits_for(other, category)) + 1
    }
  }
}

// ## Tallies

spec fn tallies_entries(categories: [Category], entries: [Entry], tallies: [Tally]) -> Bool {
  tallies.size == categories.size
    and every at, category in categories { is_tally_of(category, entries, tallies[at]) }
}

spec fn is_tally_of(category: Category, entries: [Entry], tally: Tally) -> Bool {
  code = category.code
  tally.code == code
    and tally.places == category.places
    and tally.filled == entries.count(entry => entry.category == code)
    and tally.received == entries.count(entry => entry.category == code and entry.origin != code)
    and tally.passed_on == entries.count(entry => entry.origin == code and entry.category != code)
    and tally.waiting == entries.count(entry => waits_for(entry, category))
    and has_cutoff(entries, tally)
}

// The cutoff is a holder's rank and score, and no holder is below it. With no holders there's none.
spec fn has_cutoff(entries: [Entry], tally: Tally) -> Bool {
  last = tally.cutoff_rank
    else return tally.cutoff_score is none
      and every entry in entries { entry.category != tally.code }
  1 <= last <= entries.size
    and entries[last - 1].category == tally.code
    and tally.cutoff_score == entries[last - 1].score
    and every who in last..entries.size { entries[who].category != tally.code }
}

// No place is made or lost, in a category or in the whole program.
spec fn adds_up(categories: [Category], tallies: [Tally]) -> Bool {
  tallies.sum(one => one.filled + one.unfilled) == categories.sum(category => category.places)
    and every one in tallies {
      one.unfilled >= 0 and one.places + one.received - one.passed_on == one.filled + one.unfilled
    }
}

// A place is only left unfilled if neither its own category nor any on its list has a use for it.
spec fn wastes_nothing(categories: [Category], entries: [Entry], tallies: [Tally]) -> Bool {
  tallies.size == categories.size and every at, category in categories {
    if tallies[at].unfilled > 0 {
      serves_first(categories, entries, at, entries.size) and every next in category.passes_to {
        leaves_nobody_waiting(categories, entries, position(categories, next))
      }
    }
  }
}
