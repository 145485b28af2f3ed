// What `work_out` is proved to do, in the codes and ranks that people read. None of this runs, and
// it calls nothing of the code's. `ranking` and `entries` each list the same people, best first.
part of results

// Where the category comes in the program's list. Having no place comes after them all.
spec fn position(all: [Quota], code: Text?) -> Int {
  claim 0 <= result <= all.size

  all.find_where(quota => code == quota.code) else all.size
}

spec fn competes(entrant: Entrant, quota: Quota) -> Bool {
  not entrant.is_placed_elsewhere
    and every criterion in quota.requires { entrant.verified.has(criterion) }
}

// Each entry is its own entrant's, and a place names two of the program's categories.
spec fn records_everyone(all: [Quota], ranking: [Entrant], entries: [Entry]) -> Bool {
  entries.size == ranking.size and every who, entry in entries {
    entry.application_id == ranking[who].application_id
      and entry.rank == who + 1
      and entry.score == ranking[who].score
      and entry.verified == ranking[who].verified
      and (entry.category is none) == (position(all, entry.category) == all.size)
      and (entry.category is none) == (position(all, entry.origin) == all.size)
      and (entry.category is none) == (entry.origin is none)
  }
}

// ## Places

// Everyone among the first `count` who competes in the category has a place there, or in one that
// they're considered for before it.
spec fn serves_first(
  all: [Quota],
  ranking: [Entrant],
  entries: [Entry],
  at: Int,
  count: Int,
) -> Bool {
  0 <= at < all.size and count <= entries.size == ranking.size and every who in 0..count {
    if competes(ranking[who], all[at]) { position(all, entries[who].category) <= at }
  }
}

// Everyone who competes in the category has a place somewhere.
spec fn leaves_nobody_waiting(all: [Quota], ranking: [Entrant], entries: [Entry], at: Int) -> Bool {
  0 <= at < all.size and entries.size == ranking.size and every who, entry in entries {
    if competes(ranking[who], all[at]) { entry.category is not none }
  }
}

// Nobody loses their place, or is moved to a later category.
spec fn keeps_places(all: [Quota], ranking: [Entrant], entries: [Entry]) -> Bool {
  entries.size == ranking.size and every who, entry in entries {
    if ranking[who].category is not none {
      entry.category is not none
        and position(all, entry.category) <= position(all, ranking[who].category)
    }
  }
}

// Whoever is new to a category competes in it, and nobody above them was passed over.
spec fn goes_by_rank(all: [Quota], ranking: [Entrant], entries: [Entry]) -> Bool {
  entries.size == ranking.size and every who, entry in entries {
    if entry.category is not none and entry.category != ranking[who].category {
      serves_first(all, ranking, entries, position(all, entry.category), who)
        and competes(ranking[who], all[position(all, entry.category)])
    }
  }
}

// A place is only passed on if its own category has no use for it, and then to the first on its
// list that does.
spec fn passes_in_order(all: [Quota], ranking: [Entrant], entries: [Entry]) -> Bool {
  entries.size == ranking.size and every who, entry in entries {
    if entry.origin != entry.category
        and (entry.category != ranking[who].category or entry.origin != ranking[who].origin) {
      is_next_in_line(all, ranking, entries, position(all, entry.origin), entry.category)
    }
  }
}

spec fn is_next_in_line(
  all: [Quota],
  ranking: [Entrant],
  entries: [Entry],
  origin: Int,
  code: Text?,
) -> Bool {
  if not serves_first(all, ranking, entries, origin, entries.size) { return false }
  list = all[origin].passes_to
  turn = list.find_where(next => code == next) else return false
  every earlier in 0..turn {
    leaves_nobody_waiting(all, ranking, entries, position(all, list[earlier]))
  }
}

spec fn names_outcomes(ranking: [Entrant], entries: [Entry]) -> Bool {
  entries.size == ranking.size and every who, entry in entries { has_outcome(ranking[who], entry) }
}

spec fn has_outcome(before: Entrant, after: Entry) -> Bool {
  match after.outcome {
    :offered => before.category is none and after.category is not none
    :kept => after.category is not none and after.category == before.category
    :moved => before.category is not none
      and after.category is not none
      and after.category != before.category
    :waiting => after.category is none and not before.is_placed_elsewhere
    :placed_elsewhere => after.category is none and before.is_placed_elsewhere
  }
}
