// Carries what's proved of `allocate`, which knows categories by position, over to their codes.
part of results

// The two codes name the seat's category and its origin.
spec fn names_seat(all: [Quota], seat: Seat?, category: Text?, origin: Text?) -> Bool {
  taken = seat else return category is none and origin is none
  taken.category < all.size
    and taken.origin < all.size
    and category == all[taken.category].code
    and origin == all[taken.origin].code
}

spec fn is_entry_for(all: [Quota], entrant: Entrant, who: Int, seat: Seat?, entry: Entry) -> Bool {
  entry.application_id == entrant.application_id
    and entry.rank == who + 1
    and entry.score == entrant.score
    and entry.verified == entrant.verified
    and names_seat(all, seat, entry.category, entry.origin)
    and has_outcome(entrant, entry)
}

spec fn are_list_lengths(all: [Quota], entries: [Entry], lengths: [Int]) -> Bool {
  lengths.size == all.size and every at, quota in all {
    lengths[at] == entries.count(entry => waits_for(entry, quota))
  }
}

// What `allocate` was asked, and the seats that it gave.
spec data Run {
  categories: List<Category>,
  candidates: List<Candidate>,
  held: List<Seat?>,
  seats: List<Seat?>,
}

// The run was of these quotas and this ranking, and the entries show its seats.
spec fn Run.matches(self, all: [Quota], ranking: [Entrant], entries: [Entry]) -> Bool {
  quotas.has_distinct_codes(all)
    and @categories.size == all.size
    and ranking.size == @candidates.size == @held.size == @seats.size == entries.size
    and (every at, quota in all { quotas.stands_for(@categories[at], quota, all) })
    and every who, entrant in ranking {
      @candidates[who].verified == entrant.verified
        and @candidates[who].is_placed_elsewhere == entrant.is_placed_elsewhere
        and names_seat(all, @held[who], entrant.category, entrant.origin)
        and is_entry_for(all, entrant, who, @seats[who], entries[who])
    }
}

proof fn codes_give_positions(all: [Quota]) {
  require quotas.has_distinct_codes(all)
  claim position(all, none) == all.size
  claim every at, quota in all { position(all, quota.code) == at }
}

proof fn terms_agree(run: Run, all: [Quota], ranking: [Entrant], entries: [Entry]) {
  require run.matches(all, ranking, entries)
  claim every who, entrant in ranking {
    every at, quota in all {
      competes(entrant, quota) == allocation.qualifies(run.candidates[who], run.categories[at])
    }
  }

  claim every who, entry in entries {
    position(all, entry.category) == (run.seats[who]?.category else all.size)
      and position(all, entry.origin) == (run.seats[who]?.origin else all.size)
      and position(all, ranking[who].category) == (run.held[who]?.category else all.size)
  }
}

proof fn line_carries_over(
  run: Run,
  all: [Quota],
  ranking: [Entrant],
  entries: [Entry],
  seat: Seat,
) {
  require run.matches(all, ranking, entries) and seat.category < all.size
  require allocation.is_next_in_line(run.categories, run.candidates, run.seats, seat)
  claim is_next_in_line(all, ranking, entries, seat.origin, all[seat.category].code)

  codes_give_positions(all)
  terms_agree(run, all, ranking, entries)
  (codes, list) = (all[seat.origin].passes_to, run.categories[seat.origin].passes_to)
  prove every turn, next in codes { position(all, next) == list[turn] }
  prove codes.find_where(next => all[seat.category].code == next) == list.find(seat.category)
}

proof fn rules_carry_over(run: Run, all: [Quota], ranking: [Entrant], entries: [Entry]) {
  require run.matches(all, ranking, entries)
  require allocation.keeps_seats(run.held, run.seats)
  require allocation.goes_by_rank(run.categories, run.candidates, run.held, run.seats)
  require allocation.passes_in_order(run.categories, run.candidates, run.held, run.seats)
  require allocation.calls_back_first(run.categories, run.candidates, run.held, run.seats)
  claim records_everyone(all, ranking, entries) and keeps_places(all, ranking, entries)
  claim goes_by_rank(all, ranking, entries)
  claim passes_in_order(all, ranking, entries)
  claim calls_back_first(all, ranking, entries)

  terms_agree(run, all, ranking, entries)
  prove every who, entry in entries {
    if run.seats[who] is some(seat) and seat.origin != seat.category and run.held[who] != seat {
      is_next_in_line(all, ranking, entries, seat.origin, entry.category)
    }
  } by {
    if run.seats[who] is some(seat) and seat.origin != seat.category and run.held[who] != seat {
      line_carries_over(run, all, ranking, entries, seat)
    }
  }
}

// Each seat is counted once among its category's entries, and once among its origin's.
proof fn counts_agree(all: [Quota], seats: [Seat?], entries: [Entry]) {
  require quotas.has_distinct_codes(all) and seats.size == entries.size
  require every who, entry in entries { names_seat(all, seats[who], entry.category, entry.origin) }
  claim every at, quota in all {
    entries.count(entry => entry.origin == quota.code) == seats.count(seat => seat?.origin == at)
  }

  claim all.sum(quota => entries.count(entry => entry.category == quota.code))
    == seats.count(seat => seat is not none)

  if entries.size > 0 {
    last = entries.size - 1
    counts_agree(all, seats[..last], entries[..last])
  }
}

proof fn transfers_balance(entries: [Entry], code: Text) {
  claim entries.count(entry => entry.origin == code)
      + entries.count(entry => entry.category == code and entry.origin != code)
      - entries.count(entry => entry.origin == code and entry.category != code)
    == entries.count(entry => entry.category == code)

  if entries.size > 0 { transfers_balance(entries[..entries.size - 1], code) }
}

proof fn sums_agree(
  all: [Quota],
  categories: [Category],
  entries: [Entry],
  unfilled: [Int],
  tallies: [Tally],
) {
  require all.size == categories.size == unfilled.size == tallies.size
  require every at, quota in all {
    categories[at].places == quota.places
      and tallies[at].unfilled == unfilled[at]
      and tallies[at].filled == entries.count(entry => entry.category == quota.code)
  }

  claim categories.sum(one => one.places) == all.sum(quota => quota.places)
  claim tallies.sum(one => one.filled + one.unfilled)
    == all.sum(quota => entries.count(entry => entry.category == quota.code)) + unfilled.sum()

  if all.size > 0 {
    last = all.size - 1
    sums_agree(all[..last], categories[..last], entries, unfilled[..last], tallies[..last])
  }
}

proof fn totals_carry_over(
  run: Run,
  all: [Quota],
  ranking: [Entrant],
  entries: [Entry],
  unfilled: [Int],
  tallies: [Tally],
) {
  require run.matches(all, ranking, entries) and tallies_entries(all, entries, tallies)
  require allocation.adds_up(run.categories, run.seats, unfilled)
  require allocation.wastes_nothing(run.categories, run.candidates, run.seats, unfilled)
  require every at, one in tallies { one.unfilled == unfilled[at] }
  claim adds_up(all, tallies)
  claim wastes_nothing(all, ranking, entries, tallies)

  codes_give_positions(all)
  terms_agree(run, all, ranking, entries)
  counts_agree(all, run.seats, entries)
  sums_agree(all, run.categories, entries, unfilled, tallies)
  prove every at, one in tallies {
    one.places + one.received - one.passed_on == one.filled + one.unfilled
  } by {
    transfers_balance(entries, all[at].code)
  }
}
