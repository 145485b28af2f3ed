// Carries what's proved of a `Board`, which knows categories by position, over to their codes.
part of results

// The two codes name the seat's category and its origin.
spec fn names_seat(all: [Quota], seat: Seat?, category: Text?, origin: Text?) -> Bool {
  taken = seat else return category is none and origin is none
  taken.category < all.size
    and taken.origin < all.size
    and category == all[taken.category].code
    and origin == all[taken.origin].code
}

spec fn is_entry_for(all: [Quota], entrant: Entrant, who: Int, board: Board, entry: Entry) -> Bool {
  0 <= who < board.seats.size == board.candidates.size
    and entry.application_id == entrant.application_id
    and entry.rank == who + 1
    and entry.score == entrant.score
    and entry.verified == entrant.verified
    and names_seat(all, board.seats[who], entry.category, entry.origin)
    and (entry.outcome is :placed_elsewhere)
      == (board.seats[who] is none and board.candidates[who].is_placed_elsewhere)
}

spec fn are_list_lengths(all: [Quota], entries: [Entry], lengths: [Int]) -> Bool {
  lengths.size == all.size and every at, quota in all {
    lengths[at] == entries.count(entry => waits_for(entry, quota))
  }
}

// The board is of these quotas and this ranking, though some may have left their places.
spec fn is_board_of(board: Board, all: [Quota], ranking: [Entrant]) -> Bool {
  board.categories.size == all.size
    and ranking.size == board.candidates.size == board.held.size == board.seats.size
    and (every at, quota in all { quotas.stands_for(board.categories[at], quota, all) })
    and every who, entrant in ranking {
      board.candidates[who].verified == entrant.verified
        and if board.candidates[who].is_placed_elsewhere {
          board.seats[who] is none
        } else {
          names_seat(all, board.held[who], entrant.category, entrant.origin)
        }
    }
}

// And the entries show its seats.
spec fn matches(board: Board, all: [Quota], ranking: [Entrant], entries: [Entry]) -> Bool {
  quotas.has_distinct_codes(all)
    and is_board_of(board, all, ranking)
    and entries.size == ranking.size
    and every who, entrant in ranking { is_entry_for(all, entrant, who, board, entries[who]) }
}

proof fn codes_give_positions(all: [Quota]) {
  require quotas.has_distinct_codes(all)
  claim position(all, none) == all.size
  claim every at, quota in all { position(all, quota.code) == at }
}

proof fn terms_agree(board: Board, all: [Quota], ranking: [Entrant], entries: [Entry]) {
  require matches(board, all, ranking, entries)
  claim every who, entry in entries {
    every at, quota in all {
      competes(entry, quota) == allocation.qualifies(board.candidates[who], board.categories[at])
    }
  }

  claim every who, entry in entries {
    position(all, entry.category) == (board.seats[who]?.category else all.size)
      and position(all, entry.origin) == (board.seats[who]?.origin else all.size)
      and (board.candidates[who].is_placed_elsewhere
        or position(all, ranking[who].category) == (board.held[who]?.category else all.size))
  }
}

proof fn line_carries_over(
  board: Board,
  all: [Quota],
  ranking: [Entrant],
  entries: [Entry],
  seat: Seat,
) {
  require matches(board, all, ranking, entries) and seat.category < all.size
  require allocation.is_next_in_line(board.categories, board.candidates, board.seats, seat)
  claim is_next_in_line(all, entries, seat.origin, all[seat.category].code)

  terms_agree(board, all, ranking, entries)
  (codes, list) = (all[seat.origin].passes_to, board.categories[seat.origin].passes_to)
  prove every turn, next in codes { position(all, next) == list[turn] }
}

proof fn rules_carry_over(board: Board, all: [Quota], ranking: [Entrant], entries: [Entry]) {
  require matches(board, all, ranking, entries)
  claim records_everyone(all, ranking, entries) and keeps_places(all, ranking, entries)
  claim goes_by_rank(all, ranking, entries)
  claim passes_in_order(all, ranking, entries)
  claim calls_back_first(all, ranking, entries)

  terms_agree(board, all, ranking, entries)
  prove every who, entry in entries {
    if board.seats[who] is some(seat) and seat.origin != seat.category and board.held[who] != seat {
      is_next_in_line(all, entries, seat.origin, entry.category)
    }
  } by {
    if board.seats[who] is some(seat) and seat.origin != seat.category and board.held[who] != seat {
      line_carries_over(board, all, ranking, entries, seat)
    }
  }
}

// Each seat is counted once among its category's entries, and once among its origin's.
proof fn counts_agree(all: [Quota], seats: [Seat?], entries: [Entry]) {
  require quotas.has_distinct_codes(all) and seats.size == entries.size
  require every who, entry in entries { names_seat(all, seats[who], entry.category, entry.origin) }
  claim every at, quota in all {
    entries.count(entry => entry.origin == quota.code) == seats.count(seat => seat?.origin == at)
  }

  claim all.sum(quota => entries.count(entry => entry.category == quota.code))
    == seats.count(seat => seat is not none)

  if entries.size > 0 {
    last = entries.size - 1
    counts_agree(all, seats[..last], entries[..last])
  }
}

proof fn transfers_balance(entries: [Entry], code: Text) {
  claim entries.count(entry => entry.origin == code)
      + entries.count(entry => entry.category == code and entry.origin != code)
      - entries.count(entry => entry.origin == code and entry.category != code)
    == entries.count(entry => entry.category == code)

  if entries.size > 0 { transfers_balance(entries[..entries.size - 1], code) }
}

proof fn sums_agree(
  all: [Quota],
  categories: [Category],
  entries: [Entry],
  unfilled: [Int],
  tallies: [Tally],
) {
  require all.size == categories.size == unfilled.size == tallies.size
  require every at, quota in all {
    categories[at].places == quota.places
      and tallies[at].unfilled == unfilled[at]
      and tallies[at].filled == entries.count(entry => entry.category == quota.code)
  }

  claim categories.sum(one => one.places) == all.sum(quota => quota.places)
  claim tallies.sum(one => one.filled + one.unfilled)
    == all.sum(quota => entries.count(entry => entry.category == quota.code)) + unfilled.sum()

  if all.size > 0 {
    last = all.size - 1
    sums_agree(all[..last], categories[..last], entries, unfilled[..last], tallies[..last])
  }
}

proof fn totals_carry_over(
  board: Board,
  all: [Quota],
  ranking: [Entrant],
  entries: [Entry],
  tallies: [Tally],
) {
  require matches(board, all, ranking, entries) and tallies_entries(all, entries, tallies)
  require board.is_settled()
  require every at, one in tallies { one.unfilled == board.free[at] }
  claim adds_up(all, tallies)
  claim wastes_nothing(all, entries, tallies)

  codes_give_positions(all)
  terms_agree(board, all, ranking, entries)
  counts_agree(all, board.seats, entries)
  sums_agree(all, board.categories, entries, board.free, tallies)
  prove every at, one in tallies {
    one.places + one.received - one.passed_on == one.filled + one.unfilled
  } by {
    transfers_balance(entries, all[at].code)
  }
}
