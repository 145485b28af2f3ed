// Carries what's proved of a `Board`, which knows categories by position, over to their codes.
part of results

// The two codes name the seat's category and its origin.
spec fn names_seat(categories: [Category], seat: Seat?, category: Text?, origin: Text?) -> Bool {
  taken = seat else return category is none and origin is none
  taken.category < categories.size
    and taken.origin < categories.size
    and category == categories[taken.category].code
    and origin == categories[taken.origin].code
}

spec fn is_entry_for(
  categories: [Category],
  entrant: Entrant,
  who: Int,
  board: Board,
  entry: Entry,
) -> Bool {
  0 <= who < board.seats.size == board.candidates.size
    and entry.application_id == entrant.application_id
    and entry.rank == who + 1
    and entry.score == entrant.score
    and entry.verified == entrant.verified
    and names_seat(categories, board.seats[who], entry.category, entry.origin)
    and (entry.outcome is :placed_elsewhere)
      == (board.seats[who] is none and board.candidates[who].is_placed_elsewhere)
}

spec fn are_list_lengths(categories: [Category], entries: [Entry], lengths: [Int]) -> Bool {
  lengths.size == categories.size and every at, category in categories {
    lengths[at] == entries.count(entry => waits_for(entry, category))
  }
}

// The board is of these categories and this ranking, though some may have left their places.
spec fn is_board_of(board: Board, categories: [Category], ranking: [Entrant]) -> Bool {
  board.categories.size == categories.size
    and ranking.size == board.candidates.size == board.held.size == board.seats.size
    and (every at, category in categories {
      setups.stands_for(board.categories[at], category, categories)
    })
    and every who, entrant in ranking {
      board.candidates[who].verified == entrant.verified
        and if board.candidates[who].is_placed_elsewhere {
          board.seats[who] is none
        } else {
          names_seat(categories, board.held[who], entrant.category, entrant.origin)
        }
    }
}

// And the entries show its seats.
spec fn matches(
  board: Board,
  categories: [Category],
  ranking: [Entrant],
  entries: [Entry],
) -> Bool {
  setups.has_distinct_codes(categories)
    and is_board_of(board, categories, ranking)
    and entries.size == ranking.size
    and every who, entrant in ranking {
      is_entry_for(categories, entrant, who, board, entries[who])
    }
}

proof fn codes_give_positions(categories: [Category]) {
  require setups.has_distinct_codes(categories)
  claim position(categories, none) == categories.size
  claim every at, category in categories { position(categories, category.code) == at }
}

proof fn terms_agree(board: Board, categories: [Category], ranking: [Entrant], entries: [Entry]) {
  require matches(board, categories, ranking, entries)
  claim every who, entry in entries {
    every at, category in categories {
      competes(entry, category) == allocation.qualifies(board.candidates[who], board.categories[at])
    }
  }

  claim every who, entry in entries {
    position(categories, entry.category) == (board.seats[who]?.category else categories.size)
      and position(categories, entry.origin) == (board.seats[who]?.origin else categories.size)
      and (board.candidates[who].is_placed_elsewhere
        or position(categories, ranking[who].category)
          == (board.held[who]?.category else categories.size))
  }
}

proof fn line_carries_over(
  board: Board,
  categories: [Category],
  ranking: [Entrant],
  entries: [Entry],
  seat: Seat,
) {
  require matches(board, categories, ranking, entries) and seat.category < categories.size
  require allocation.is_next_in_line(board.categories, board.candidates, board.seats, seat)
  claim is_next_in_line(categories, entries, seat.origin, categories[seat.category].code)

  terms_agree(board, categories, ranking, entries)
  (codes, list) = (categories[seat.origin].passes_to, board.categories[seat.origin].passes_to)
  prove every turn, next in codes { position(categories, next) == list[turn] }
}

proof fn rules_carry_over(
  board: Board,
  categories: [Category],
  ranking: [Entrant],
  entries: [Entry],
) {
  require matches(board, categories, ranking, entries)
  claim records_everyone(categories, ranking, entries)
    and keeps_places(categories, ranking, entries)
  claim goes_by_rank(categories, ranking, entries)
  claim passes_in_order(categories, ranking, entries)
  claim calls_back_first(categories, ranking, entries)

  terms_agree(board, categories, ranking, entries)
  prove every who, entry in entries {
    if board.seats[who] is some(seat) and seat.origin != seat.category and board.held[who] != seat {
      is_next_in_line(categories, entries, seat.origin, entry.category)
    }
  } by {
    if board.seats[who] is some(seat) and seat.origin != seat.category and board.held[who] != seat {
      line_carries_over(board, categories, ranking, entries, seat)
    }
  }
}

// Each seat is counted once among its category's entries, and once among its origin's.
proof fn counts_agree(categories: [Category], seats: [Seat?], entries: [Entry]) {
  require setups.has_distinct_codes(categories) and seats.size == entries.size
  require every who, entry in entries {
    names_seat(categories, seats[who], entry.category, entry.origin)
  }

  claim every at, category in categories {
    entries.count(entry => entry.origin == category.code) == seats.count(seat => seat?.origin == at)
  }

  claim categories.sum(category => entries.count(entry => entry.category == category.code))
    == seats.count(seat => seat is not none)

  if entries.size > 0 {
    last = entries.size - 1
    counts_agree(categories, seats[..last], entries[..last])
  }
}

proof fn transfers_balance(entries: [Entry], code: Text) {
  claim entries.count(entry => entry.origin == code)
      + entries.count(entry => entry.category == code and entry.origin != code)
      - entries.count(entry => entry.origin == code and entry.category != code)
    == entries.count(entry => entry.category == code)

  if entries.size > 0 { transfers_balance(entries[..entries.size - 1], code) }
}

proof fn sums_agree(
  categories: [Category],
  on_board: [BoardCategory],
  entries: [Entry],
  unfilled: [Int],
  tallies: [Tally],
) {
  require categories.size == on_board.size == unfilled.size == tallies.size
  require every at, category in categories {
    on_board[at].places == category.places
      and tallies[at].unfilled == unfilled[at]
      and tallies[at].filled == entries.count(entry => entry.category == category.code)
  }

  claim on_board.sum(one => one.places) == categories.sum(category => category.places)
  claim tallies.sum(one => one.filled + one.unfilled)
    == categories.sum(category => entries.count(entry => entry.category == category.code))
      + unfilled.sum()

  if categories.size > 0 {
    last = categories.size - 1
    sums_agree(categories[..last], on_board[..last], entries, unfilled[..last], tallies[..last])
  }
}

proof fn totals_carry_over(
  board: Board,
  categories: [Category],
  ranking: [Entrant],
  entries: [Entry],
  tallies: [Tally],
) {
  require matches(board, categories, ranking, entries)
    and tallies_entries(categories, entries, tallies)
  require board.is_settled()
  require every at, one in tallies { one.unfilled == board.free[at] }
  claim adds_up(categories, tallies)
  claim wastes_nothing(categories, entries, tallies)

  codes_give_positions(categories)
  terms_agree(board, categories, ranking, entries)
  counts_agree(categories, board.seats, entries)
  sums_agree(categories, board.categories, entries, board.free, tallies)
  prove every at, one in tallies {
    one.places + one.received - one.passed_on == one.filled + one.unfilled
  } by {
    transfers_balance(entries, categories[at].code)
  }
}
