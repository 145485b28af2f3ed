// What a matching keeps to. None of this runs, and it calls nothing of the code's.
part of matching

// The first is listed, and the second is further down the list or isn't on it.
pub spec fn is_above(first: Bid, second: Bid) -> Bool {
  first.choice is some(own) and own < (second.choice else own + 1)
}

// They have a seat just if this is their one place, and sit out just if they have another that they
// haven't listed this above.
pub spec fn stands_by(bid: Bid, board: Board, who: Int, places: Places) -> Bool {
  place = places.get(bid.applicant_id)
  0 <= who < board.seats.size == board.candidates.size
    and (board.seats[who] is not none) == (place == bid)
    and board.candidates[who].is_placed_elsewhere
      == (place is some(other) and other != bid and not is_above(bid, other))
}

// A holder keeps their place, or gets one that they listed above it.
pub spec fn only_moves_up(held: Places, places: Places) -> Bool {
  every id, was in held {
    places.get(id) is some(now) and (now == was or is_above(now, was))
  }
}

// Each place is the one that they held, or is for an application of theirs in the round.
spec fn are_real(pools: [Pool], held: Places, places: Places) -> Bool {
  every id, place in places {
    held.get(id) == place
      or (place.applicant_id == id and any pool in pools { pool.bids.has(place) })
  }
}

spec fn follow(boards: [Board], pools: [Pool]) -> Bool {
  boards.size == pools.size and every at, pool in pools { boards[at].follows(pool.board) }
}
