// What a `Board` is proved to keep. None of this runs, and it calls nothing of the code's.
part of allocation

pub spec fn qualifies(candidate: Candidate, category: BoardCategory) -> Bool {
  not candidate.is_placed_elsewhere
    and every criterion in category.requires { candidate.verified.has(criterion) }
}

// They have a seat in this category, or in one that they're considered for before it.
pub spec fn is_served(seat: Seat?, category: Int) -> Bool {
  seat is some(taken) and taken.category <= category
}

// Everyone among the first `count` who qualifies for the category is served.
pub spec fn serves_first(
  categories: [BoardCategory],
  candidates: [Candidate],
  seats: [Seat?],
  category: Int,
  count: Int,
) -> Bool {
  0 <= category < categories.size
    and count <= seats.size == candidates.size
    and every who in 0..count {
      if qualifies(candidates[who], categories[category]) { is_served(seats[who], category) }
    }
}

// Everyone among the first `count` who qualifies for the category has a seat somewhere.
pub spec fn seats_first(
  categories: [BoardCategory],
  candidates: [Candidate],
  seats: [Seat?],
  category: Int,
  count: Int,
) -> Bool {
  0 <= category < categories.size
    and count <= seats.size == candidates.size
    and every who in 0..count {
      if qualifies(candidates[who], categories[category]) { seats[who] is not none }
    }
}

// Nobody loses their seat, or is moved to a later category.
pub spec fn keeps_seats(held: [Seat?], seats: [Seat?]) -> Bool {
  seats.size == held.size and every who in 0..seats.size {
    if held[who] is some(seat) { is_served(seats[who], seat.category) }
  }
}

// Whoever is new to a category qualifies for it, and nobody above them was passed over.
pub spec fn goes_by_rank(
  categories: [BoardCategory],
  candidates: [Candidate],
  held: [Seat?],
  seats: [Seat?],
) -> Bool {
  seats.size == held.size and every who in 0..seats.size {
    if seats[who] is some(seat) and held[who]?.category != seat.category {
      serves_first(categories, candidates, seats, seat.category, who)
        and qualifies(candidates[who], categories[seat.category])
    }
  }
}

// A place is only passed on if its own category has no use for it, and then to the first on its
// list that does.
pub spec fn passes_in_order(
  categories: [BoardCategory],
  candidates: [Candidate],
  held: [Seat?],
  seats: [Seat?],
) -> Bool {
  seats.size == held.size and every who in 0..seats.size {
    if seats[who] is some(seat) and seat.origin != seat.category and seats[who] != held[who] {
      is_next_in_line(categories, candidates, seats, seat)
    }
  }
}

pub spec fn is_next_in_line(
  categories: [BoardCategory],
  candidates: [Candidate],
  seats: [Seat?],
  seat: Seat,
) -> Bool {
  if not serves_first(categories, candidates, seats, seat.origin, seats.size) { return false }
  list = categories[seat.origin].passes_to
  position = list.find(seat.category) else return false
  every earlier in 0..position {
    seats_first(categories, candidates, seats, list[earlier], seats.size)
  }
}

// Nobody is new to a category that still has a place which someone is waiting for.
pub spec fn calls_back_first(
  categories: [BoardCategory],
  candidates: [Candidate],
  held: [Seat?],
  seats: [Seat?],
) -> Bool {
  seats.size == held.size and every who in 0..seats.size {
    if seats[who] is some(seat) and held[who]?.category != seat.category {
      owes_nothing(categories, candidates, seats, seat.category)
    }
  }
}

// Nobody is waiting for any of the places that the category has borrowed.
pub spec fn owes_nothing(
  categories: [BoardCategory],
  candidates: [Candidate],
  seats: [Seat?],
  category: Int,
) -> Bool {
  every who in 0..seats.size {
    if seats[who] is some(seat) and seat.category == category and seat.origin != category {
      seats_first(categories, candidates, seats, seat.origin, seats.size)
    }
  }
}

// Each place is either held or unfilled, for each category and for the whole program.
pub spec fn adds_up(categories: [BoardCategory], seats: [Seat?], unfilled: [Int]) -> Bool {
  unfilled.size == categories.size
    and seats.count(seat => seat is not none) + unfilled.sum() == categories.sum(one => one.places)
    and every at in 0..categories.size {
      unfilled[at] >= 0
        and seats.count(seat => seat?.origin == at) + unfilled[at] == categories[at].places
    }
}

// A place is only left unfilled if neither its own category nor any on its list has a use for it.
pub spec fn wastes_nothing(
  categories: [BoardCategory],
  candidates: [Candidate],
  seats: [Seat?],
  unfilled: [Int],
) -> Bool {
  unfilled.size == categories.size and every at in 0..categories.size {
    if unfilled[at] > 0 {
      serves_first(categories, candidates, seats, at, seats.size)
        and every next in categories[at].passes_to {
          seats_first(categories, candidates, seats, next, seats.size)
        }
    }
  }
}
