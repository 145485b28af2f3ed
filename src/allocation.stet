// Decides who gets which place in one round. It reads and saves nothing.
//
// Categories are known by their position in the program's list, which is the order in which someone
// is considered for them, so the open one is first. Candidates are known by their position in the
// ranking, best first.

pub data Category {
  places: Size,
  requires: List<Text>,        // The criteria that a candidate has to meet, all of them.
  passes_to: List<Size> = [],  // The categories that its unused places are offered to, in order.
}

pub data Candidate {
  verified: List<Text>,  // The criteria that they've been found to meet.
  is_placed_elsewhere: Bool = false,
}

// A seat is won in `category`, and uses one of `origin`'s places. They differ if it was passed on.
pub data Seat { category: Size, origin: Size }

pub data Allocation {
  seats: List<Seat?>,   // One for each candidate.
  unfilled: List<Int>,  // How many of each category's places nobody holds.
}

pub fn Candidate.meets(self, requires: [Text]) -> Bool {
  requires.all(criterion => @verified.has(criterion))
}

fn Candidate.competes_in(self, category: Category) -> Bool {
  not @is_placed_elsewhere and @meets(category.requires)
}

// `held` has each candidate's seat from earlier rounds.
//
// A free place goes to the best ranked candidate who competes in its category, and has no seat
// there or in an earlier one. If they had a seat in a later one, that place is free again.
//
// A place that nobody would take is passed to the first category on its list that has someone
// waiting. There too it goes by rank, so it may go to someone who then frees a later category's.
pub fn allocate(categories: [Category], candidates: [Candidate], held: [Seat?]) -> Allocation {
  require held.size == candidates.size

  var board = Board.new(categories, candidates, held)
  board.give_back_borrowed()
  loop {
    board.advance()
    board.fill(board.next_place() else break)
  }

  Allocation { seats: board.seats, unfilled: board.free }
}

// A round in progress. Seats only ever improve, so each category goes down the ranking just once.
type Board {
  categories: [Category],
  candidates: [Candidate],
  seats: List<Seat?>,
  free: List<Int>,
  next_taker: List<Size>,    // For each category, nobody above this position would take its place.
  next_waiting: List<Size>,  // And nobody above this one is waiting for it, with no seat at all.
}

fn Board.new(categories: [Category], candidates: [Candidate], held: [Seat?]) -> Board {
  free = List.filled_by(categories.size, at => {
    categories[at].places - held.count(seat => seat?.origin == at)
  })

  Board {
    categories,
    candidates,
    seats: copy held,
    free,
    next_taker: List.filled(categories.size, 0),
    next_waiting: List.filled(categories.size, 0),
  }
}

fn Board.would_take(self, who: Size, category: Size) -> Bool {
  if @seats[who] is some(seat) and seat.category <= category { return false }
  @candidates[who].competes_in(@categories[category])
}

fn Board.is_waiting(self, who: Size, category: Size) -> Bool {
  @seats[who] is none and @candidates[who].competes_in(@categories[category])
}

// Moves each category's two positions on to the next such candidate, or else to the end.
fn Board.advance(edit self) {
  for category in 0..@categories.size {
    while @has_taker(category) and not @would_take(@next_taker[category], category) {
      @next_taker[category] += 1
    }

    while @has_waiting(category) and not @is_waiting(@next_waiting[category], category) {
      @next_waiting[category] += 1
    }
  }
}

fn Board.has_taker(self, category: Size) -> Bool { @next_taker[category] < @seats.size }
fn Board.has_waiting(self, category: Size) -> Bool { @next_waiting[category] < @seats.size }

// Nothing is passed on while any category can use a place of its own.
fn Board.next_place(self) -> Seat? {
  for origin in 0..@categories.size {
    if @free[origin] > 0 and @has_taker(origin) { return Seat { category: origin, origin } }
  }

  for origin in 0..@categories.size {
    if @free[origin] == 0 { continue }
    for category in @categories[origin].passes_to {
      if @has_waiting(category) { return Seat { category, origin } }
    }
  }

  none
}

fn Board.fill(edit self, seat: Seat) {
  who = @next_taker[seat.category]
  has_moved = @seats[who] is not none
  @assign(who, seat)
  if has_moved { @give_back_borrowed() }
}

// A category with a free place of its own has no need of another's. So a holder of one is moved to
// the free place, and the borrowed one goes back to the head of its own list.
fn Board.give_back_borrowed(edit self) {
  while @seats.find_last_where(seat => @can_give_back(seat)) is some(who) {
    category = @seats[who]?.category else panic("only a seat can be given back")
    @assign(who, Seat { category, origin: category })
  }
}

fn Board.can_give_back(self, seat: Seat?) -> Bool {
  seat is some(taken) and taken.origin != taken.category and @free[taken.category] > 0
}

fn Board.assign(edit self, who: Size, seat: Seat) {
  if @seats[who] is some(left) { @free[left.origin] += 1 }
  @seats[who] = seat
  @free[seat.origin] -= 1
}
