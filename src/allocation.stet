// Decides who gets which place in one round. It reads and saves nothing.
//
// Categories are known by their position in the program's list, which is the order in which someone
// is considered for them, so the open one is first. Candidates are known by their position in the
// ranking, best first.

pub data Category {
  places: Size,
  requires: List<Text>,  // The criteria that a candidate has to meet, all of them.
}

pub data Candidate {
  verified: List<Text>,  // The criteria that they've been found to meet.
  is_placed_elsewhere: Bool = false,
}

pub data Seat { category: Size }

pub data Allocation {
  seats: List<Seat?>,   // One for each candidate.
  unfilled: List<Int>,  // How many of each category's places nobody holds.
}

pub fn Candidate.meets(self, requires: [Text]) -> Bool {
  requires.all(criterion => @verified.has(criterion))
}

fn Candidate.competes_in(self, category: Category) -> Bool {
  not @is_placed_elsewhere and @meets(category.requires)
}

// `held` has each candidate's seat from earlier rounds.
//
// A free place goes to the best ranked candidate who competes in its category, and has no seat
// there or in an earlier one. If they had a seat in a later one, that place is free again.
pub fn allocate(categories: [Category], candidates: [Candidate], held: [Seat?]) -> Allocation {
  require held.size == candidates.size

  var board = Board.new(categories, candidates, held)
  loop {
    board.advance()
    board.fill(board.next_place() else break)
  }

  Allocation { seats: board.seats, unfilled: board.free }
}

// A round in progress. Seats only ever improve, so each category goes down the ranking just once.
type Board {
  categories: [Category],
  candidates: [Candidate],
  seats: List<Seat?>,
  free: List<Int>,
  next_taker: List<Size>,  // For each category, nobody above this position would take its place.
}

fn Board.new(categories: [Category], candidates: [Candidate], held: [Seat?]) -> Board {
  free = List.filled_by(categories.size, at => {
    categories[at].places - held.count(seat => seat?.category == at)
  })

  Board {
    categories,
    candidates,
    seats: copy held,
    free,
    next_taker: List.filled(categories.size, 0),
  }
}

fn Board.would_take(self, who: Size, category: Size) -> Bool {
  if @seats[who] is some(seat) and seat.category <= category { return false }
  @candidates[who].competes_in(@categories[category])
}

// Moves each category's position on to a candidate who would take its place, or else to the end.
fn Board.advance(edit self) {
  for category in 0..@categories.size {
    while @has_taker(category) and not @would_take(@next_taker[category], category) {
      @next_taker[category] += 1
    }
  }
}

fn Board.has_taker(self, category: Size) -> Bool { @next_taker[category] < @seats.size }

fn Board.next_place(self) -> Seat? {
  for category in 0..@categories.size {
    if @free[category] > 0 and @has_taker(category) { return Seat { category } }
  }

  none
}

fn Board.fill(edit self, seat: Seat) {
  who = @next_taker[seat.category]
  if @seats[who] is some(left) { @free[left.category] += 1 }
  @seats[who] = seat
  @free[seat.category] -= 1
}
