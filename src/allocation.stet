// Decides who gets which place in one round. It reads and saves nothing.
//
// Categories are known by their position in the program's list, which is the order in which someone
// is considered for them, so the open one is first. Candidates are known by their position in the
// ranking, best first.

part allocation_rules

// A `setups.Category` as a board knows it, with positions in place of codes.
pub data BoardCategory {
  places: Size,
  requires: List<Text>,        // The criteria that a candidate has to meet, all of them.
  passes_to: List<Size> = [],  // The categories that its unused places are offered to, in order.
}

pub data Candidate {
  verified: List<Text>,               // The criteria that they've been found to meet.
  is_placed_elsewhere: Bool = false,  // They have a place that they prefer.
}

// A seat is won in `category`, and uses one of `origin`'s places. They differ if it was passed on.
pub data Seat { category: Size, origin: Size }

pub fn Candidate.meets(self, requires: [Text]) -> Bool {
  requires.all(criterion => @verified.has(criterion))
}

fn Candidate.competes_in(self, category: BoardCategory) -> Bool {
  not @is_placed_elsewhere and @meets(category.requires)
}

// A round in progress. Seats only ever improve, until their holders leave for another program, so
// each category goes down the ranking just once.
pub type Board {
  pub readonly categories: List<BoardCategory>,
  pub readonly candidates: List<Candidate>,
  pub readonly held: List<Seat?>,  // The seats from earlier rounds, of those who haven't left.
  pub readonly seats: List<Seat?>,
  pub readonly free: List<Int>,  // How many of each category's places nobody holds.
  next_taker: List<Size>,  // For each category, nobody above this position would take its place.
  next_waiting: List<Size>,  // And nobody above this one is waiting for it, with no seat at all.
  // Who was seated in each on another's place. They may have moved since.
  borrowers: List<List<Size>>,
  // Those of them whose place may have to be called back, with the next to go at the end. A place
  // that's lent in this round never is, since nobody was waiting for it.
  to_call_back: List<List<Size>>,
}
  claim @seats.size == @candidates.size
    and @next_taker.size == @next_waiting.size == @to_call_back.size == @categories.size
  claim every one in @categories { one.passes_to.all(next => next < @categories.size) }
  claim keeps_seats(@held, @seats)
  claim goes_by_rank(@categories, @candidates, @held, @seats)
  claim passes_in_order(@categories, @candidates, @held, @seats)
  claim calls_back_first(@categories, @candidates, @held, @seats)
  claim adds_up(@categories, @seats, @free)
  claim every at in 0..@categories.size {
    serves_first(@categories, @candidates, @seats, at, @next_taker[at])
      and seats_first(@categories, @candidates, @seats, at, @next_waiting[at])
  }

  // Every borrowed place that someone is waiting for is still to be called back.
  claim every who in 0..@seats.size {
    if @seats[who] is some(seat) and seat.origin != seat.category {
      seat.category < @categories.size
        and (@to_call_back[seat.category].has(who)
          or seats_first(@categories, @candidates, @seats, seat.origin, @seats.size))
    }
  }

// Each step of a round lowers this, so the round ends.
spec fn Board.room_to_improve(self) -> Int {
  claim result >= 0

  @seats.sum(seat => seat?.category else @categories.size) + @to_call_back.sum(list => list.size)
}

pub fn Board.new(categories: [BoardCategory], candidates: [Candidate], held: [Seat?]) -> Board {
  require held.size == candidates.size
  require every at, category in categories {
    held.count(seat => seat?.origin == at) <= category.places
      and category.passes_to.all(next => next < categories.size)
  }

  var free = categories.map(category => Int(category.places))
  var borrowers = List.filled(categories.size, List<Size>())
  for who, seat in held {
    invariant held[..who].count(one => one is not none) + free.sum()
      == categories.sum(one => one.places)
    invariant every at in 0..categories.size {
      held[..who].count(one => one?.origin == at) + free[at] == categories[at].places
    }

    invariant borrowers.size == categories.size and every done in 0..who {
      if held[done] is some(lent) and lent.origin != lent.category {
        lent.category < categories.size and borrowers[lent.category].has(done)
      }
    }

    taken = seat else continue
    free[taken.origin] -= 1
    if taken.origin != taken.category { borrowers[taken.category].push(who) }
  }

  // The earliest lender's places go first, and of those, the lowest ranked holder's.
  to_call_back = borrowers.map(list => list.sorted_by(who => -lent_seat(held, who).origin))
  Board {
    categories,
    candidates,
    held,
    seats: copy held,
    free,
    next_taker: List.filled(categories.size, 0),
    next_waiting: List.filled(categories.size, 0),
    borrowers,
    to_call_back,
  }
}

// It has the same categories and people, and each has the same earlier seat unless they sit out.
pub spec fn Board.follows(self, start: Board) -> Bool {
  @categories == start.categories
    and @candidates.size == @held.size == start.candidates.size == start.held.size
    and every who, candidate in @candidates {
      candidate.verified == start.candidates[who].verified
        and (candidate.is_placed_elsewhere
          or (not start.candidates[who].is_placed_elsewhere and @held[who] == start.held[who]))
    }
}

pub spec fn Board.is_settled(self) -> Bool {
  wastes_nothing(@categories, @candidates, @seats, @free)
}

// Gives out every place that it can. Returns those who had no seat, and now have one.
//
// A free place goes to the best ranked candidate who competes in its category, and has no seat
// there or in an earlier one. If they had a seat in a later one, that place is free again.
//
// A place that nobody would take is passed to the first category on its list that has someone
// waiting. There too it goes by rank, so it may go to someone who then frees a later category's.
//
// But if the place's category has borrowed one that someone is waiting for, that one is called
// back: its holder takes over the free place, and it goes home to be given out.
//
// The rules of who gets which place are `Board`'s own claims, which hold after every method.
pub fn Board.settle(edit self) -> List<Size> {
  claim terminates
  claim @categories == old @categories and @candidates == old @candidates and @held == old @held
  claim @is_settled()

  var seated = List<Size>()
  loop {
    invariant @categories == old @categories
      and @candidates == old @candidates
      and @held == old @held
    decreases @room_to_improve()

    @advance()
    @drop_unwanted_calls()
    @give_back_borrowed()
    seat = @next_place() else break
    who = @next_for(seat.category)
    if @seats[who] is none { seated.push(who) }
    @fill(seat)
  }

  seated
}

// They have a place that they prefer, so they stop competing, and any seat of theirs is free again.
pub fn Board.sit_out(edit self, who: Size) {
  claim @follows(old self)

  if @seats[who] is some(left) { @free[left.origin] += 1 }
  @seats[who] = none
  @held[who] = none
  @candidates[who].is_placed_elsewhere = true
}

// For each candidate, whether someone below them is new to a category whose criteria they meet.
pub fn Board.passed_over(self) -> List<Bool> {
  var last_new = List<Size>.filled(@categories.size, 0)
  for who, seat in @seats {
    if seat is some(won) and @held[who]?.category != won.category { last_new[won.category] = who }
  }

  List.filled_by(@seats.size, who => any at, category in @categories {
    who < last_new[at] and @candidates[who].meets(category.requires)
  })
}

fn lent_seat(seats: [Seat?], borrower: Size) -> Seat {
  seats[borrower] else panic("a borrower has a seat")
}

fn Board.would_take(self, who: Size, category: Size) -> Bool {
  if @seats[who] is some(seat) and seat.category <= category { return false }
  @candidates[who].competes_in(@categories[category])
}

fn Board.is_waiting(self, who: Size, category: Size) -> Bool {
  @seats[who] is none and @candidates[who].competes_in(@categories[category])
}

// Moves each category's two positions on to the next such candidate, or else to the end.
fn Board.advance(edit self) {
  claim @is_advanced()

  for category in 0..@categories.size {
    while @has_taker(category) and not @would_take(@next_taker[category], category) {
      decreases @seats.size - @next_taker[category]

      @next_taker[category] += 1
    }

    while @has_waiting(category) and not @is_waiting(@next_waiting[category], category) {
      invariant every at in 0..category { @is_advanced_in(at) }
      decreases @seats.size - @next_waiting[category]

      @next_waiting[category] += 1
    }
  }
}

// Drops those who have moved, or whose lender has nobody waiting, until each category's next holder
// to call back is neither. Nobody starts to wait during a round, so they won't be wanted later.
fn Board.drop_unwanted_calls(edit self) {
  claim @has_calls_ready()
  claim @room_to_improve() <= (old self).room_to_improve()

  for category in 0..@categories.size {
    while @to_call_back[category].last() is some(who) and not @is_wanted_back(who, category) {
      invariant every at in 0..category { @has_call_ready(at) }
      decreases @to_call_back[category].size

      _ = @to_call_back[category].pop()
    }
  }
}

spec fn Board.has_calls_ready(self) -> Bool {
  every at in 0..@categories.size { @has_call_ready(at) }
}

spec fn Board.has_call_ready(self, category: Int) -> Bool {
  if not (0 <= category < @categories.size) { return false }
  who = @to_call_back[category].last() else return true
  who < @seats.size
    and @seats[who] is some(seat)
    and seat.category == category
    and seat.origin < @categories.size
}

fn Board.is_wanted_back(self, who: Size, category: Size) -> Bool {
  @seats[who] is some(seat)
    and seat.category == category
    and seat.origin != category
    and @has_waiting(seat.origin)
}

spec fn Board.is_advanced(self) -> Bool {
  every at in 0..@categories.size { @is_advanced_in(at) }
}

spec fn Board.is_advanced_in(self, category: Int) -> Bool {
  if not (0 <= category < @categories.size) { return false }
  (taker, waiter, wanted) = (@next_taker[category], @next_waiting[category], @categories[category])
  (taker == @seats.size
      or (qualifies(@candidates[taker], wanted) and not is_served(@seats[taker], category)))
    and (waiter == @seats.size
      or (qualifies(@candidates[waiter], wanted) and @seats[waiter] is none))
}

fn Board.has_taker(self, category: Size) -> Bool { @next_taker[category] < @seats.size }
fn Board.has_waiting(self, category: Size) -> Bool { @next_waiting[category] < @seats.size }
fn Board.owes_place(self, category: Size) -> Bool { not @to_call_back[category].is_empty() }

// Of the places that their borrowers could replace with one of their own, the earliest lender's.
fn Board.next_call(self) -> Seat? {
  proved require @has_calls_ready()
  claim @is_call_among(result, @categories.size)

  var first: Seat? = none
  for category, list in @to_call_back {
    if @free[category] == 0 { continue }
    lent = lent_seat(@seats, list.last() else continue)
    if first is some(other) and other.origin <= lent.origin { continue }
    first = lent
  }

  first
}

// It's a call that one of the first `count` categories can answer, or none if they can't.
spec fn Board.is_call_among(self, call: Seat?, count: Int) -> Bool {
  if count > @categories.size { return false }
  lent = call else return every at in 0..count { @free[at] == 0 or not @owes_place(at) }
  lent.origin < @categories.size
    and lent.category < count
    and @free[lent.category] > 0
    and @owes_place(lent.category)
}

// Nothing is passed on while any category can use a place of its own. A place is called back in its
// lender's turn, so not for someone whom a free place there or in an earlier category would seat.
fn Board.next_place(self) -> Seat? {
  proved require @is_advanced() and @has_calls_ready()
  claim if result is some(seat) {
    @can_use(seat)
      and seat.category < @categories.size
      and (@has_taker(seat.category) or @owes_place(seat.category))
  }

  claim if result is none { wastes_nothing(@categories, @candidates, @seats, @free) }

  call = @next_call()
  for origin in 0..@categories.size {
    invariant every at in 0..origin { @free[at] == 0 or not @has_taker(at) or @owes_place(at) }
    invariant if call is some(lent) { origin <= lent.origin }

    if @free[origin] > 0 and @has_taker(origin) and not @owes_place(origin) {
      return Seat { category: origin, origin }
    }

    if call is some(lent) and lent.origin == origin {
      return Seat { category: lent.category, origin: lent.category }
    }
  }

  for origin in 0..@categories.size {
    if @free[origin] == 0 { continue }
    for category in @categories[origin].passes_to {
      if @has_waiting(category) { return Seat { category, origin } }
    }
  }

  none
}

spec fn Board.can_use(self, seat: Seat) -> Bool {
  seat.origin < @free.size
    and @free[seat.origin] > 0
    and (seat.origin == seat.category or is_next_in_line(@categories, @candidates, @seats, seat))
}

// If the category owes a place, that one's holder takes its next seat, which sends it home.
fn Board.next_for(self, category: Size) -> Size {
  @to_call_back[category].last() else @next_taker[category]
}

fn Board.fill(edit self, seat: Seat) {
  proved require @is_advanced() and @has_calls_ready() and @can_use(seat)
  proved require seat.category < @categories.size
  proved require @has_taker(seat.category) or @owes_place(seat.category)
  claim @room_to_improve() < (old self).room_to_improve()

  who = @next_for(seat.category)
  @assign(who, seat)
  _ = @to_call_back[seat.category].pop()
  if seat.origin != seat.category { @borrowers[seat.category].push(who) }
}

// A category with a free place of its own has no need of another's. So a holder of one is moved to
// the free place, and the borrowed one goes back to the head of its own list. Any that someone
// is waiting for are called back first.
fn Board.give_back_borrowed(edit self) {
  proved require @is_advanced() and @has_calls_ready()
  claim @is_advanced() and @has_calls_ready()
  claim @room_to_improve() == (old self).room_to_improve()

  while @next_to_give_back() is some(category) {
    invariant @is_advanced() and @has_calls_ready()
    invariant @room_to_improve() == (old self).room_to_improve()
    decreases @borrowers.sum(list => list.size)

    who = @borrowers[category].pop() else panic("the category has a borrower")
    if @seats[who]?.category == category { @assign(who, Seat { category, origin: category }) }
  }
}

fn Board.next_to_give_back(self) -> Size? {
  for category, list in @borrowers {
    if @free[category] > 0 and not list.is_empty() and not @owes_place(category) { return category }
  }

  none
}

fn Board.assign(edit self, who: Size, seat: Seat) {
  proved require who < @seats.size and @can_use(seat)
  proved require @seats[who]?.category == seat.category
    or (serves_first(@categories, @candidates, @seats, seat.category, who)
      and qualifies(@candidates[who], @categories[seat.category])
      and not is_served(@seats[who], seat.category)
      and not @owes_place(seat.category))

  if @seats[who] is some(left) { @free[left.origin] += 1 }
  @seats[who] = seat
  @free[seat.origin] -= 1
}
