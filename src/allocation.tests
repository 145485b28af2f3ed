// A candidate is written as the letters of their criteria, and the outcome as the position of each
// one's category, or "-" if they have no seat. "0<2" is a seat in 0 that uses one of 2's places.
import ./boards { category, letters }

fn ranking(criteria: [Str]) -> List<Candidate> {
  criteria.map(each_one => Candidate { verified: letters(each_one) })
}

data Allocation { seats: List<Seat?>, unfilled: List<Int> }

// A round that nobody leaves.
fn allocate(categories: [BoardCategory], candidates: [Candidate], held: [Seat?]) -> Allocation {
  var board = Board.new(categories, candidates, held)
  _ = board.settle()
  Allocation { seats: board.seats, unfilled: board.free }
}

fn first_round(categories: [BoardCategory], candidates: [Candidate]) -> Allocation {
  allocate(categories, candidates, List<Seat?>.filled(candidates.size, none))
}

fn shown(allocation: Allocation) -> Text {
  allocation.seats
    .map(seat => match seat {
      none => "-"
      some(taken) if taken.origin == taken.category => "{taken.category}"
      some(taken) => "{taken.category}<{taken.origin}"
    })
    .join(" ")
}

test "someone who wins an open place leaves the reserved one to the next" {
  categories = [category(1), category(1, "s")]
  expect shown(first_round(categories, ranking(["s", "", "s", "s"]))) == "0 - 1 -"
}

test "a reserved place takes all of its criteria, and categories are tried in order" {
  categories = [category(0), category(1, "s"), category(2, "si")]
  allocation = first_round(categories, ranking(["i", "si", "s", "si"]))
  expect shown(allocation) == "- 1 - 2" and allocation.unfilled == [0, 0, 1]
}

test "someone with a place in another program sits the round out" {
  candidates = [Candidate { verified: [], is_placed_elsewhere: true }, Candidate { verified: [] }]
  expect shown(first_round([category(1)], candidates)) == "- 0"
}

test "a vacant open place goes to a reserved place's holder, whose own is offered again" {
  held: List<Seat?> = [Seat { category: 1, origin: 1 }, none, none]
  expect shown(allocate([category(1), category(1, "s")], ranking(["s", "", "s"]), held)) == "0 - 1"
}

test "a holder isn't put out by someone better ranked" {
  held: List<Seat?> = [none, Seat { category: 1, origin: 1 }]
  expect shown(allocate([category(0), category(1, "s")], ranking(["s", "s"]), held)) == "- 1"
}

test "a round with nobody in it fills nothing" {
  expect first_round([category(2), category(1, "s")], []).unfilled == [2, 1]
}

test "an unused place goes to the first category on its list with someone waiting" {
  categories = [category(0), category(0, "s"), category(0, "i"), category(2, "d", [2, 1, 0])]
  expect shown(first_round(categories, ranking(["", "s", "i"]))) == "- 1<3 2<3"
  expect shown(first_round(categories, ranking(["", "s", "d"]))) == "- 1<3 3"
  expect shown(first_round(categories, ranking(["", "s"]))) == "0<3 1<3"
}

test "a place stays unfilled if nobody on its list is waiting, even if the lists form a circle" {
  categories = [category(1), category(1, "s", [2]), category(1, "i", [1])]
  allocation = first_round(categories, ranking(["", ""]))
  expect shown(allocation) == "0 -" and allocation.unfilled == [0, 1, 1]
}

test "a place that becomes open goes by rank, even to someone who had won a reserved one" {
  categories = [category(0), category(1, "s", [0]), category(1, "d", [0])]
  expect shown(first_round(categories, ranking(["s", "", "s"]))) == "0<2 - 1"
}

test "if two categories have a place to pass on, the earlier one goes first" {
  categories = [category(0), category(0, "s"), category(1, "i", [1, 0]), category(1, "d", [1])]
  allocation = first_round(categories, ranking(["s", ""]))
  expect shown(allocation) == "1<2 -" and allocation.unfilled == [0, 0, 0, 1]
}

test "nothing is passed on when everyone has a seat" {
  categories = [category(1), category(3, "s", [0])]
  expect shown(first_round(categories, ranking(["s", "s"]))) == "0 1"
}

test "a category gives back a borrowed place before it passes on one of its own" {
  categories = [category(1), category(1, "s", [0]), category(0, "i"), category(1, "d", [1, 2, 0])]
  held: List<Seat?> = [Seat { category: 0, origin: 0 }, none, Seat { category: 1, origin: 3 }, none]
  expect shown(allocate(categories, ranking(["", "", "s", "i"]), held)) == "0 - 1 2<3"
}

// Seats as `shown` writes them.
fn holding(text: Str) -> List<Seat?> {
  text.words().map(word => {
    (own, lender) = word.cut('<')
    Seat { category: Size(try own.to_int()), origin: Size(try (lender else own).to_int()) }
  })
}

test "only as many places are called back as people are waiting for" {
  categories = [category(2), category(2, "i", [3, 0]), category(1, "d", [0]), category(0, "s")]
  allocation =
    allocate(categories, ranking(["", "", "", "s", "d", "i"]), holding("0<1 0<1 0<2 - - -"))
  expect shown(allocation) == "0<1 0 0 - 2 1"
}

test "a place isn't called back for someone whom a free place of the lender's will seat" {
  categories = [category(1), category(2, "i", [3, 0]), category(1, "d", [0]), category(0, "s")]
  allocation = allocate(categories, ranking(["", "", "s", "d", "i"]), holding("0<1 0<2 - - -"))
  expect shown(allocation) == "0<1 0 - 2 1"
}

test "someone who waits for two lenders has one place called back" {
  categories = [
    category(2),
    category(1, "i", [0]),
    category(1, "d", [4, 0]),
    category(1, "q", [0]),
    category(0, "s"),
  ]
  allocation =
    allocate(categories, ranking(["", "", "", "s", "q", "id"]), holding("0<1 0<2 0<3 - - -"))
  expect shown(allocation) == "0 0<2 0 - 3 1"
}

test "a place is called back before a later category's vacancy is used" {
  categories = [category(1), category(1, "i", [0]), category(1, "d", [0]), category(1, "s")]
  allocation = allocate(categories, ranking(["", "", "", "is", "s"]), holding("0<1 0<2 - - -"))
  expect shown(allocation) == "0 0<2 - 1 3"
}

test "a place that went home goes by rank, even to someone who holds a later category's" {
  categories = [category(1), category(1, "i", [0]), category(1, "d", [0]), category(1, "s")]
  allocation = allocate(categories, ranking(["", "", "is", "i", "s"]), holding("0<1 0<2 3 - -"))
  expect shown(allocation) == "0 0<2 1 - 3"
}

test "a place that went home goes on home, if its category has borrowed one in turn" {
  categories = [category(1), category(1, "s", [0]), category(1, "d", [1])]
  allocation = allocate(categories, ranking(["", "s", "s", "d"]), holding("0<1 1<2 - -"))
  expect shown(allocation) == "0 1 - 2"
}

test "no place is called back for someone who has one, here or in another program" {
  categories = [category(1), category(1, "i", [0]), category(1, "d", [0]), category(1, "s")]
  var candidates = ranking(["", "", "", "is", "i"])
  candidates[4].is_placed_elsewhere = true
  expect shown(allocate(categories, candidates, holding("0<1 0<2 - 3 -"))) == "0<1 0 0<2 3 -"
}

test "a place isn't passed to a category with nobody waiting, just to call another back" {
  categories = [category(0), category(0, "s"), category(1, "i", [1]), category(1, "d", [1, 0])]
  expect shown(allocate(categories, ranking(["", "s", "i"]), holding("- 1<2 -"))) == "0<3 1<2 -"
}

test "the place of someone who leaves goes back to its own category, and is given out again" {
  categories = [category(1), category(0, "s"), category(1, "i", [1, 0])]
  var board = Board.new(categories, ranking(["", "s", "", ""]), holding("0 - - -"))
  expect board.settle() == [1] and board.seats == holding("0 1<2 - -")
  board.sit_out(1)
  expect board.settle() == [2] and board.seats == holding("0 - 0<2 -")
  board.sit_out(0)
  expect board.settle() == [3] and board.seats == holding("- - 0 0<2")
}

// With so few criteria and places, they often overlap and run out.
type Criterion = s | i | d
type Few = Int where 0 <= it <= 3
data Reserve { places: Few, requires: List<Criterion>, passes_to: List<Few> }

fn names(criteria: [Criterion]) -> List<Text> { criteria.map(criterion => "{criterion.name}") }

fn drawn_categories(open_places: Few, reserves: [Reserve]) -> List<BoardCategory> {
  [category(open_places)] + reserves.map(reserve => BoardCategory {
    places: reserve.places,
    requires: names(reserve.requires),
    passes_to: reserve.passes_to.map(at => Size(at)),
  })
}

// Each candidate in turn takes the first category with room that they qualify for.
fn plain_round(room: [Int], categories: [BoardCategory], candidates: [Candidate]) -> List<Size?> {
  var left = copy room, won = List<Size?>()
  for candidate in candidates {
    var found: Size? = none
    for at, each_one in categories {
      if left[at] > 0 and Set.of(candidate.verified).has_all(Set.of(each_one.requires)) {
        left[at] -= 1
        found = at
        break
      }
    }

    won.push(found)
  }

  won
}

test "a round ends as if its transfers had been made before it began" (
  open_places: Few,
  reserves: [Reserve; 3],
  people: List<List<Criterion>>,
) {
  categories = drawn_categories(open_places, reserves)
  candidates = people.map(met => Candidate { verified: names(met) })
  Allocation { seats, unfilled } = first_round(categories, candidates)
  room = List<Int>.filled_by(4, at => seats.count(seat => seat?.category == at) + unfilled[at])
  expect room.sum() == categories.sum(each_one => Int(each_one.places))
  expect seats.map(seat => seat?.category) == plain_round(room, categories, candidates)

  // A category only borrows once it has used all of its own places itself.
  for at, each_one in categories {
    if seats.any(seat => seat?.category == at and seat?.origin != at) {
      expect seats.count(seat => seat == Seat { category: at, origin: at }) == each_one.places
    }
  }
}

data Place { category: Few, origin: Few }
data Person { met: List<Criterion>, place: Place?, is_placed_elsewhere: Bool }

// Earlier rounds may have lent any place anywhere. The places that are drawn are the vacant ones.
test "a later round calls back the places that people wait for, in the order of their lenders" (
  open_places: Few,
  reserves: [Reserve; 3],
  people: [Person; 16],
) {
  held = people.map(one => one.place.map(it => Seat { category: it.category, origin: it.origin }))
  candidates = people.map(one => Candidate {
    verified: names(one.met),
    is_placed_elsewhere: one.is_placed_elsewhere and one.place is none,
  })

  var categories = drawn_categories(open_places, reserves)
  for seat in held.filter_map(one => one) { categories[seat.origin].places += 1 }
  Allocation { seats, unfilled } = allocate(categories, candidates, held)
  (was_wanted, is_wanted) =
    (wanted(categories, candidates, held), wanted(categories, candidates, seats))

  for lent in seats.filter_map(one => one) {
    (borrower, lender) = (lent.category, lent.origin)
    if lender == borrower or not is_wanted[lender] { continue }

    // Someone still waits for this place, so the borrower has had no vacancy for anything else.
    expect unfilled[borrower] == 0
    for who, seat in seats {
      if seat == held[who] { continue }
      expect seat?.origin != borrower or seat?.category == borrower
      if seat?.category == borrower {
        left = held[who] else panic("a newcomer was seated first")
        expect left.category == borrower and left.origin <= lender and was_wanted[left.origin]
      }
    }
  }

  // A holder is only moved to another's place to free one that someone was waiting for.
  for who, seat in seats {
    if held[who] is some(left) and seat?.category == left.category and seat != left {
      expect left.origin != left.category
      expect was_wanted[left.origin] or seat?.origin == left.category
    }
  }
}

test "those who leave before any place is given out might as well not have come" (
  open_places: Few,
  reserves: [Reserve; 3],
  people: [Person; 16],
) {
  var held =
    people.map(one => one.place.map(it => Seat { category: it.category, origin: it.origin }))
  var candidates = people.map(one => Candidate { verified: names(one.met) })
  var categories = drawn_categories(open_places, reserves)
  for seat in held.filter_map(one => one) { categories[seat.origin].places += 1 }

  var board = Board.new(categories, candidates, held)
  for who, one in people {
    if not one.is_placed_elsewhere { continue }
    board.sit_out(who)
    held[who] = none
    candidates[who].is_placed_elsewhere = true
  }

  _ = board.settle()
  expect board.seats == allocate(categories, candidates, held).seats
}

// Whether anyone is waiting, for each category.
fn wanted(categories: [BoardCategory], candidates: [Candidate], seats: [Seat?]) -> List<Bool> {
  var waiting = List<Set<Text>>()
  for who, one in candidates {
    if seats[who] is none and not one.is_placed_elsewhere { waiting.push(Set.of(one.verified)) }
  }

  categories.map(each_one => waiting.any(met => met.has_all(Set.of(each_one.requires))))
}
