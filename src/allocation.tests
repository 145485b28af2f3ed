// A candidate is written as the letters of their criteria, and the outcome as the position of each
// one's category, or "-" if they have no seat.

fn letters(text: Str) -> List<Text> { text.char_list().map(letter => "{letter}") }

fn category(places: Size, requires: Str = "") -> Category {
  Category { places, requires: letters(requires) }
}

fn ranking(criteria: [Str]) -> List<Candidate> {
  criteria.map(each_one => Candidate { verified: letters(each_one) })
}

fn first_round(categories: [Category], candidates: [Candidate]) -> Allocation {
  allocate(categories, candidates, List<Seat?>.filled(candidates.size, none))
}

fn shown(allocation: Allocation) -> Text {
  allocation.seats.map(seat => if seat is some(taken) { "{taken.category}" } else { "-" }).join(" ")
}

test "someone who wins an open place leaves the reserved one to the next" {
  categories = [category(1), category(1, "s")]
  expect shown(first_round(categories, ranking(["s", "", "s", "s"]))) == "0 - 1 -"
}

test "a reserved place takes all of its criteria, and categories are tried in order" {
  categories = [category(0), category(1, "s"), category(2, "si")]
  allocation = first_round(categories, ranking(["i", "si", "s", "si"]))
  expect shown(allocation) == "- 1 - 2" and allocation.unfilled == [0, 0, 1]
}

test "someone with a place in another program sits the round out" {
  candidates = [Candidate { verified: [], is_placed_elsewhere: true }, Candidate { verified: [] }]
  expect shown(first_round([category(1)], candidates)) == "- 0"
}

test "a vacant open place goes to a reserved place's holder, whose own is offered again" {
  held: List<Seat?> = [Seat { category: 1 }, none, none]
  expect shown(allocate([category(1), category(1, "s")], ranking(["s", "", "s"]), held)) == "0 - 1"
}

test "a holder isn't put out by someone better ranked" {
  held: List<Seat?> = [none, Seat { category: 1 }]
  expect shown(allocate([category(0), category(1, "s")], ranking(["s", "s"]), held)) == "- 1"
}

test "a round with nobody in it fills nothing" {
  expect first_round([category(2), category(1, "s")], []).unfilled == [2, 1]
}
