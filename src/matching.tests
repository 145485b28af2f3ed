// A person is known by their position in a list, and each program by its position among three. The
// checks go by the rules in NOTES.md, and use none of this module's code.
import random
import ./allocation { Candidate, BoardCategory, Seat }
import ./boards { category, letters }

// `wants` is their list, and `applied` has every program that they applied to, in order. Each
// letter of `meets` is a criterion. A program ranks by `scores`, and then by position.
data Person {
  applied: List<Size>,
  wants: List<Size> = [],
  meets: Text = "",
  scores: [Int; 3] = [0; 3],
  place: (Size, Seat)? = none,
}

// A program that has no setup isn't in the round.
data Market { setups: List<List<BoardCategory>>, people: List<Person> }

fn Person.seat_in(self, program: Int) -> Seat? {
  (own, seat) = try @place
  if own == program { seat } else { none }
}

fn Market.ranking(self, program: Size) -> List<Size> {
  List
    .filled_by(@people.size, who => Size(who))
    .filter(who => @people[who].applied.has(program))
    .sorted_by(who => -@people[who].scores[program])
}

fn Market.bid(self, who: Size, program: Size) -> Bid {
  person = @people[who]
  Bid {
    applicant_id: who,
    application_id: who * 10 + (person.applied.find(program) else panic("they applied")),
    program_id: program,
    choice: person.wants.find(program).map(at => at + 1),
  }
}

fn Market.pool(self, at: Size) -> Pool {
  ranking = @ranking(at)
  Pool {
    board: Board.new(
      @setups[at],
      ranking.map(who => Candidate { verified: letters(@people[who].meets) }),
      ranking.map(who => @people[who].seat_in(at)),
    ),
    bids: ranking.map(who => @bid(who, at)),
  }
}

// Returns the market with everyone's new place, having checked the round by the rules.
fn Market.after_round(self) -> Market {
  var held = Places(), after = copy self
  for who, person in @people {
    (program, _) = person.place else continue
    held[who] = @bid(who, program)
    if program < @setups.size { after.people[who].place = none }
  }

  found = match_up(List.filled_by(@setups.size, at => @pool(at)), held)
  var winners = Set<Size>()
  for at, board in found.boards {
    for rank, who in @ranking(at) {
      after.people[who].place = (at, board.seats[rank] else continue)
      expect not winners.has(who)
      winners.add(who)
    }
  }

  for who, person in after.people {
    expect found.places.get(who) == person.place.map(((program, _)) => @bid(who, program))
    expect @people[who].may_move_to(person)
  }

  for at, board in found.boards {
    expect board.candidates.map(one => one.is_placed_elsewhere)
      == @ranking(at).map(who => after.people[who].prefers_place_to(at, after.people[who]))
    @check_ranks(after, at, board.free)
  }

  after
}

// They keep their program, unless they get one that they listed above it.
fn Person.may_move_to(self, after: Person) -> Bool {
  (was, _) = @place else return true
  (now, _) = after.place else return false
  now == was or (@wants.find(now) else 9) < (@wants.find(was) else 9)
}

// The listed come first, then the one where they have a place, and then the rest.
fn Person.prefers_place_to(self, program: Size, after: Person) -> Bool {
  (now, _) = after.place else return false
  order = @wants + @applied.filter(one => @seat_in(one) is not none) + @applied
  (order.find(now) else 9) < (order.find(program) else 9)
}

// Nobody is left out of a category while it has a free place, or gives one to someone below them.
// That goes by what they preferred when the round began, so they get the earliest that they can
// win.
fn Market.check_ranks(self, after: Market, program: Size, free: [Int]) {
  ranking = @ranking(program)
  for rank, who in ranking {
    if @people[who].prefers_place_to(program, after.people[who]) { continue }
    for at, wanted in @setups[program] {
      if after.people[who].seat_in(program) is some(own) and own.category <= at { break }
      if not Set.of(letters(@people[who].meets)).has_all(Set.of(wanted.requires)) { continue }
      expect free[at] == 0
      for lower in ranking[rank..] {
        if after.people[lower].seat_in(program)?.category == at {
          expect @people[lower].seat_in(program)?.category == at
        }
      }
    }
  }
}

// Each one's program and category, as in "1.0", and then "<2" if it's category 2's place.
fn Market.shown(self) -> Text {
  @people
    .map(person => {
      (program, seat) = person.place else return "-"
      "{program}.{seat.category}" + if seat.origin == seat.category { "" } else { "<{seat.origin}" }
    })
    .join(" ")
}

const open = Seat { category: 0, origin: 0 }

fn one_place_each(count: Size, people: [Person]) -> Market {
  Market { setups: List<List<BoardCategory>>.filled(count, [category(1)]), people: copy people }
}

test "someone gets the place that they listed first, and the other goes to the next" {
  people = [Person { applied: [0, 1], wants: [1, 0] }, Person { applied: [0, 1], wants: [1, 0] }]
  expect one_place_each(2, people).after_round().shown() == "1.0 0.0"
}

test "someone who lists nothing gets the earliest that they can win, and then stays there" {
  people = [Person { applied: [1] }, Person { applied: [1, 2, 0] }]
  var market = one_place_each(3, people).after_round()
  expect market.shown() == "1.0 2.0"
  market.people[0] = Person { applied: [] }
  expect market.after_round().shown() == "- 2.0"
  market.people[1].wants = [0]
  expect market.after_round().shown() == "- 0.0"
}

test "one vacancy sets off a chain of switches" {
  people = [
    Person { applied: [0, 1], wants: [1], place: (0, open) },
    Person { applied: [1, 2], wants: [2], place: (1, open) },
    Person { applied: [0] },
  ]
  expect one_place_each(3, people).after_round().shown() == "1.0 2.0 0.0"
}

test "a place outside the round is left just for one that's listed above it" {
  people = [
    Person { applied: [0, 2], wants: [2, 0], place: (2, open) },
    Person { applied: [0, 2], place: (2, open) },
    Person { applied: [0, 2], wants: [0], place: (2, open) },
  ]
  expect one_place_each(1, people).after_round().shown() == "2.0 2.0 0.0"
}

test "two holders who'd like each other's places keep their own, as neither is vacant" {
  people = [
    Person { applied: [0, 1], wants: [1], place: (0, open) },
    Person { applied: [0, 1], wants: [0], place: (1, open) },
  ]
  expect one_place_each(2, people).after_round().shown() == "0.0 1.0"
}

test "if each ranks first in the other's first choice, the programs' rankings decide" {
  people = [
    Person { applied: [0, 1], wants: [1, 0], scores: [9, 1, 0] },
    Person { applied: [0, 1], wants: [0, 1], scores: [1, 9, 0] },
  ]
  expect one_place_each(2, people).after_round().shown() == "0.0 1.0"
}

// ## Those who leave

// The leaver is last in program 0, and wins the one place of program 1.
fn with_leaver(setup: [BoardCategory], people: [Person], leaver: Person) -> Text {
  Market { setups: [copy setup, [category(1)]], people: people + [leaver] }.after_round().shown()
}

test "a place isn't passed to a category whose only waiting applicant ends up elsewhere" {
  setup = [category(0), category(0, "s"), category(1, "i"), category(1, "d", [1, 0])]
  people = [
    Person { applied: [0] },
    Person { applied: [0], meets: "si" },
    Person { applied: [0], meets: "i" },
  ]

  leaver = Person { applied: [0, 1], wants: each([1], []), meets: "s" }
  expect with_leaver(setup, people, leaver) == "0.0<3 0.2 - 1.0"

  // Someone who has a lesser place is still waiting.
  expect with_leaver(setup, people, Person { ..leaver, wants: [0, 1] }) == "- 0.1<3 0.2 1.0"
}

test "the earlier category passes its place on first, among those who stay" {
  people = [Person { applied: [0] }, Person { applied: [0], meets: "s" }]
  leaver = Person { applied: [0, 1], wants: [1], meets: "s", scores: [1; 3] }
  (short, long) = (category(1, "i", [1]), category(1, "d", [1, 0]))
  start = [category(0), category(0, "s")]
  expect with_leaver(start + [short, long], people, leaver) == "0.0<3 0.1<2 1.0"
  expect with_leaver(start + [long, short], people, leaver) == "- 0.1<2 1.0"
}

test "no place is called back for someone who ends up elsewhere" {
  setup = [category(1), category(1, "i", [3, 0]), category(0, "d"), category(0, "s")]
  people = [
    Person { applied: [0], place: (0, Seat { category: 0, origin: 1 }) },
    Person { applied: [0] },
    Person { applied: [0], meets: "s" },
  ]

  leaver = Person { applied: [0, 1], wants: [1, 0], meets: "i" }
  expect with_leaver(setup, people, leaver) == "0.0 - 0.3<1 1.0"
  expect with_leaver(setup, people, Person { ..leaver, wants: [0, 1] }) == "0.0 - - 0.1"
}

test "a place is passed on to someone who lists nothing, if that's the earliest that they can win" {
  setup = [category(0), category(0, "s"), category(1, "i", [1])]
  expect with_leaver(setup, [], Person { applied: [0, 1], meets: "s" }) == "0.1<2"
}

test "someone who lists nothing isn't left out of an earlier program if that would pass them over" {
  setup = [
    category(0),
    category(0, "s"),
    category(1, "i"),
    category(0, "t"),
    category(1, "d", [1, 3]),
  ]
  people = [
    Person { applied: [0], meets: "si", scores: [9; 3] },
    Person { applied: [0], meets: "t", scores: [5; 3] },
  ]

  leaver = Person { applied: [0, 1], meets: "st" }
  expect with_leaver(setup, people, Person { ..leaver, scores: [7; 3] }) == "0.1<4 - 1.0"
  expect with_leaver(setup, people, Person { ..leaver, scores: [3; 3] }) == "0.2 0.3<4 1.0"
}

// If the last of them waits for program 0, the first moves up and the second gets their place. That
// leaves program 1 to the last, who then isn't waiting.
test "a round that has no exact result leaves the place where it was passed" {
  setup = [category(0), category(0, "s"), category(1, "i"), category(1, "d", [1])]
  people = [
    Person { applied: [0], meets: "si" },
    Person { applied: [0, 1], wants: [0, 1], meets: "i" },
  ]

  leaver = Person { applied: [0, 1], wants: [1, 0], meets: "s" }
  expect with_leaver(setup, people, leaver) == "0.1<3 0.2 1.0"
}

test "the programs that aren't part of such a circle still get their exact result" {
  setup = [category(0), category(0, "s"), category(1, "i"), category(1, "d", [1])]
  other = [category(0), category(0, "s"), category(1, "i", [1]), category(1, "d", [1, 0])]
  people = [
    Person { applied: [1], meets: "si" },
    Person { applied: [1, 2], wants: [1, 2], meets: "i" },
    Person { applied: [1, 2], wants: [2, 1], meets: "s" },
    Person { applied: [0] },
    Person { applied: [0], meets: "s" },
    Person { applied: [0, 2], wants: [2], meets: "s", scores: [1; 3] },
  ]

  market = Market { setups: [copy other, copy setup, [category(2)]], people }
  expect market.after_round().shown() == "1.1<3 1.2 2.0 0.0<3 0.1<2 2.0"
}

// ## Generated markets

type Few = Int where 0 <= it < 3
type Position = Int where 0 <= it < 4
type Needs = s | i | d | si

data Reserve { places: Few, needs: Needs, passes_to: [Position; 2] }
data Plan { open_places: Few, reserved: [Reserve; 3] }

// They apply to each program that's drawn, and list those that are drawn again.
data Drawn { applied: [Few; 4], wants: [Few?; 2], meets: [Needs?; 2], scores: [Few; 3] }

fn Plan.categories(self) -> List<BoardCategory> {
  [category(@open_places)] + @reserved.map(one => {
    category(one.places, one.needs.name, one.passes_to.map(at => Size(at)))
  })
}

fn Drawn.person(self) -> Person {
  var person = Person { applied: [], scores: [@scores[0], @scores[1], @scores[2]] }
  for program in @applied { person.applied.push_unique(program) }
  for program in @wants.filter_map(it => it) {
    if person.applied.has(program) { person.wants.push_unique(program) }
  }

  for needs in @meets.filter_map(it => it) { person.meets.add(needs.name) }
  person
}

// Between the two rounds some leave, and some change their lists and their claims.
test "every round of any market keeps the rules" (
  plans: [Plan; 3],
  people: [Drawn; 12],
  later: [Drawn?; 12],
  leavers: [Few; 12],
  left_out: Few,
) {
  market = Market {
    setups: plans.map(plan => plan.categories()),
    people: people.map(one => one.person()),
  }

  var next = market.after_round()
  next.setups.truncate(3 - left_out)
  for who, edit person in next.people {
    if leavers[who] == 0 { person = Person { applied: [] } }
    changed = (later[who] else continue).person()
    person.wants = changed.wants.filter(program => person.applied.has(program))
    person.meets.add(changed.meets)
  }

  _ = next.after_round()
}

// What the program's round would give by itself, without those who prefer their place in `after`.
fn Market.seats_alone(self, after: Market, at: Size) -> List<Seat?> {
  ranking = @ranking(at)
  sits_out = after.people.map(person => person.prefers_place_to(at, person))
  var board = Board.new(
    @setups[at],
    ranking.map(who => Candidate {
      verified: letters(@people[who].meets),
      is_placed_elsewhere: sits_out[who],
    }),
    ranking.map(who => if sits_out[who] { none } else { @people[who].seat_in(at) }),
  )

  _ = board.settle()
  board.seats
}

fn Market.is_exact(self, after: Market) -> Bool {
  every at in 0..3 {
    @seats_alone(after, at) == @ranking(at).map(who => after.people[who].seat_in(at))
  }
}

// Tries every way to put each person in one of the programs, or in none.
fn Market.has_exact_result(self) -> Bool {
  var after = copy self
  for way in 0..4.pow(@people.size) {
    for who, edit person in after.people {
      at = way / 4.pow(who) % 4
      person.place = if person.applied.has(at) { (at, open) } else { none }
    }

    if any who, person in @people { not person.may_move_to(after.people[who]) } { continue }
    if every at in 0..3 {
      @seats_alone(after, at).map(seat => seat is none)
        == @ranking(at).map(who => after.people[who].seat_in(at) is none)
    } {
      return true
    }
  }

  false
}

fn some_needs(edit rng: random.Rng) -> Str { Needs.all[rng.below(Needs.all.size)].name }

// It takes thousands of markets to find one that needs a second attempt, or has no exact result.
test "each program ends as if those who sit it out had never come, if it can" {
  set_time_limit(2m)
  var rng = random.new(1)
  for _ in 0..20_000 {
    setups = List.filled_by(
      3,
      _ => [category(rng.below(2))] + List.filled_by(3, _ => {
        category(rng.below(2), some_needs(edit rng), List.filled_by(2, _ => Size(rng.below(4))))
      }),
    )

    var market = Market { setups, people: [] }
    for _ in 0..2 {
      for _ in 0..4 {
        var person = Person { applied: [0, 1, 2] }
        for edit score in person.scores { score = rng.below(9) }
        rng.shuffle(edit person.applied)
        for _ in 0..rng.below(3) { person.wants.push_unique(rng.below(3)) }
        for _ in 0..rng.below(3) { person.meets.add(some_needs(edit rng)) }
        market.people.push(person)
      }

      after = market.after_round()
      expect market.is_exact(after) or not market.has_exact_result()
      market = after
      market.people[rng.below(4)] = Person { applied: [] }
    }
  }
}
