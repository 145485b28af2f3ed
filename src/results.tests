fn setup() -> List<Category> {
  setups.with_open_first(1, [
    Category { code: "school", places: 1, requires: ["s"], passes_to: ["open"] },
    Category { code: "disability", places: 1, requires: ["s", "d"], passes_to: ["school"] },
  ])
}

fn entrant(application_id: Int, score: Score, verified: List<Text> = []) -> Entrant {
  Entrant { application_id, applicant_id: application_id, score, verified }
}

// A round of program 1 alone. Those in `elsewhere` hold a place in program 2, and haven't listed
// it.
fn alone(categories: [Category], entrants: [Entrant], elsewhere: [Int] = []) -> Results {
  var held = Places()
  for one in entrants {
    if one.category is not none { held[one.applicant_id] = one.bid(1) }
  }

  for id in elsewhere {
    held[id] = Bid { applicant_id: id, application_id: 100 + id, program_id: 2, choice: none }
  }

  work_out(
    [Contest { program_id: 1, categories: copy categories, entrants: copy entrants }],
    held,
  )[0]
}

test "the higher score ranks first, and in a tie the earlier application" {
  entries = alone(setup(), [entrant(3, 700), entrant(1, 699.99), entrant(2, 700)]).entries
  expect entries.map(entry => (entry.application_id, entry.rank)) == [(2, 1), (3, 2), (1, 3)]
}

test "tallies show each transfer at both ends, and each category's cutoff" {
  Results { entries, tallies } = alone(setup(), [
    entrant(1, 900),
    entrant(2, 800),
    entrant(3, 700, ["s"]),
    entrant(4, 600, ["s"]),
    entrant(5, 500, ["s"]),
  ])

  expect entries[3].category == "school" and entries[3].origin == "disability"
  expect tallies.map(one => (one.received, one.passed_on, one.filled))
    == [(0, 0, 1), (1, 0, 2), (0, 1, 0)]
  expect tallies[0].cutoff_score == 900 and tallies[1].cutoff_score == 600
  expect tallies[1].cutoff_rank == 4 and tallies[2].cutoff_rank is none

  // Someone is on the waiting list of every category that they qualify for.
  expect entries[1].waiting_positions == [1, none, none]
  expect entries[4].waiting_positions == [2, 1, none]
  expect tallies.map(one => one.waiting) == [2, 1, 0]
}

test "an outcome says what has changed since the last round" {
  entries = alone(
    setup(),
    [
      entrant(1, 900),
      Entrant { ..entrant(2, 800, ["s"]), category: "school", origin: "school" },
      Entrant { ..entrant(3, 700, ["s"]), category: "school", origin: "disability" },
      entrant(4, 600, ["d", "s"]),
      entrant(5, 500),
    ],
    elsewhere: [1],
  ).entries

  expect entries.map(entry => entry.outcome)
    == [:placed_elsewhere, :moved, :kept, :offered, :waiting]
  expect entries[2].origin == "school" and entries[3].category == "disability"
  expect entries[0].waiting_positions == [none, none, none] and entries[4].waiting_positions[0] == 1
  expect entries.map(entry => entry.placed_in) == [2, 1, 1, 1, none]
}

test "someone with a lesser place competes, and switches or waits" {
  entrants = [1, 2].map(id => Entrant { ..entrant(id, 700), choice: 1 })
  entries = alone(setups.with_open_first(1, []), entrants, elsewhere: [1, 2]).entries
  expect entries.map(entry => (entry.outcome, entry.placed_in)) == [(:switched, 1), (:waiting, 2)]
  expect entries[1].waiting_positions == [1]
}
