import ./matching
import ./results { Entrant }

fn setup() -> List<Category> {
  setups.with_open_first(1, [
    Category { code: "school", places: 1, requires: ["s"] },
    Category { code: "income", places: 0, requires: ["s", "i"] },
  ])
}

// The round is program 1's, and `held` has each holder's id and their program's.
fn explained(entrants: [Entrant], held: [(Int, Int)]) -> List<List<Standing>> {
  places = Map.of(held, ((id, program_id)) => {
    application_id = if program_id == 1 { id } else { 100 + id }
    (id, matching.Bid { applicant_id: id, application_id, program_id, choice: none })
  })

  contest = results.Contest { program_id: 1, categories: setup(), entrants: copy entrants }
  done = results.work_out([contest], places)[0]
  done.entries.map(entry => standings(setup(), done.tallies, entry))
}

fn reasons(standings: [Standing]) -> List<Reason> { standings.map(one => one.reason) }

test "each category has its own reason" {
  told = explained(
    [
      Entrant { application_id: 1, applicant_id: 1, score: 900, verified: [] },
      Entrant { application_id: 2, applicant_id: 2, score: 800, verified: ["s"] },
      Entrant { application_id: 3, applicant_id: 3, score: 700, verified: ["s", "i"] },
      Entrant { application_id: 4, applicant_id: 4, score: 700, verified: ["s", "i"] },
    ],
    held: [(1, 2)],
  )

  expect reasons(told[0]) == [:placed_elsewhere, :not_qualified, :not_qualified]
  expect reasons(told[1]) == [:holds_place, :placed_in_earlier_category, :not_qualified]
  expect reasons(told[2]) == [:below_cutoff, :holds_place, :placed_in_earlier_category]
  expect reasons(told[3]) == [:below_cutoff, :below_cutoff, :no_places]
  expect told[1][2].message == "You didn't qualify, as you had no verified claim to: i."

  // The score is the same as theirs, so it's the rank that shows why.
  expect told[3][1].message
    == "You qualified, but at rank 4 you were below the cutoff. The cutoff was rank 3, with a score of 700.00."
}

test "someone who qualified late isn't told that they were below the cutoff" {
  told = explained(
    [
      Entrant {
        application_id: 1,
        applicant_id: 1,
        score: 900,
        verified: [],
        category: "open",
        origin: "open",
      },
      Entrant { application_id: 2, applicant_id: 2, score: 800, verified: ["s"] },
      Entrant {
        application_id: 3,
        applicant_id: 3,
        score: 700,
        verified: ["s"],
        category: "school",
        origin: "school",
      },
    ],
    held: [(1, 1), (3, 1)],
  )

  expect told[1][1].reason == :no_vacancy and told[1][1].waiting_position == 1
}
