// Says how one applicant stood in each category of a round, and why. It goes by the round's record
// alone, so the answer never changes.
import json { Json }
import ./applications { Score }
import ./setups { Category }
import ./results { Entry, Tally }

// `no_vacancy` is for someone who's above the cutoff and still waiting. They came to qualify, or
// gave up another program's place, once earlier rounds had filled the category.
pub type Reason =
  | holds_place
  | not_qualified
  | placed_elsewhere
  | placed_in_earlier_category
  | no_places
  | below_cutoff
  | no_vacancy

pub Reason is Json

pub data Standing {
  code: Text,
  is_qualified: Bool,
  unmet_criteria: List<Text>,
  filled: Int,
  cutoff_rank: Int?,
  cutoff_score: Score?,
  waiting_position: Int?,
  reason: Reason,
  message: Text,
}

pub Standing is Json { writes_null = true }

// `categories` and `tallies` each have an item for every category.
pub fn standings(categories: [Category], tallies: [Tally], entry: Entry) -> List<Standing> {
  claim result.size == categories.size
  claim every at, told in result { reports(told, categories[at], tallies[at], entry, at) }
  claim if setups.has_distinct_codes(categories) {
    every at, told in result { is_true(told.reason, categories, at, tallies[at], entry) }
  }

  // Nobody is told that they missed a cutoff which they met, whatever the codes.
  claim every at, told in result {
    if told.reason is :below_cutoff { tallies[at].cutoff_rank is some(last) and entry.rank > last }
  }

  own = entry.category.map(code => setups.position_of(categories, code))
  List.filled_by(categories.size, at => standing(categories[at], tallies[at], entry, at, own))
}

spec fn qualifies(entry: Entry, category: Category) -> Bool {
  every criterion in category.requires { entry.verified.has(criterion) }
}

// The standing has the record's own figures, and names just the criteria that weren't verified.
spec fn reports(told: Standing, category: Category, tally: Tally, entry: Entry, at: Int) -> Bool {
  told.code == tally.code
    and told.filled == tally.filled
    and told.cutoff_rank == tally.cutoff_rank
    and told.cutoff_score == tally.cutoff_score
    and entry.waiting_positions.get(at) == some(told.waiting_position)
    and told.is_qualified == qualifies(entry, category)
    and (every criterion in category.requires {
      entry.verified.has(criterion) or told.unmet_criteria.has(criterion)
    })
    and every unmet in told.unmet_criteria {
      not entry.verified.has(unmet) and any criterion in category.requires { criterion == unmet }
    }
}

// What each reason says about the category at this position is so, by the round's record.
spec fn is_true(
  reason: Reason,
  categories: [Category],
  at: Size,
  tally: Tally,
  entry: Entry,
) -> Bool {
  category = categories.get(at) else return false
  if entry.category == category.code { return reason is :holds_place }
  if not qualifies(entry, category) { return reason is :not_qualified }
  if entry.outcome is :placed_elsewhere { return reason is :placed_elsewhere }
  if any earlier in 0..at { entry.category == categories[earlier].code } {
    return reason is :placed_in_earlier_category
  }

  last = tally.cutoff_rank else return reason is :no_places
  if entry.rank > last { reason is :below_cutoff } else { reason is :no_vacancy }
}

// `at` is this category's position, and `own` is that of the one where they hold a place.
fn standing(category: Category, tally: Tally, entry: Entry, at: Size, own: Size?) -> Standing {
  unmet = category.requires.filter(criterion => not entry.verified.has(criterion))
  reason: Reason = if own == at {
    :holds_place
  } else if not unmet.is_empty() {
    :not_qualified
  } else if entry.outcome is :placed_elsewhere {
    :placed_elsewhere
  } else if own is some(earlier) and earlier < at {
    :placed_in_earlier_category
  } else if tally.cutoff_rank is some(last) {
    if entry.rank > last { :below_cutoff } else { :no_vacancy }
  } else {
    :no_places
  }

  Standing {
    code: tally.code,
    is_qualified: unmet.is_empty(),
    unmet_criteria: unmet.map(criterion => Text(criterion)),
    filled: tally.filled,
    cutoff_rank: tally.cutoff_rank,
    cutoff_score: tally.cutoff_score,
    waiting_position: entry.waiting_positions[at],
    reason,
    message: message(reason, unmet, entry.rank, tally),
  }
}

fn message(reason: Reason, unmet: [setups.Code], rank: Int, tally: Tally) -> Text {
  why = match reason {
    :holds_place => "You hold a place in this category."
    :not_qualified => "You didn't qualify, as you had no verified claim to: {unmet.join(", ")}."
    :placed_elsewhere => "You qualified, but held a place in another program."
    :placed_in_earlier_category => "You qualified, but won a place in a category that comes first."
    :no_places => "You qualified, but this category had no places to offer."
    :below_cutoff => "You qualified, but at rank {rank} you were below the cutoff."
    :no_vacancy => "You qualified, but nobody gives up a place that they won in an earlier round."
  }

  last = tally.cutoff_rank else return why
  score = tally.cutoff_score else panic("a cutoff has both a rank and a score")
  "{why} The cutoff was rank {last}, with a score of {score}."
}
