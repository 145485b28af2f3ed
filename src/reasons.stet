// Says how one applicant stood in each category of a round, and why. It goes by the round's record
// alone, so the answer never changes.
import json { Json }
import ./applications { Score }
import ./quotas { Quota }
import ./results { Entry, Tally }

// `no_vacancy` is for someone who's above the cutoff and still waiting. They came to qualify, or
// gave up another program's place, once earlier rounds had filled the category.
pub type Reason =
  | holds_place
  | not_qualified
  | placed_elsewhere
  | placed_in_earlier_category
  | no_places
  | below_cutoff
  | no_vacancy

pub Reason is Json

pub data Standing {
  code: Text,
  is_qualified: Bool,
  unmet_criteria: List<Text>,
  filled: Int,
  cutoff_rank: Int?,
  cutoff_score: Score?,
  waiting_position: Int?,
  reason: Reason,
  message: Text,
}

pub Standing is Json { writes_null = true }

// `all` and `tallies` each have an item for every category.
pub fn standings(all: [Quota], tallies: [Tally], entry: Entry) -> List<Standing> {
  own = entry.category.map(code => quotas.position_of(all, code))
  List.filled_by(all.size, at => standing(all[at], tallies[at], entry, at, own))
}

// `at` is this category's position, and `own` is that of the one where they hold a place.
fn standing(quota: Quota, tally: Tally, entry: Entry, at: Size, own: Size?) -> Standing {
  claim result.is_qualified == every criterion in quota.requires { entry.verified.has(criterion) }
  claim result.cutoff_rank == tally.cutoff_rank and result.cutoff_score == tally.cutoff_score

  // Nobody is told that they missed a cutoff which they met.
  claim if result.reason is :below_cutoff { tally.cutoff_rank is some(last) and entry.rank > last }

  unmet = quota.requires.filter(criterion => not entry.verified.has(criterion))
  reason: Reason = if own == at {
    :holds_place
  } else if not unmet.is_empty() {
    :not_qualified
  } else if entry.outcome is :placed_elsewhere {
    :placed_elsewhere
  } else if own is some(earlier) and earlier < at {
    :placed_in_earlier_category
  } else if tally.cutoff_rank is some(last) {
    if entry.rank > last { :below_cutoff } else { :no_vacancy }
  } else {
    :no_places
  }

  Standing {
    code: tally.code,
    is_qualified: unmet.is_empty(),
    unmet_criteria: unmet.map(criterion => Text(criterion)),
    filled: tally.filled,
    cutoff_rank: tally.cutoff_rank,
    cutoff_score: tally.cutoff_score,
    waiting_position: entry.waiting_positions[at],
    reason,
    message: message(reason, unmet, entry.rank, tally),
  }
}

fn message(reason: Reason, unmet: [quotas.Code], rank: Int, tally: Tally) -> Text {
  why = match reason {
    :holds_place => "You hold a place in this category."
    :not_qualified => "You didn't qualify, as you had no verified claim to: {unmet.join(", ")}."
    :placed_elsewhere => "You qualified, but held a place in another program."
    :placed_in_earlier_category => "You qualified, but won a place in a category that comes first."
    :no_places => "You qualified, but this category had no places to offer."
    :below_cutoff => "You qualified, but at rank {rank} you were below the cutoff."
    :no_vacancy => "You qualified, but nobody gives up a place that they won in an earlier round."
  }

  last = tally.cutoff_rank else return why
  score = tally.cutoff_score else panic("a cutoff has both a rank and a score")
  "{why} The cutoff was rank {last}, with a score of {score}."
}
