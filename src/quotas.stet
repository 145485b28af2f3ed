// A program's places as staff describe them: how many are open, how many are reserved for whom, and
// where unused ones go.
import json { Json }
import sql { Row }
import ./allocation

// Several times what any degree program has. They bound the work of a round.
pub const max_places = 10_000
pub const max_reserves = 50

pub const open_code: Str = "open"

// The name of a category or a criterion. It has one spelling, and can go in a path.
pub type Code = Text where is_code(it), "must be 1 to 40 lower-case letters, digits or underscores"

fn is_code(text: Str) -> Bool {
  1 <= text.size <= 40 and text.bytes.all(byte => byte is 'a'..='z' | '0'..='9' | '_')
}

pub type PlaceCount = Int where 0 <= it <= max_places
type Criteria = List<Code> where it.size <= 20

pub data Quota is Json, Row {
  code: Code,
  places: PlaceCount,
  requires: Criteria,
  passes_to: List<Code> = [],
}

pub type Problem = too_large | repeated_code | no_criteria | repeated_criterion | bad_destination

// Every category, in the order in which someone is considered for them. The open one has nowhere to
// pass a place to, since it only has one to spare when nobody at all is waiting.
pub fn with_open_first(open_places: PlaceCount, reserved: [Quota]) -> List<Quota> {
  claim result.size == reserved.size + 1 and result[1..] == reserved
  claim result[0].places == open_places and result[0].requires.is_empty()

  var quotas: List<Quota> = [Quota { code: open_code, places: open_places, requires: [] }]
  quotas.extend(reserved)
  quotas
}

// `quotas` has the open category first.
pub fn problem_with(quotas: [Quota]) -> Problem? {
  // A setup that's accepted names each category once, and only passes places to those that it has.
  claim if result is none {
    has_distinct_codes(quotas) and every quota in quotas[1..] {
      every next in quota.passes_to {
        any other in quotas { other.code == next }
      }
    }
  }

  if quotas.size > max_reserves + 1 or quotas.sum(quota => Int(quota.places)) > max_places {
    return :too_large
  }

  codes = quotas.map(quota => copy quota.code)
  if has_repeats(codes) { return :repeated_code }
  for quota in quotas[1..] {
    if quota.requires.is_empty() { return :no_criteria }
    if has_repeats(quota.requires) { return :repeated_criterion }
    if has_repeats(quota.passes_to)
        or quota.passes_to.any(next => next == quota.code or not codes.has(next)) {
      return :bad_destination
    }
  }

  none
}

pub spec fn has_distinct_codes(quotas: [Quota]) -> Bool {
  every later in 0..quotas.size {
    every earlier in 0..later { quotas[earlier].code != quotas[later].code }
  }
}

fn has_repeats(codes: [Code]) -> Bool { Set.of(codes).size < codes.size }

pub fn position_of(quotas: [Quota], code: Str) -> Size {
  claim result < quotas.size and quotas[result].code == code

  quotas.find_where(quota => quota.code == code) else panic("a stored code names a category")
}

// The category has the quota's places, its criteria and its destinations, in the same order.
pub spec fn stands_for(category: allocation.Category, quota: Quota, quotas: [Quota]) -> Bool {
  category.places == quota.places
    and category.requires.size == quota.requires.size
    and category.passes_to.size == quota.passes_to.size
    and (every at, criterion in quota.requires { category.requires[at] == criterion })
    and every at, next in category.passes_to {
      next < quotas.size and quotas[next].code == quota.passes_to[at]
    }
}

// The same categories, as a `Board` takes them.
pub fn to_categories(quotas: [Quota]) -> List<allocation.Category> {
  claim result.size == quotas.size
  claim every at, quota in quotas { stands_for(result[at], quota, quotas) }

  quotas.map(quota => allocation.Category {
    places: quota.places,
    requires: quota.requires.map(criterion => Text(criterion)),
    passes_to: quota.passes_to.map(code => position_of(quotas, code)),
  })
}
