// A program's places as staff describe them: how many are open, how many are reserved for whom, and
// where unused ones go.
import json { Json }
import sql { Row }
import ./allocation

// Several times what any degree program has. They bound the work of a round.
pub const max_places = 10_000
pub const max_reserves = 50

pub const open_code: Str = "open"

// The name of a category or a criterion. It has one spelling, and can go in a path.
pub type Code = Text where is_code(it), "must be 1 to 40 lower-case letters, digits or underscores"

fn is_code(text: Str) -> Bool {
  1 <= text.size <= 40 and text.bytes.all(byte => byte is 'a'..='z' | '0'..='9' | '_')
}

pub type PlaceCount = Int where 0 <= it <= max_places
type Criteria = List<Code> where it.size <= 20

pub data Category is Json, Row {
  code: Code,
  places: PlaceCount,
  requires: Criteria,
  passes_to: List<Code> = [],
}

pub type Problem = too_large | repeated_code | no_criteria | repeated_criterion | bad_destination

// Every category, in the order in which someone is considered for them. The open one has nowhere to
// pass a place to, since it only has one to spare when nobody at all is waiting.
pub fn with_open_first(open_places: PlaceCount, reserved: [Category]) -> List<Category> {
  claim result.size == reserved.size + 1 and result[1..] == reserved
  claim result[0].places == open_places and result[0].requires.is_empty()

  var categories: List<Category> = [Category { code: open_code, places: open_places, requires: [] }]
  categories.extend(reserved)
  categories
}

// The open category is first.
pub fn problem_with(categories: [Category]) -> Problem? {
  // A setup that's accepted names each category once, and only passes places to those that it has.
  claim if result is none {
    has_distinct_codes(categories) and every category in categories[1..] {
      every next in category.passes_to {
        any other in categories { other.code == next }
      }
    }
  }

  if categories.size > max_reserves + 1
      or categories.sum(category => Int(category.places)) > max_places {
    return :too_large
  }

  codes = categories.map(category => copy category.code)
  if has_repeats(codes) { return :repeated_code }
  for category in categories[1..] {
    if category.requires.is_empty() { return :no_criteria }
    if has_repeats(category.requires) { return :repeated_criterion }
    if has_repeats(category.passes_to)
        or category.passes_to.any(next => next == category.code or not codes.has(next)) {
      return :bad_destination
    }
  }

  none
}

pub spec fn has_distinct_codes(categories: [Category]) -> Bool {
  every later in 0..categories.size {
    every earlier in 0..later { categories[earlier].code != categories[later].code }
  }
}

fn has_repeats(codes: [Code]) -> Bool { Set.of(codes).size < codes.size }

pub fn position_of(categories: [Category], code: Str) -> Size {
  claim result < categories.size and categories[result].code == code

  categories.find_where(category => category.code == code)
    else panic("a stored code names a category")
}

// `on_board` has the category's places, its criteria and its destinations, in the same order.
pub spec fn stands_for(
  on_board: allocation.BoardCategory,
  category: Category,
  categories: [Category],
) -> Bool {
  on_board.places == category.places
    and on_board.requires.size == category.requires.size
    and on_board.passes_to.size == category.passes_to.size
    and (every at, criterion in category.requires { on_board.requires[at] == criterion })
    and every at, next in on_board.passes_to {
      next < categories.size and categories[next].code == category.passes_to[at]
    }
}

// The same categories, as a `Board` takes them.
pub fn for_board(categories: [Category]) -> List<allocation.BoardCategory> {
  claim result.size == categories.size
  claim every at, category in categories { stands_for(result[at], category, categories) }

  categories.map(category => allocation.BoardCategory {
    places: category.places,
    requires: category.requires.map(criterion => Text(criterion)),
    passes_to: category.passes_to.map(code => position_of(categories, code)),
  })
}
