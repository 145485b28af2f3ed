// Shorthand for the tests that set up a `Board`, in which each letter is a criterion.
import ./allocation { BoardCategory }

pub fn letters(text: Str) -> List<Text> { text.char_list().map(letter => "{letter}") }

pub fn category(places: Size, requires: Str = "", passes_to: [Size] = []) -> BoardCategory {
  BoardCategory { places, requires: letters(requires), passes_to: copy passes_to }
}
