fn reserve(code: Code, requires: Criteria, passes_to: List<Code> = []) -> Category {
  Category { code, places: 1, requires, passes_to }
}

fn problem(reserved: [Category]) -> Problem? { problem_with(with_open_first(1, reserved)) }

expect problem([]) is none
expect problem([reserve("a", ["x"], ["b", "open"]), reserve("b", ["x", "y"], ["a"])]) is none
expect problem([reserve("open", ["x"])]) == :repeated_code
expect problem([reserve("a", ["x"]), reserve("a", ["y"])]) == :repeated_code
expect problem([reserve("a", [])]) == :no_criteria
expect problem([reserve("a", ["x", "x"])]) == :repeated_criterion
expect problem([reserve("a", ["x"], ["a"])]) == :bad_destination
expect problem([reserve("a", ["x"], ["b"])]) == :bad_destination
expect problem([reserve("a", ["x"], ["open", "open"])]) == :bad_destination
expect problem_with(with_open_first(9_999, [reserve("a", ["x"])])) is none
expect problem_with(with_open_first(10_000, [reserve("a", ["x"])])) == :too_large

test "destinations become positions, in the same order" {
  categories = with_open_first(1, [reserve("a", ["x"], ["b", "open"]), reserve("b", ["y"])])
  expect for_board(categories)[1].passes_to == [2, 0]
}
