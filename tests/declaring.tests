import counters { Range, Style, StyleError }

test "a system needs enough symbols" {
  expect Style("s", :positional(["0"])) fails :too_few_symbols(2)
  expect Style("s", :alphabetic(["a"])) fails :too_few_symbols(2)
  expect Style("s", :symbolic([])) fails :too_few_symbols(1)
  expect Style("s", :additive([])) fails :too_few_symbols(1)
}

test "symbols can't be empty or repeated" {
  expect Style("s", :positional(["0", ""])) fails :empty_symbol
  expect Style("s", :additive([(0, ""), (1, "I")])) fails :empty_symbol
  expect Style("s", :alphabetic(["a", "b", "a"])) fails :repeated_symbol("a")
  expect Style("s", :additive([(0, "I"), (1, "I")])) fails :repeated_symbol("I")
}

test "weights can't be negative or repeated" {
  expect Style("s", :additive([(1, "I"), (-5, "V")])) fails :negative_weight(-5)
  expect Style("s", :additive([(1, "I"), (5, "V"), (1, "J")])) fails :repeated_weight(1)
  expect Style("s", :additive([(0, "N"), (0, "Z")])) fails :repeated_weight(0)
}

test "the options are checked" {
  expect Style("s", :symbolic(["*"]), Range { from: 2, to: 1 }) fails :empty_range
  expect Style("s", :symbolic(["*"]), negative: "") fails :empty_negative_sign
  expect Style("s", :symbolic(["*"]), max_symbols: 0) fails :no_room_for_symbols
}

expect "{StyleError.too_few_symbols(2)}" == "this system needs at least 2 symbols"

test "the edges of a declaration are accepted" {
  heaviest = Style("s", :additive([(1, "I"), (Int.max_value(), "∞")]))
  expect heaviest.write(Int.max_value()) == "∞" and heaviest.read("∞") == Int.max_value()

  lone = Style("s", :additive([(0, "N")]), Range { from: 0, to: 0 }, max_symbols: 1)
  expect lone.write(0) == "N" and lone.write(1) == "1"
}

test "each refusal says what's wrong" {
  problems: List<StyleError> = [
    :empty_symbol,
    :repeated_symbol("a"),
    :negative_weight(-5),
    :repeated_weight(1),
    :empty_range,
    :empty_negative_sign,
    :no_room_for_symbols,
    :no_levels,
    :width_out_of_range(0),
    :fill_not_one_character("00"),
  ]
  expect problems.map(problem => "{problem}") == [
    "a symbol is empty",
    "the symbol \"a\" is listed twice",
    "the weight -5 is negative",
    "the weight 1 is listed twice",
    "the range ends before it starts",
    "the negative sign is empty",
    "max_symbols has to be at least 1",
    "an outline needs at least one level",
    "the width 0 isn't from 1 to 1000",
    "the fill \"00\" isn't one character",
  ]
}
