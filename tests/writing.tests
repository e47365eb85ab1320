import counters { Range, Style }

fn labels(style: Style, from: Int, to: Int) -> Text {
  List.filled_by(to - from + 1, i => style.write(from + i)).join(" ")
}

test "each system has a natural range, and decimal takes the rest" {
  expect labels(Style("s", :positional(["o", "x"])), -2, 3) == "-xo -x o x xo xx"
  expect labels(Style("s", :alphabetic(["a", "b"])), -1, 4) == "-1 0 a b aa ab"
  expect labels(Style("s", :symbolic(["*", "†"])), -1, 4) == "-1 0 * † ** ††"
  expect labels(Style("s", :additive([(0, "N"), (2, "T"), (1, "I")])), -1, 3) == "-1 N I T TI"
}

test "a range includes both of its ends, and may reach below zero" {
  style = Style("s", :alphabetic(["a", "b"]), Range { from: -2, to: 2 }, negative: "−")
  expect labels(style, -3, 3) == "-3 −b −a 0 a b 3"
}

test "a number goes down the chain of fallbacks until a style can express it" {
  letters = Style("letters", :alphabetic(["a", "b", "c"]), Range { from: 1, to: 5 })
  stars = Style("stars", :symbolic(["*"]), fallback: letters, max_symbols: 2)
  threes = Style("threes", :additive([(3, "T")]), fallback: stars)
  expect labels(threes, 0, 7) == "0 * ** T aa ab TT 7"
  expect threes.can_express(6) and not threes.can_express(each(0, 1, 7))
}

test "a fallback keeps its own sign, but not what it was wrapped in" {
  binary = Style("binary", :positional(["0", "1"]), negative: "~").wrapped("<", ">")
  style = Style("s", :symbolic(["*"]), fallback: binary).wrapped("(", ")")
  expect labels(style, -2, 1) == "(~10) (~1) (0) (*)"
}

test "wrapping a style again replaces its wrapping" {
  expect counters.lower_alpha.wrapped("(", ")").wrapped("§", "").write(1) == "§a"
}

test "the largest and smallest numbers are written" {
  binary = Style("binary", :positional(["0", "1"]))
  expect binary.write(Int.max_value()) == "1".repeat(63)
  expect binary.write(Int.min_value()) == "-1" + "0".repeat(63)

  stars = Style("stars", :symbolic(["*"]), Range {})
  expect stars.write(1000) == "*".repeat(1000)
  expect stars.write(1001) == "1001"
  expect stars.write(Int.min_value()) == "-9223372036854775808"
}
