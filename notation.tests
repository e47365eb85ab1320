fn plain(kind: Kind, symbols: [Symbol]) -> Notation {
  Notation { kind, symbols, weights: [], zero: none }
}

fn coins() -> Notation {
  Notation { kind: :additive, symbols: ["F", "T"], weights: [5, 3], zero: "-" }
}

fn first_seven(notation: Notation) -> Text {
  List.filled_by(7, i => notation.spell(u64(i + 1), 9) else "?").join(" ")
}

expect first_seven(plain(:positional, ["0", "1"])) == "1 10 11 100 101 110 111"
expect first_seven(plain(:alphabetic, ["a", "b"])) == "a b aa ab ba bb aaa"
expect first_seven(plain(:symbolic, ["*", "†", "‡"])) == "* † ‡ ** †† ‡‡ ***"

test "an additive notation always takes the heaviest symbol that fits" {
  expect first_seven(coins()) == "? ? T ? F ? ?"
  expect coins().spell(13, 9) == "FFT"
}

test "zero needs a symbol of its own" {
  expect coins().spell(0, 9) == "-"
  expect plain(:alphabetic, ["a", "b"]).spell(0, 9) is none
}

test "a spelling stops at the limit on its symbols" {
  stars = plain(:symbolic, ["*"])
  expect stars.spell(3, 3) == "***"
  expect stars.spell(each(4, 0xffff_ffff_ffff_ffff), 3) is none
}
