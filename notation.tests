fn plain(kind: Kind, symbols: [Symbol]) -> Notation {
  Notation { kind, symbols, weights: [], zero: none }
}

fn coins() -> Notation {
  Notation { kind: :additive, symbols: ["F", "T"], weights: [5, 3], zero: "-" }
}

fn first_seven(notation: Notation) -> Text {
  List.filled_by(7, i => notation.spell(u64(i + 1), 9) else "?").join(" ")
}

expect first_seven(plain(:positional, ["0", "1"])) == "1 10 11 100 101 110 111"
expect first_seven(plain(:alphabetic, ["a", "b"])) == "a b aa ab ba bb aaa"
expect first_seven(plain(:symbolic, ["*", "†", "‡"])) == "* † ‡ ** †† ‡‡ ***"

test "an additive notation always takes the heaviest symbol that fits" {
  expect first_seven(coins()) == "? ? T ? F ? ?"
  expect coins().spell(13, 9) == "FFT"
}

test "zero needs a symbol of its own" {
  expect coins().spell(0, 9) == "-"
  expect plain(:alphabetic, ["a", "b"]).spell(0, 9) is none
}

test "a spelling stops at the limit on its symbols" {
  stars = plain(:symbolic, ["*"])
  expect stars.spell(3, 3) == "***"
  expect stars.spell(each(4, 0xffff_ffff_ffff_ffff), 3) is none
}

const no_limit: u64 = 0xffff_ffff_ffff_ffff

test "only a canonical spelling is found" {
  binary = plain(:positional, ["0", "1"])
  expect binary.find("110", no_limit, 0) == [6]
  expect binary.find(each("", "0110", "12", "1".repeat(65)), no_limit, 0) == []
  expect plain(:symbolic, ["*", "†"]).find("††", no_limit, 0) == [4]
  expect plain(:symbolic, ["*", "†"]).find("*†", no_limit, 0) == []
  expect coins().find("FFT", no_limit, 0) == [13]
  expect coins().find("-", no_limit, 0) == [0]
  expect coins().find(each("TF", "TT", "F-"), no_limit, 0) == []
}

test "every number that shares a spelling is found" {
  welsh = plain(:alphabetic, ["l", "ll", "m"])
  expect welsh.find("ll", no_limit, 9) == [2, 4]
  expect welsh.find("ll", 3, 9) == [2]
}

test "the search gives up on a text with too many splits" {
  expect plain(:alphabetic, ["a", "aa"]).find("a".repeat(60), no_limit, 1000) is none
}

test "symbols that overlap but never collide need no extra splits" (number: u64) {
  notation = plain(:alphabetic, ["a", "ab", "bb"])
  if notation.spell(number, 64) is some(text) {
    expect notation.find(text, no_limit, 0) == [number]
  }
}
