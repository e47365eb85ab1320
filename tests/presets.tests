import counters { Style }

test "Roman numerals match the schoolbook table" {
  ones = ["", "I", "II", "III", "IV", "V", "VI", "VII", "VIII", "IX"]
  tens = ["", "X", "XX", "XXX", "XL", "L", "LX", "LXX", "LXXX", "XC"]
  hundreds = ["", "C", "CC", "CCC", "CD", "D", "DC", "DCC", "DCCC", "CM"]
  for n in 1..=3999 {
    numeral = "M".repeat(n / 1000) + hundreds[n / 100 % 10] + tens[n / 10 % 10] + ones[n % 10]
    expect counters.upper_roman.write(n) == numeral
    expect counters.lower_roman.write(n) == numeral.lower_ascii()
  }

  outside = each(-1, 0, 4000)
  expect counters.upper_roman.write(outside) == "{outside}"
}

test "decimal is how numbers are usually printed" (n: Int) {
  expect counters.decimal.write(n) == "{n}" and counters.decimal.can_express(n)
}

expect [1, 26, 27, 28, 702, 703].map(n => counters.lower_alpha.write(n)).join(" ")
  == "a z aa ab zz aaa"

expect counters.upper_alpha.write(16_384) == "XFD"
expect [26, 27, 28, 53].map(n => counters.lower_repeated.write(n)).join(" ") == "z aa bb aaa"
expect counters.upper_repeated.write(28) == "BB"
expect [1, 18, 24, 25].map(n => counters.lower_greek.write(n)).join(" ") == "α σ ω αα"
expect [1, 6, 7, 14].map(n => counters.footnotes.write(n)).join(" ") == "* ¶ ** †††"

// The symbols below come from Unicode's charts, so that a slip in presets.stet can't be copied
// here.
fn symbol_at(code: Int) -> Text { "{Char.of(u32(code)) else panic("it's a code point")}" }

fn symbols_from(first: Int, last: Int) -> List<Text> {
  List.filled_by(last - first + 1, i => symbol_at(first + i))
}

// Every word of up to three letters, with the shorter ones first and then in alphabetical order.
fn check_alphabet(style: Style, letters: [Text]) {
  pairs = letters.flat_map(first => letters.map(letter => first + letter))
  triples = pairs.flat_map(pair => letters.map(letter => pair + letter))
  check_labels(style, letters + pairs + triples)
}

fn check_repeats(style: Style, marks: [Text]) {
  check_labels(style, [1, 2, 3, 4].flat_map(times => marks.map(mark => mark.repeat(times))))

  last = 1000 * marks.size
  expect style.write(last) == marks[marks.size - 1].repeat(1000)
  expect style.write(last + 1) == "{last + 1}"
}

fn check_labels(style: Style, labels: [Text]) {
  for i, label in labels {
    expect style.write(i + 1) == label and style.read(label) == i + 1
  }

  for outside in [-1, 0] { expect style.write(outside) == "{outside}" }
}

test "the Latin letters count through the whole alphabet" {
  check_alphabet(counters.lower_alpha, symbols_from(0x61, 0x7a))
  check_alphabet(counters.upper_alpha, symbols_from(0x41, 0x5a))
}

test "the Greek letters count through the whole alphabet, without the final sigma" {
  check_alphabet(counters.lower_greek, symbols_from(0x3b1, 0x3c1) + symbols_from(0x3c3, 0x3c9))
}

test "the repeated letters go round the whole alphabet" {
  check_repeats(counters.lower_repeated, symbols_from(0x61, 0x7a))
  check_repeats(counters.upper_repeated, symbols_from(0x41, 0x5a))
}

test "footnotes go asterisk, dagger, double dagger, section, parallels and pilcrow" {
  check_repeats(counters.footnotes, [0x2a, 0x2020, 0x2021, 0xa7, 0x2016, 0xb6].map(symbol_at))
}

test "the common styles keep their names, and their order, which settles ties between guesses" {
  expect counters.common_styles.map(style => "{style.name} {style.write(28)}") == [
    "decimal 28",
    "lower-roman xxviii",
    "upper-roman XXVIII",
    "lower-alpha ab",
    "upper-alpha AB",
    "lower-repeated bb",
    "upper-repeated BB",
    "lower-greek αδ",
    "footnotes §§§§§",
  ]
}
