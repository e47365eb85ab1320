import counters

test "Roman numerals match the schoolbook table" {
  ones = ["", "I", "II", "III", "IV", "V", "VI", "VII", "VIII", "IX"]
  tens = ["", "X", "XX", "XXX", "XL", "L", "LX", "LXX", "LXXX", "XC"]
  hundreds = ["", "C", "CC", "CCC", "CD", "D", "DC", "DCC", "DCCC", "CM"]
  for n in 1..=3999 {
    numeral = "M".repeat(n / 1000) + hundreds[n / 100 % 10] + tens[n / 10 % 10] + ones[n % 10]
    expect counters.upper_roman.write(n) == numeral
    expect counters.lower_roman.write(n) == numeral.lower_ascii()
  }

  outside = each(-1, 0, 4000)
  expect counters.upper_roman.write(outside) == "{outside}"
}

test "decimal is how numbers are usually printed" (n: Int) {
  expect counters.decimal.write(n) == "{n}" and counters.decimal.can_express(n)
}

expect [1, 26, 27, 28, 702, 703].map(n => counters.lower_alpha.write(n)).join(" ")
  == "a z aa ab zz aaa"

expect counters.upper_alpha.write(16_384) == "XFD"
expect [26, 27, 28, 53].map(n => counters.lower_repeated.write(n)).join(" ") == "z aa bb aaa"
expect counters.upper_repeated.write(28) == "BB"
expect [1, 18, 24, 25].map(n => counters.lower_greek.write(n)).join(" ") == "α σ ω αα"
expect [1, 6, 7, 14].map(n => counters.footnotes.write(n)).join(" ") == "* ¶ ** †††"
