import counters { Range, ReadError, Style, decimal, footnotes, lower_alpha, upper_roman }
import ../test/support/samples { runs }

test "every Roman numeral reads back" {
  expect upper_roman.is_reversible_over(Range { from: -5, to: 4005 })
}

test "reversibility is checked at either end of the integers, and over no numbers" {
  (smallest, largest) = (Int.min_value(), Int.max_value())
  expect decimal.is_reversible_over(Range { from: largest - 1, to: largest })
  expect lower_alpha.is_reversible_over(Range { from: smallest, to: smallest + 1 })
  expect decimal.is_reversible_over(Range { from: 2, to: 1 })
}

test "any number reads back from the common styles" (number: Int) {
  for style in [
    decimal,
    counters.lower_roman,
    upper_roman,
    lower_alpha,
    counters.upper_alpha,
    counters.lower_repeated,
    counters.upper_repeated,
    counters.lower_greek,
    footnotes,
  ] {
    for n in [number, Int.min_value(), Int.max_value()] { expect style.read(style.write(n)) == n }
  }
}

test "a noncanonical Roman numeral is refused" {
  label = each("IIII", "VV", "IC", "IVI", "IXI", "XIIX", "MMMM", "iv", "Iv", " IV", "IV.", "-I", "")
  expect upper_roman.read(label) fails :not_a_label
}

test "a noncanonical decimal is refused" {
  label = each("007", "00", "-0", "-01", "+1", "--1", "-", "1,000", "1 ", "9223372036854775808")
  expect decimal.read(label) fails :not_a_label
}

test "a label that's too large or mixes its marks is refused" {
  expect lower_alpha.read("z".repeat(14)) fails :not_a_label
  expect footnotes.read(each("*†", "†*", "*".repeat(1001))) fails :not_a_label
}

test "a fallback's label is read only if the style would use it" {
  expect upper_roman.read("4000") == 4000 and upper_roman.read("0") == 0
  expect upper_roman.read(each("4", "04000", "+4000")) fails :not_a_label
}

test "a wrapped style needs its wrapping" {
  style = lower_alpha.wrapped("(", ")")
  expect style.read("(aa)") == 27
  expect style.read(each("aa", "(aa", "aa)", "()", "((aa))")) fails :not_a_label
  expect lower_alpha.wrapped("|", "|").read("|") fails :not_a_label
}

test "a label that two numbers of the range share is ambiguous" {
  letters: List<Text> = ["c", "h", "ch"]
  czech = Style("czech", :alphabetic(letters))
  expect czech.read("hc") == 7
  expect czech.read("ch") fails :ambiguous([3, 5])
  expect not czech.is_reversible_over(Range { from: 1, to: 3 })

  short = Style("short", :alphabetic(letters), Range { from: 1, to: 4 })
  expect short.read("ch") == 3
}

test "a sign that's also a symbol can make a label ambiguous" {
  expect Style("s", :positional(["0", "-"])).read("--") fails :ambiguous([-1, 3])
}

test "the range wins over a fallback with the same label" {
  byte = Style("byte", :positional(["0", "1"]), Range { from: 0, to: 255 })
  expect byte.is_reversible_over(Range { from: 0, to: 255 })
  expect byte.read("1000") == 8 and byte.readings("1000") == [8, 1000]
  expect not byte.is_reversible_over(Range { from: 1000, to: 1000 })
}

test "symbols that overlap can't make reading hang" {
  expect runs().read("a".repeat(60)) fails :too_many_splits
  expect runs(max_splits: 0).read("aaa") fails :too_many_splits
}

test "the longest label is read, and a longer one isn't searched" {
  expect footnotes.read("‖".repeat(1000)) == 5999
  expect runs().read("a".repeat(2001)) fails :not_a_label
  expect Style("s", :additive([(0, "none"), (1, "I")]), max_symbols: 1).read("none") == 0
}

// Every number of this range is spelled by a run of a's, so a longer run makes reading try each
// one.
fn runs_up_to(last: Int, max_splits: Size? = none) -> Style {
  runs(Range { from: 1, to: last }, max_splits)
}

test "reading takes a step for each byte and 100,000 more, unless max_splits says otherwise" {
  label = "a".repeat(40)
  expect runs_up_to(100_040).read(label) fails :not_a_label
  expect runs_up_to(100_041).read(label) fails :too_many_splits

  limit = each(0, 7, 100_001)
  expect runs_up_to(limit + 40, limit).read(label) fails :not_a_label
  expect runs_up_to(limit + 41, limit).read(label) fails :too_many_splits
}

test "a fallback is searched within its own max_splits" {
  label = "a".repeat(40)
  patient = Style("s", :symbolic(["*"]), fallback: runs_up_to(50, 10), max_splits: 0)
  expect patient.read(label) fails :not_a_label

  hasty = Style("s", :symbolic(["*"]), fallback: runs_up_to(50, 9))
  expect hasty.read(label) fails :too_many_splits
}

test "a reversible style reads back, even if symbols overlap for numbers that it has no use for" {
  label = "a".repeat(40)
  for fallback in [runs_up_to(200_000), runs_up_to(200_000, 200_000)] {
    tally = Style("tally", :symbolic(["a"]), Range { from: 1, to: 40 }, fallback)
    expect tally.write(40) == label and tally.read(label) == 40
  }

  letters = Style("letters", :alphabetic(["a", "b"]), fallback: runs_up_to(Int.max_value()))
  expect letters.read(label) == 2.pow(40) - 1

  far = 2.pow(40)
  lone = runs(Range { from: far, to: far })
  expect lone.read(lone.write(far)) == far
}

test "each refusal says what's wrong" {
  problems: List<ReadError> = [
    :not_a_label,
    :ambiguous([3, 5]),
    :too_many_splits,
    :levels_run_together(1),
  ]
  expect problems.map(problem => "{problem}") == [
    "the style doesn't write any number in this way",
    "the style gives this label to 2 different numbers",
    "the label splits into symbols in more ways than max_splits allows",
    "nothing marks where the level at depth 1 ends",
  ]
}
