import counters {
  Range, Recovery, RecoveryError, Style, common_styles, decimal, lower_alpha, lower_repeated,
  lower_roman, recover, upper_roman,
}
import ../test/support/samples { runs }

fn recovered(labels: Str, styles: [Style] = common_styles) -> Recovery {
  recover(labels.words().list(), styles)
}

// Each item's numbers, with a question mark if it's doubtful.
fn numbers_of(labels: Str, styles: [Style] = common_styles) -> Text {
  recovered(labels, styles).items
    .map(item => item.numbers.map(n => "{n}").join(",") + if item.is_doubtful { "?" } else { "" })
    .join(" ")
}

fn levels_of(found: Recovery) -> List<Text> {
  found.layout.levels.map(level => {
    "{level.style.prefix}{level.style.name}{level.style.suffix} {level.shows}"
  })
}

test "a contract's counters and paths are recovered" {
  labels = "1. 1.1 (a) (b) (i) (ii) 1.2 2. 2.1 (a)"
  found = recovered(labels)
  expect found.depths() == [0, 1, 2, 2, 3, 3, 1, 0, 1, 2]
  expect levels_of(found)
    == ["decimal. counter", "decimal path", "(lower-alpha) counter", "(lower-roman) counter"]
  expect numbers_of(labels) == "1 1,1 1,1,1 1,1,2 1,1,2,1 1,1,2,2 1,2 2 2,1 2,1,1"
  expect found.layout.label_items(found.depths()).join(" ") == labels
}

test "a seven-level outline is recovered and renumbered" {
  found = recovered("I. A. 1. a. (1) (a) (i) (ii) B. II.")
  expect found.depths() == [0, 1, 2, 3, 4, 5, 6, 6, 1, 0]
  expect not found.items.any(item => item.is_doubtful)
  expect found.layout.label_items([0, 1, 1, 2, 3, 4, 5, 6, 0, 1]).join(" ")
    == "I. A. B. 1. a. (1) (a) (i) II. A."
}

test "so are Greek letters with footnote marks under them" {
  found = recovered("α) * † β) *")
  expect found.depths() == [0, 1, 1, 0, 1]
  expect levels_of(found) == ["lower-greek) counter", "footnotes counter"]
  expect found.layout.label_items([0, 1, 1, 1, 1, 1, 1, 1, 0]).join(" ") == "α) * † ‡ § ‖ ¶ ** β)"
}

test "later labels settle whether (i) is a letter or a numeral" {
  expect numbers_of("(h) (i) (i) (ii) (j)") == "8 9 9,1 9,2 10"
  expect recovered("(h) (i) (i) (ii) (j)").layout.start == 8
  expect numbers_of("(h) (i) (ii) (i) (j)") == "8 8,1 8,2 9 10"
  expect numbers_of("(h) (i) (j)") == "8 9 10"
}

test "continuing a level beats opening one" {
  expect numbers_of("(h) (i) (i) (j)") == "8 9? 9,1? 10"
  expect numbers_of("(g) (h) (i)") == "7 8 9?"
  expect levels_of(recovered("(g) (h) (i)")) == ["(lower-alpha) counter"]

  // Even when the level that's continued is far outside the last item.
  expect numbers_of("(h) 1. A. (i)") == "8 8,1 8,1,1 9?"
}

test "continuing a deeper level beats continuing a shallower one" {
  expect numbers_of("(u) (i) (ii) (iii) (iv) (v)") == "21 21,1 21,2 21,3 21,4 21,5?"
  expect numbers_of("(u) (i) (ii) (iii) (iv) (v) (w)") == "21 21,1 21,2 21,3 21,4 22 23"
}

test "the numbers nearest zero are taken, and then the earliest styles" {
  expect levels_of(recovered("i.")) == ["lower-roman. counter"] and numbers_of("i.") == "1"
  expect levels_of(recovered("y. z. aa. bb.")) == ["lower-repeated. counter"]
  expect numbers_of("y. z. aa. bb.") == "25 26 27 28"
  expect levels_of(recovered("a. (a)")) == ["lower-alpha. counter", "(lower-alpha) counter"]
  expect levels_of(recovered("a. (a)", [lower_repeated, lower_alpha]))
    == ["lower-repeated. counter", "(lower-repeated) counter"]
}

test "nearness to zero goes by the farthest number, and not by the first" {
  rising = Style("rising", :alphabetic(["-a", "-b", "c"]))
  signed = Style("signed", :positional(["c", "b", "a"]))
  expect numbers_of("-a -b", [rising, signed]) == "1 2"
  expect numbers_of("-a -b c", [rising, signed]) == "-2 -1 0"
}

test "an inner level's style settles a tie before the outermost level's punctuation does" {
  // In this style, "(x)" is either 1 in parentheses, or -1 with one after it.
  signed = Style("signed", :positional(["o", "x"]), negative: "(")
  opened = lower_alpha.wrapped("(", "")
  expect numbers_of("(x)", [signed]) == "-1"
  expect numbers_of("(x) (x.a", [signed, lower_alpha, opened]) == "-1 -1,1"
  expect numbers_of("(x) (x.a", [signed, opened, lower_alpha]) == "1 1,1"
}

test "a document is refused at the first label that nothing fits" {
  expect recovered(
    each("1. (a) (b) (d)", "1. 1.1 2. 1.2", "1. (a) 2. (i)", "I. II. III. IIII.")
  ) fails :no_nesting(3)

  expect recovered("1. 2. 1.") fails :no_nesting(2)
  expect recovered("1.1 1.2") fails :no_nesting(0)
  expect recovered("1.", []) fails :no_nesting(0)
  expect recovered("") fails :empty
}

test "missing items and skipped levels aren't recovered" {
  expect recovered(each("1. 3.", "1. 1.1.1")) fails :no_nesting(1)
}

test "a recovered layout renumbers an edited document" {
  styles = common_styles + [upper_roman.wrapped("Part ", "")]
  found = recover(["Part IV", "IV.1", "(a)", "IV.2", "Part V"], styles)
  expect found.depths() == [0, 1, 2, 1, 0] and not found.items.any(item => item.is_doubtful)
  expect found.layout.label_items([0, 1, 1, 2, 1, 0, 1])
    == ["Part IV", "IV.1", "IV.2", "(a)", "IV.3", "Part V", "V.1"]
}

test "a level's fallback may write its later numbers, but not its first" {
  expect numbers_of("mmmcmxcix 4000 4000.1", [lower_roman, decimal]) == "3999 4000 4000,1"
  expect recovered("4000", [lower_roman]) fails :no_nesting(0)

  from_two = Style("from-two", :alphabetic(["x", "y"]), Range { from: 2 })
  expect recovered("a. (1) (y)", [lower_alpha, from_two]) fails :no_nesting(1)

  // This style's 1 is its fallback's, which is enough to keep decimal from nesting under it.
  expect recovered("y. 1.", [from_two, decimal]) fails :no_nesting(1)
  expect numbers_of("y. 1)", [from_two, decimal]) == "2 2,1"
}

test "the outermost level may start at any number, and stops at the largest" {
  expect numbers_of("-1. -1.1 0. 1. 1.1") == "-1 -1,1 0 1 1,1"
  (smallest, largest) = (Int.min_value(), Int.max_value())
  expect recovered("{smallest} {smallest + 1}").layout.start == smallest
  expect numbers_of("{largest - 1} {largest} a") == "{largest - 1} {largest} {largest},1"
  expect recovered("{largest} {each(i128(largest) + 1, i128(smallest))}") fails :no_nesting(1)
}

test "an alphabet that only a late label settles is used from the start" {
  letters = List.filled_by(28, i => lower_repeated.wrapped("2.", "").write(i + 1))
  expect levels_of(recovered("1. 1.a 2. {letters.join(" ")}"))
    == ["decimal. counter", "lower-repeated path"]
}

test "a first label that two numbers share isn't silently taken for one of them" {
  czech = Style("czech", :alphabetic(["c", "h", "ch"]))
  found = recovered("ch", [czech])
  expect found.layout.start == 3 and found.other_starts == [5]
  expect recovered("ch cc", [czech]).other_starts.is_empty()
  expect recovered("i.").other_starts.is_empty()
}

test "recovery fails as guessing does if a search gives up" {
  styles = [lower_alpha, runs(max_splits: 0)]
  expect counters.guess(["aaaaaaaa"], styles) fails :too_many_splits
  expect recovered("aaaaaaaa", styles) fails :too_many_splits
}

test "a huge label that wasn't given is never built" {
  tally = Style("tally", :symbolic(["|"]), max_symbols: Int.max_value())
  digits = counters.each_char("0123456789")
  short = Style("short", :positional(digits), Range { to: 99_999_999_999 }, tally)
  expect recovered("99999999999 100000000000", [short]) fails :no_nesting(1)
}

test "a refusal says what's wrong" {
  expect "{RecoveryError.empty}" == "there are no labels"
  expect "{RecoveryError.no_nesting(3)}"
    == "the label at index 3 doesn't follow from those before it"
}
