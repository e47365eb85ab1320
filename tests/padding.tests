import counters {
  Layout, Level, Outline, Range, Style, common_styles, decimal, guess, recover, lower_alpha,
  lower_greek, lower_roman,
}

fn labels(style: Style, numbers: [Int]) -> Text { numbers.map(n => style.write(n)).join(" ") }

fn two_digit() -> Style { decimal.padded(2, "0") }

fn three_letters() -> Style {
  Style("abc", :alphabetic(["a", "b", "c"]), Range { from: 1, to: 3 }, two_digit())
}

test "a short counter is filled out after its sign, and a long one is written whole" {
  expect labels(decimal.padded(3, "0"), [0, 7, 42, 999, 1000, -7, -42])
    == "000 007 042 999 1000 -07 -42"
}

test "the width is in code points, and not in bytes or symbols" {
  expect labels(lower_greek.padded(3, "·"), [1, 25]) == "··α ·αα"

  accented = Style("s", :positional(["o", "e\u{301}"]), negative: "−−").padded(5, "😀")
  expect labels(accented, [0, 1, -1]) == "😀😀😀😀o 😀😀😀e\u{301} −−😀e\u{301}"
}

test "wrapping goes round the padded counter, whichever was given first" {
  expect lower_roman.padded(4, "_").wrapped("(", ")").write(4) == "(__iv)"
  expect lower_roman.wrapped("(", ")").padded(4, "_").write(4) == "(__iv)"
}

test "padding a style again replaces its padding" {
  style = lower_roman.padded(4, "_").wrapped("(", ")")
  expect style.padded(3, "~").write(4) == "(~iv)"
  expect style.padded(1, "~").write(1) == "(i)"
}

test "a number that goes to the fallback has the fallback's padding, if it has any" {
  expect labels(lower_roman.padded(4, "_"), [4, 8, 18, 0]) == "__iv viii xviii 0"
  expect labels(three_letters(), [3, 4, 10]) == "c 04 10"
  expect labels(three_letters().padded(3, "_"), [3, 4, 10]) == "__c 04 10"
}

test "fill doesn't count toward max_symbols" {
  stars = Style("stars", :symbolic(["*"]), max_symbols: 2).padded(4, "_")
  expect labels(stars, [1, 2, 3]) == "___* __** 3"
  expect stars.can_express(2) and not stars.can_express(3)
}

test "a width is from 1 to 1,000, and a fill is one code point" {
  for width in [0, 1001, -1, Int.min_value(), Int.max_value()] {
    expect decimal.padded(width, "0") fails :width_out_of_range(given) and given == width
  }

  for fill in ["", "00", "e\u{301}"] {
    expect decimal.padded(2, fill) fails :fill_not_one_character(given) and given == fill
  }

  expect decimal.padded(0, "") fails :width_out_of_range(0)
  expect decimal.padded(1000, "0").write(7) == "0".repeat(999) + "7"
}

test "in a path, each counter keeps its own level's padding" {
  outline = Outline([decimal, two_digit()])
  expect outline.write([2, 5]) == "2.05" and outline.write([12, 105]) == "12.105"

  layout = Layout([
    Level { style: decimal.padded(3, " ").wrapped("", ".") },
    Level { style: lower_alpha, shows: :path },
    Level { style: two_digit().wrapped("[", "]"), shows: :path },
  ])

  expect layout.label_items([0, 1, 2]) == ["  1.", "  1.a", "[  1.a.01]"]
}

test "a padded counter reads back" {
  three_digit = decimal.padded(3, "0")
  expect ["007", "1000", "-07", "000"].map(label => three_digit.read(label)) == [7, 1000, -7, 0]
  expect lower_roman.padded(4, "_").wrapped("(", ")").read("(__iv)") == 4
  expect lower_roman.wrapped("(", ")").padded(4, "_").read("(__iv)") == 4
  expect ["··α", "·αα"].map(label => lower_greek.padded(3, "·").read(label)) == [1, 25]
  expect three_letters().read("04") == 4
  expect decimal.padded(1000, "0").read("0".repeat(999) + "7") == 7
}

type Width = Int where 1 <= it <= 1000

test "any number reads back from a common style whose fill isn't one of its symbols" (
  number: Int,
  width: Width,
) {
  for plain in common_styles {
    style = plain.padded(width, "·")
    for n in [number, number % 4000, Int.min_value()] { expect style.read(style.write(n)) == n }
  }
}

test "too much fill, too little, or fill in the wrong place is refused" {
  label = each("7", "07", "0007", "01000", "-7", "-007", "0-7", "-00", "00", "", "  7")
  expect decimal.padded(3, "0").read(label) fails :not_a_label
  expect lower_roman.padded(4, "_").read(each("iv", "____", "iv__", "___0")) fails :not_a_label
  expect three_letters().read(each("4", "03", "0c")) fails :not_a_label
}

test "a fill that's also a symbol or the sign can make a label ambiguous" {
  letters = lower_alpha.padded(3, "a")
  expect letters.read("aab") fails :ambiguous([2, 28, 704])
  expect letters.read("bab") == 1380
  expect lower_roman.padded(2, "i").read("iv") fails :ambiguous([4, 5])
  expect decimal.padded(3, "-").read("--7") fails :ambiguous([-7, 7])
}

test "a symbol that starts with the fill keeps its start" {
  expect Style("s", :alphabetic(["_a", "__b"])).padded(4, "_").read("___b") == 2
  expect Style("s", :additive([(0, "00"), (1, "I")])).padded(3, "0").read("000") == 0
}

test "a huge label isn't searched again for each character that looks like fill" {
  tally = Style("tally", :symbolic(["|"]), max_symbols: Int.max_value()).padded(1000, "|")
  expect tally.read("|".repeat(200_000)) == 200_000
}

test "an outline reads padded levels back" {
  outline = Outline([decimal, two_digit()])
  expect outline.read("2.05") == [2, 5] and outline.read("12.105") == [12, 105]
  expect outline.read(each("2.5", "02.05", "2.005")) fails :not_a_label
  expect Outline([decimal.padded(3, " ")], separator: "-").read("- 1-  2") == [-1, 2]
}

test "a level's fill can't mark its end, since the label could be cut inside the fill" {
  dotted = decimal.padded(3, ".")
  stars = Style("stars", :symbolic(["*"]), fallback: dotted)
  for style in [dotted, stars] {
    outline = Outline([decimal, style])
    expect outline.read(outline.write([1, 0, 2])) fails :levels_run_together(1)
  }

  expect Outline([dotted.wrapped("", ")")]).read("..1)...2)") == [1, 2]
  expect Outline([dotted.padded(1, ".")]).read("1.2") == [1, 2]
}

test "a padded style is guessed only if it's offered" {
  list = ["[0009]", "[0010]", "[0011]"]
  [found] = guess(list, [decimal.padded(4, "0")]) else panic("one style fits")
  expect found.numbers == [9, 10, 11] and found.style.name == "decimal"
  expect found.style.prefix == "[" and found.style.suffix == "]"
  expect found.style.write(12) == "[0012]"
  expect guess(list).is_empty()
}

test "a padded list with gaps is guessed only if each label has all of its fill" {
  styles = [decimal.padded(4, "0")]
  list = ["[0001]", "[0005]", "[0010]"]
  expect guess(list, styles, :with_gaps).map(found => found.numbers) == [[1, 5, 10]]
  expect guess(list, styles).is_empty()
  expect guess(["[0001]", "[005]", "[0010]"], styles, :with_gaps).is_empty()
}

test "a contract with padded sections is recovered and renumbered" {
  contract = ["1.", "1.01", "1.02", "(a)", "2.", "2.01"]
  found = recover(contract, common_styles + [two_digit()])
  expect found.depths() == [0, 1, 1, 2, 0, 1] and not found.items.any(item => item.is_doubtful)
  expect found.layout.label_items([0, 1, 1, 1, 2, 0, 1]).join(" ")
    == "1. 1.01 1.02 1.03 (a) 2. 2.01"
  expect recover(contract) fails :no_nesting(1)
}

test "recovery lists the other starts that a fill makes possible" {
  found = recover(["aab", "aac"], [lower_alpha.padded(3, "a")])
  expect found.layout.start == 2 and found.other_starts == [28, 704]
}

test "a later label settles a start whose sign could be fill" {
  styles = [decimal.padded(3, "-")]
  alone = recover(["--7"], styles)
  expect alone.layout.start == -7 and alone.other_starts == [7]

  (next, start) = each(("--8", 7), ("--6", -7))
  found = recover(["--7", next], styles)
  expect found.layout.start == start and found.other_starts.is_empty()
}

test "a recovered level may run on into a padded fallback, but can't start there" {
  found = recover(["b)", "c)", "04)", "05)"], [three_letters()])
  expect found.depths() == [0, 0, 0, 0] and found.layout.levels.size == 1
  expect found.layout.start == 2
  expect found.layout.label_items([0, 0, 0, 0, 0]).join(" ") == "b) c) 04) 05) 06)"
  expect recover(["04)", "05)"], [three_letters()]) fails :no_nesting(0)
}

test "a padded document is recovered and renumbered from below zero" {
  found = recover(["-01.", "000.", "000.001", "001."], [decimal.padded(3, "0")])
  expect found.layout.start == -1 and found.depths() == [0, 0, 1, 0]
  expect found.layout.label_items([0, 1, 0, 0, 1]).join(" ") == "-01. -01.001 000. 001. 001.001"
}

fn padding_of(style: Style) -> (Int, Text)? {
  style.padding().map(padding => (Int(padding.width), Text(padding.fill)))
}

test "a padded guess or level can be told from a plain one of the same name" {
  styles = common_styles + [two_digit()]
  guesses = guess(["10.", "11."], styles)
  expect guesses.map(found => found.style.name) == ["decimal", "decimal"]
  expect guesses.map(found => padding_of(found.style)) == [none, (2, "0")]

  levels = recover(["1.", "1.01", "1.02"], styles).layout.levels
  expect levels.map(level => padding_of(level.style)) == [none, (2, "0")]
}

test "a style tells its own last padding, and not its fallback's" {
  expect padding_of(lower_roman.padded(4, "_").wrapped("(", ")").padded(3, "·")) == (3, "·")
  expect padding_of(decimal.padded(1, "0")) == (1, "0")
  expect three_letters().padding() is none
}

// Builds a style again from just what a caller can see of it.
fn restored(style: Style) -> Style {
  named = common_styles.first_where(each => each.name == style.name) else panic("it's a common one")
  plain = named.wrapped(style.prefix, style.suffix)
  if style.padding() is some(padding) { plain.padded(padding.width, padding.fill) } else { plain }
}

test "whichever guess is picked, what it shows is enough to save it" (
  width: Width,
  fill: Char,
  number: u16,
  other: Int,
) {
  offered = common_styles + common_styles.map(plain => plain.padded(width % 4 + 1, "{fill}"))
  for style in offered {
    for found in guess(["({style.write(number)})"], offered) {
      saved = restored(found.style)
      expect [1, Int(number), other].all(n => saved.write(n) == found.style.write(n))
    }
  }
}
