import counters { Guess, Numbering, Range, Style, common_styles, guess }
import ../test/support/samples { runs }

fn summary(guesses: [Guess]) -> Text {
  guesses.map(found => "{found.style.name} {found.numbers}").join("; ")
}

fn fits(list: Str) -> Text { summary(guess(list.words().list())) }

fn fits_with_gaps(list: Str) -> Text { summary(guess(list.words().list(), numbering: :with_gaps)) }

test "its neighbors decide whether i is a letter or a numeral" {
  expect fits("i ii iii") == "lower-roman [1, 2, 3]"
  expect fits("h i j") == "lower-alpha [8, 9, 10]; lower-repeated [8, 9, 10]"
  expect fits("IV V") == "upper-roman [4, 5]"
  expect fits("U V") == "upper-alpha [21, 22]; upper-repeated [21, 22]"
}

test "a lone label gets every style that fits, with the smallest number first" {
  expect fits("i") == "lower-roman [1]; lower-alpha [9]; lower-repeated [9]"
  expect fits("c") == "lower-alpha [3]; lower-repeated [3]; lower-roman [100]"
}

test "the two kinds of letters part after z" {
  expect fits("z aa ab") == "lower-alpha [26, 27, 28]"
  expect fits("z aa bb") == "lower-repeated [26, 27, 28]"
}

test "one wrong label rules a style out" {
  expect fits(each("i ii iii iiii", "a b C", "1 2 2", "3 2 1", "1 3", "01 02", "1. 2)", "")) == ""
  expect fits("9223372036854775807 -9223372036854775808") == ""
}

test "a style isn't suggested for its fallback's labels alone" {
  expect fits("4000 4001") == "decimal [4000, 4001]"
  expect fits("MMMCMXCIX 4000") == "upper-roman [3999, 4000]"
}

test "punctuation becomes part of the style" {
  [found] = guess(["(ix)", "(x)"]) else panic("one style fits")
  expect found.style.write(11) == "(xi)"
  expect fits(each("1. 2.", "1) 2)", "1: 2:", "[1] [2]")) == "decimal [1, 2]"
}

test "a list with gaps still has to rise" {
  expect fits_with_gaps("i ii iv") == "lower-roman [1, 2, 4]; lower-alpha [9, 243, 256]"
  expect fits_with_gaps("i x c") == "lower-roman [1, 10, 100]"
  expect fits_with_gaps(each("2 2", "3 1")) == ""
}

test "the rest of a list settles a label that's ambiguous alone" {
  czech = Style("czech", :alphabetic(["c", "h", "ch", "i"]))
  expect summary(guess(["ch"], [czech])) == "czech [3]; czech [6]"
  expect summary(guess(["ch", "i"], [czech])) == "czech [3, 4]"
  expect summary(guess(["cc", "ch"], [czech], :with_gaps)) == "czech [5, 6]"
}

test "a caller's own wrapping is kept" {
  chapters = counters.upper_roman.wrapped("Chapter ", "")
  [found] = guess(["Chapter I.", "Chapter II."], [chapters]) else panic("one style fits")
  expect found.style.write(3) == "Chapter III."
}

test "the list's punctuation goes outside a caller's own wrapping" {
  articles = counters.decimal.wrapped("Art. ", "bis")
  [found] = guess(["(Art. 1bis)", "(Art. 2bis)"], [articles]) else panic("one style fits")
  expect found.style.prefix == "(Art. " and found.style.suffix == "bis)"
  expect guess([each("Art. (1bis)", "(Art. 1)bis", "Art. (1)bis")], [articles]).is_empty()
}

test "with gaps, a label gets the lowest number that's above the last one" {
  czech = Style("czech", :alphabetic(["c", "h", "ch", "i"]))
  expect summary(guess(["c", "ch"], [czech], :with_gaps)) == "czech [1, 3]"
  expect summary(guess(["c", "ch", "i"], [czech], :with_gaps)) == "czech [1, 3, 4]"
  expect summary(guess(["c", "ch", "ch"], [czech], :with_gaps)) == "czech [1, 3, 6]"
}

test "with gaps, a label is read higher if the fallback would otherwise write the whole list" {
  hex = Style("hex", :positional(counters.each_char("0123456789abcdef")), Range { from: 16 })
  expect hex.readings("10") == [10, 16]
  expect summary(guess([hex.write(1), hex.write(16)], [hex], :with_gaps)) == "hex [1, 16]"
  expect summary(guess(["1", "10", "11"], [hex], :with_gaps)) == "hex [1, 10, 17]"
  expect summary(guess(["1", "10", "1a"], [hex], :with_gaps)) == "hex [1, 10, 26]"
  expect summary(guess(["1", "9"], [hex], :with_gaps)) == ""
}

test "guesses are ranked by their largest number, and not their first" {
  expect fits_with_gaps("i l") == "lower-alpha [9, 12]; lower-repeated [9, 12]; lower-roman [1, 50]"
}

test "a negative number is ranked by how far it is from zero" {
  binary = Style("binary", :positional(["0", "1"]))
  styles = [counters.decimal, binary]
  expect summary(guess(["-11", "-10"], styles)) == "binary [-3, -2]; decimal [-11, -10]"
  expect summary(guess(["-11", "1"], styles, :with_gaps)) == "binary [-3, 1]; decimal [-11, 1]"
  expect fits("-9223372036854775808") == "decimal [-9223372036854775808]"
}

test "ties keep the order of the styles" {
  styles = [counters.lower_repeated, counters.lower_alpha]
  expect summary(guess(["a", "b"], styles)) == "lower-repeated [1, 2]; lower-alpha [1, 2]"
}

test "guessing fails if a style's search gives up, since that style might have fit" {
  hasty = runs(max_splits: 0)
  expect guess(["aaa"], [counters.lower_alpha, hasty]) fails :too_many_splits
  expect guess(["a", "aaa"], [hasty], :with_gaps) fails :too_many_splits
}

test "two short labels with many readings can't make guessing hang" {
  expect guess(["a".repeat(20), "a".repeat(21)], [runs()], :with_gaps).size == 10_946
}

// Each label has thousands of readings. There's time to search for them once, but not once for each
// reading of another label.
test "guessing takes about as long as reading each label once" {
  plain = runs()
  style = each(plain, Style("odd", :additive([(9_999_999, "*")]), fallback: plain))
  labels = List.filled_by(each(2, 3), i => "a".repeat(18 + i))
  numbering = each(Numbering.all)

  // Each reading has a higher one in the next label, but it needn't be the very next number.
  starts = plain.readings(labels[0]).filter(start => {
    numbering is :with_gaps or List.filled_by(labels.size, i => plain.write(start + i)) == labels
  })

  guessed = guess(labels, [style], numbering).map(found => found.numbers[0]).sorted()
  expect guessed == if style.name == "runs" { starts } else { List<Int>() }
}

test "a long list is guessed in one pass, even if no label can be read as the style's own" {
  hex = Style("hex", :positional(counters.each_char("0123456789abcdef")), Range {
    from: 0x100000,
    to: 0x199999,
  })

  labels = List.filled_by(100_001, i => "{100_000 + i}")

  // Every label but the last could be hexadecimal, but then the last wouldn't be the highest.
  expect guess(labels, [hex], :with_gaps).is_empty()
}

type Start = Int where 1 <= it <= 3999

test "a list is recognized in the style that wrote it, and each guess reproduces it" (
  start: Start,
  steps: [u8; 3],
  numbering: Numbering,
) {
  var numbers: List<Int> = [start]
  for i, step in steps {
    numbers.push(numbers[i] + 1 + if numbering is :with_gaps { Int(step) } else { 0 })
  }

  for style in common_styles {
    labels = numbers.map(number => style.write(number))
    guesses = guess(labels, numbering: numbering)
    expect guesses.any(found => found.style.name == style.name and found.numbers == numbers)
    expect guesses.all(found => found.numbers.map(number => found.style.write(number)) == labels)
  }
}
