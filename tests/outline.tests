import counters { Outline, Style, decimal, lower_alpha, lower_roman }

fn dotted() -> Outline { Outline([decimal, lower_alpha, lower_roman]) }

fn legal() -> Outline {
  Outline([decimal, lower_alpha.wrapped("(", ")"), lower_roman.wrapped("(", ")")], separator: "")
}

expect Outline([]) fails :no_levels

test "each level is written in its own style" {
  expect dotted().write([2]) == "2"
  expect dotted().write([2, 2, 3]) == "2.b.iii"
  expect legal().write([1, 1, 4]) == "1(a)(iv)"
  expect dotted().write([-1, 0, 4000]) == "-1.0.4000"
}

test "the last style serves the deeper levels" {
  expect dotted().write([1, 2, 3, 4, 5]) == "1.b.iii.iv.v"
}

test "a document's counters start again under each item" {
  expect dotted().label_items([0, 1, 1, 2, 2, 1, 0, 1]).join(" ")
    == "1 1.a 1.b 1.b.i 1.b.ii 1.c 2 2.a"
}

test "a skipped level counts as its first item" {
  expect dotted().label_items([2, 1, 0, 2]).join(" ") == "1.a.i 1.b 2 2.a.i"
}

type Depth = Size where it <= 4

test "no two items of a document get the same label" (depths: List<Depth>) {
  labels = dotted().label_items(depths.map(depth => Size(depth)))
  expect Set.of(labels).size == depths.size
  for i, label in labels { expect label.count(".") == depths[i] }
}

test "a multilevel label reads back" (first: Int, others: List<Int>) {
  numbers = [first] + others
  for outline in [
    dotted(),
    legal(),
    Outline([decimal], separator: "-"),
    Outline([decimal.wrapped("§ ", "."), counters.lower_greek.wrapped("", ".")], separator: ""),
    Outline([counters.footnotes, lower_roman.wrapped("·", "")], separator: " › "),
  ] {
    expect outline.read(outline.write(numbers)) == numbers
  }
}

test "a multilevel label is read strictly" {
  expect dotted().read(
    each("", ".", "2.", ".2", "2..b", "02.b", "2.B", "2.2", "2.b.iiii", "2.é")
  ) fails :not_a_label

  expect legal()
    .read(each("1(", "1()", "1(a", "1(a)iv", "1(a)(iv))", "(1)", "1(a)é")) fails :not_a_label
}

test "levels that could run together are written, but not read" {
  figures = Outline([decimal, lower_alpha], separator: "")
  expect figures.write([1, 1]) == "1a"
  expect figures.write([1, 0]) == figures.write([10])
  expect figures.read("10") fails :levels_run_together(0)

  expect Outline([lower_alpha], separator: each("x", "0")).read("axb") fails :levels_run_together(0)

  morse = Style("morse", :alphabetic([".", "_"]))
  stars = Style("stars", :symbolic(["*"]), fallback: morse)
  signed = Style("signed", :positional(["0", "1"]), negative: "neg.")
  zeroed = Style("zeroed", :additive([(0, "."), (1, "I")]))
  for style in [morse, stars, signed, zeroed] {
    expect Outline([decimal, style]).read("1.*") fails :levels_run_together(1)
  }
}

test "any ASCII character can be the separator, unless a counter could have it" {
  for byte in 0..128 {
    separator = "{Char(u8(byte))}"
    outline = Outline([decimal, lower_roman, lower_alpha], separator)
    label = ["-12", "xiv", "ab"].join(separator)
    expect outline.write([-12, 14, 28]) == label

    if "0123456789".contains(separator) {
      expect outline.read(label) fails :levels_run_together(0)
    } else if "ivxlcdm".contains(separator) {
      expect outline.read(label) fails :levels_run_together(1)
    } else if "abcdefghijklmnopqrstuvwxyz".contains(separator) {
      expect outline.read(label) fails :levels_run_together(2)
    } else {
      expect outline.read(label) == [-12, 14, 28]
    }
  }
}

test "a label that stops or strays inside a suffix or a separator is refused" {
  outline = Outline([decimal.wrapped("", ".)")], separator: " › ")
  expect outline.read("1.) › 2.)") == [1, 2]
  expect outline.read(each("1.", "1.é", "1.) ", "1.) 2.)", "1.) › ", "1.) › 2.")) fails :not_a_label
}

test "no numbers are written as nothing, which isn't read back" {
  expect dotted().write([]) == "" and dotted().label_items([]).is_empty()
  expect dotted().read("") fails :not_a_label
}
