// Styles and labels that the tests and the scripts share.

import counters { Range, Style, each_char }

// What README.md says is recognized, in the order that settles ties. The package has its own list,
// and this one has to stay apart from it, or a slip there would be copied here.
pub const punctuation: List<(Text, Text)> = [
  ("", ""),
  ("", "."),
  ("", ")"),
  ("", ":"),
  ("(", ")"),
  ("[", "]"),
]

pub fn alphabet(letters: Str) -> Style { Style(letters, :alphabetic(each_char(letters))) }

// Every label is a run of a's, and the longer it is, the more numbers share it. Without max_splits,
// this has the package's default, which is how that gets tested.
pub fn runs(range: Range? = none, max_splits: Size? = none) -> Style {
  system: counters.System = :alphabetic(["a", "aa"])
  match max_splits {
    some(limit) => Style("runs", system, range, max_splits: limit)
    none => Style("runs", system, range)
  }
}

// Returns the labels "a0 x0 a1 x1 … b0 x0 b1 x1 …", and their styles. Each "x" could continue a
// level or open one, but only one of the two with the same digits can open one, so each pair
// doubles recovery's work. The second half has its digits in this order.
pub fn paired_doubts(order: [Size]) -> (List<Text>, List<Style>) {
  var labels = List<Text>(), styles = List<Style>()
  for i in 0..order.size {
    for letters in ["ax", "bx", "xy"] { styles.push(alphabet(letters).wrapped("", "{i}")) }
    labels += ["a{i}", "x{i}"]
  }

  for i in order { labels += ["b{i}", "x{i}"] }

  (labels, styles)
}

pub fn up_to(last: Size) -> List<Size> { List.filled_by(last + 1, i => Size(i)) }
