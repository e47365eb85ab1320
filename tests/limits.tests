// The limits that README.md gives, each with what it says to do about it.

import counters {
  Layout, Level, Style, common_styles, decimal, each_char, lower_alpha, recover, upper_roman,
}

test "labels can repeat below a layout's last level, until it's given another" {
  flat = recover(["1.", "2."]).layout
  expect flat.label_items([0, 1, 0]) == ["1.", "1.", "2."]

  deeper = Layout(flat.levels + [Level { style: lower_alpha.wrapped("(", ")") }], flat.start)
  expect deeper.label_items([0, 1, 0]) == ["1.", "(a)", "2."]

  paths = Layout(flat.levels + [Level { style: decimal, shows: :path }], flat.start)
  expect paths.label_items([0, 1, 2, 0]) == ["1.", "1.1", "1.1.1", "2."]
}

test "a slip in the first label can pass for letters, unless they aren't offered" {
  found = recover(["I.", "I.", "II."])
  expect found.depths() == [0, 1, 1] and found.layout.start == 9
  expect found.layout.levels.map(level => level.style.name) == ["upper-alpha", "upper-roman"]
  expect not found.items.any(item => item.is_doubtful)
  expect recover(["NOTE", "1.", "2."]).layout.start == 256_729

  expect recover(["I.", "I.", "II."], [upper_roman, decimal]) fails :no_nesting(1)
  expect recover(["NOTE", "1.", "2."], [upper_roman, decimal]) fails :no_nesting(0)
}

test "clauses are refused without their sections' labels" {
  expect recover(["1.1", "1.2", "2.1"]) fails :no_nesting(0)
  expect recover(["1", "1.1", "1.2", "2", "2.1"]).depths() == [0, 1, 1, 0, 1]
}

test "a level that starts at (aa) needs a style of its own" {
  labels: List<Text> = ["1.", "(aa)", "(bb)"]
  expect recover(labels) fails :no_nesting(1)

  doubled = Style(
    "doubled",
    :symbolic(each_char("abcdefghijklmnopqrstuvwxyz").map(letter => letter + letter)),
  )
  expect recover(labels, common_styles + [doubled]).depths() == [0, 1, 1]
}
