import counters { Layout, Level, Outline, decimal, lower_alpha, lower_roman, upper_roman }

fn dotted(start: Int) -> Layout {
  Layout(
    [
      Level { style: decimal.wrapped("", ".") },
      Level { style: lower_alpha.wrapped("", "."), shows: :path },
    ],
    start,
  )
}

expect Layout([]) fails :no_levels
expect Layout([Level { style: decimal }]).label_items([0, 0]) == ["1", "2"]
expect dotted(1).label_items([]).is_empty()

test "a layout counts from its start, through skipped levels and those beyond its last" {
  expect dotted(7).label_items([0, 1, 2, 0, 2]).join(" ") == "7. 7.a. 7.a.a. 8. 8.a.a."
  expect dotted(-1).label_items([2, 1, 0, 1]).join(" ") == "-1.a.a. -1.b. 0. 0.a."
}

test "a count past the largest integer is refused" {
  largest = Int.max_value()
  expect dotted(largest).label_items([0, 1]) == ["{largest}.", "{largest}.a."]
  expect dotted(largest).label_items([0, 0]) fails :count_too_large(1)
  expect dotted(largest - 1).label_items([1, 0, 1, 0]) fails :count_too_large(3)
}

test "only the item's own level's wrapping goes round its label" {
  layout = Layout(
    [
      Level { style: upper_roman.wrapped("Part ", ":") },
      Level { style: lower_alpha.wrapped("(", ")") },
      Level { style: lower_roman.wrapped("[", "]"), shows: :path },
      Level { style: decimal.wrapped("", ")") },
    ],
    start: 3999,
  )

  expect layout.label_items([0, 1, 2, 3, 4, 0, 2]).join(" ")
    == "Part MMMCMXCIX: (a) [MMMCMXCIX.a.i] 1) 1) Part 4000: [4000.a.i]"
}

type Depth = Size where it <= 5

test "a layout of paths labels a document as an outline does" (nested: List<Depth>) {
  depths = nested.map(depth => Size(depth))
  styles = [decimal, lower_alpha, lower_roman]
  layout = Layout(styles.map(style => Level { style, shows: :path }))
  expect layout.label_items(depths) == Outline(styles).label_items(depths)
}

test "a layout's failures say what's wrong" {
  expect "{counters.LayoutError.no_levels}" == "a layout needs at least one level"
  expect "{counters.LayoutError.count_too_large(4)}"
    == "the item at index 4 would count past the largest integer"
}
