import counters { Outline, decimal, lower_alpha, lower_roman }

fn dotted() -> Outline { Outline([decimal, lower_alpha, lower_roman]) }

fn legal() -> Outline {
  Outline([decimal, lower_alpha.wrapped("(", ")"), lower_roman.wrapped("(", ")")], separator: "")
}

expect Outline([]) fails :no_levels

test "each level is written in its own style" {
  expect dotted().write([2]) == "2"
  expect dotted().write([2, 2, 3]) == "2.b.iii"
  expect legal().write([1, 1, 4]) == "1(a)(iv)"
  expect dotted().write([-1, 0, 4000]) == "-1.0.4000"
}

test "the last style serves the deeper levels" {
  expect dotted().write([1, 2, 3, 4, 5]) == "1.b.iii.iv.v"
}

test "a document's counters start again under each item" {
  expect dotted().label_items([0, 1, 1, 2, 2, 1, 0, 1]).join(" ")
    == "1 1.a 1.b 1.b.i 1.b.ii 1.c 2 2.a"
}

test "a skipped level counts as its first item" {
  expect dotted().label_items([2, 1, 0, 2]).join(" ") == "1.a.i 1.b 2 2.a.i"
}

type Depth = Size where it <= 4

test "no two items of a document get the same label" (depths: List<Depth>) {
  labels = dotted().label_items(depths.map(depth => Size(depth)))
  expect Set.of(labels).size == depths.size
  for i, label in labels { expect label.count(".") == depths[i] }
}
