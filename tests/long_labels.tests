// A high max_symbols lets a style write very long labels. Nothing else should have to build them.

import counters { Style, guess }

test "a few digits are refused at once by a tally that has no limit" {
  tally = Style("tally", :symbolic(["|"]), max_symbols: Int.max_value())
  expect tally.read("99999999999") fails :not_a_label
  expect tally.can_express(99_999_999_999)
  expect guess(["99999999999"], [tally]).is_empty()
}
