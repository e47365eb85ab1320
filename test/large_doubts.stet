// Recovers documents of 100,000 labels with many doubtful items, and fails if one is slow or wrong.

import counters { Level, decimal, lower_alpha, upper_alpha }
import ./support/documents { Document }
import ./support/large { check_large, section_depths, size, written }
import ./support/samples { punctuation }

// The sections 1. to 10000., each followed by (a) to (i).
fn sections() -> Document {
  levels = [
    Level { style: decimal.wrapped("", ".") },
    Level { style: lower_alpha.wrapped("(", ")") },
  ]

  Document {
    ..written("sections", levels, section_depths()),
    is_doubtful: List.filled_by(size, i => i % 10 == 9),
  }
}

// Twelve levels of letters each stop at an "i" that could have opened a level of numerals, which
// keeps 4,096 nestings possible. Every other form of counter is used too, and the innermost level
// has all of the remaining items.
fn multiplied_doubts() -> Document {
  var levels = List<Level>(), depths = List<Size>()
  for (style, count) in [
    (counters.lower_greek, 1),
    (counters.footnotes, 1),
    (lower_alpha, 9),
    (upper_alpha, 9),
    (decimal, 1),
  ] {
    for (before, after) in punctuation {
      depths.grow_by(count, levels.size)
      levels.push(Level { style: style.wrapped(before, after) })
    }
  }

  depths.grow_to(size, depths[depths.size - 1])

  // The first "i" comes after twelve single items and eight letters.
  Document {
    ..written("multiplied doubts", levels, depths),
    is_doubtful: List.filled_by(size, i => i >= 20),
  }
}

fn main() {
  for document in [sections(), multiplied_doubts()] { check_large(document) }
}
