// Recovers documents of 100,000 labels, and fails if one is slow or wrong.

import counters { Layout, Level, common_styles, decimal, lower_alpha, upper_alpha }
import tasks
import ./support/documents { Document }
import ./support/samples { punctuation }

const size = 100_000

// Each takes under ten seconds. This leaves room for a slow or busy machine.
const large_bounds = tasks.Limits { cpu: :total(60s) }

// Returns the document that these levels write, with nothing doubtful.
fn written(name: Str, levels: [Level], depths: [Size]) -> Document {
  Document {
    name,
    labels: Layout(levels).label_items(depths),
    styles: common_styles,
    depths,
    is_doubtful: List.filled(size, false),
    bounds: large_bounds,
  }
}

fn repeated<T: Copy + Owned>(pattern: [T]) -> List<T> {
  List.filled_by(size, i => pattern[i % pattern.size])
}

// Each section has nine items under it.
fn section_depths() -> List<Size> { repeated([0, 1, 1, 1, 1, 1, 1, 1, 1, 1]) }

// The sections 1. to 10000., each followed by (a) to (i).
fn sections() -> Document {
  levels = [
    Level { style: decimal.wrapped("", ".") },
    Level { style: lower_alpha.wrapped("(", ")") },
  ]

  Document {
    ..written("sections", levels, section_depths()),
    is_doubtful: List.filled_by(size, i => i % 10 == 9),
  }
}

// Twelve levels of letters each stop at an "i" that could have opened a level of numerals, which
// keeps 4,096 nestings possible. Every other form of counter is used too, and the innermost level
// has all of the remaining items.
fn multiplied_doubts() -> Document {
  var levels = List<Level>(), depths = List<Size>()
  for (style, count) in [
    (counters.lower_greek, 1),
    (counters.footnotes, 1),
    (lower_alpha, 9),
    (upper_alpha, 9),
    (decimal, 1),
  ] {
    for (before, after) in punctuation {
      depths.grow_by(count, levels.size)
      levels.push(Level { style: style.wrapped(before, after) })
    }
  }

  depths.grow_to(size, depths[depths.size - 1])

  // The first "i" comes after twelve single items and eight letters.
  Document {
    ..written("multiplied doubts", levels, depths),
    is_doubtful: List.filled_by(size, i => i >= 20),
  }
}

const lettered_paths = [Level { style: decimal }, Level { style: lower_alpha, shows: :path }]

// Each of these 59 levels of letters could be in either alphabet.
fn deep_paths() -> Document {
  written("deep paths", lettered_paths, repeated(List.filled_by(60, i => Size(i))))
}

// A thousand levels are used at the start and the end, and only the last labels settle an alphabet.
fn long_closed_levels() -> Document {
  descent = List.filled_by(1000, i => Size(i))
  ending = descent + List.filled(30, Size(999))
  between = List.filled(size - descent.size - ending.size, Size(0))
  written("long closed levels", lettered_paths, descent + between + ending)
}

// Sections that each have nine numbers under them, all padded to the largest width.
fn widest_padding() -> Document {
  wide = decimal.padded(1000, "0")
  levels = [Level { style: wide.wrapped("", ".") }, Level { style: wide, shows: :path }]
  Document { ..written("widest padding", levels, section_depths()), styles: common_styles + [wide] }
}

fn main() {
  for document in [
    sections(),
    multiplied_doubts(),
    deep_paths(),
    long_closed_levels(),
    widest_padding(),
  ] {
    document.check_recovery()
    document.check_refusal(slip: "(k)")
    document.check_free_steps()
  }
}
