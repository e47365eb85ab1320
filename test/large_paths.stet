// Recovers documents of 100,000 labels that show their paths, and fails if one is slow or wrong.

import counters { Level, common_styles, decimal, lower_alpha }
import ./support/documents { Document }
import ./support/large { check_large, repeated, section_depths, size, written }

const lettered_paths = [Level { style: decimal }, Level { style: lower_alpha, shows: :path }]

// Each of these 59 levels of letters could be in either alphabet.
fn deep_paths() -> Document {
  written("deep paths", lettered_paths, repeated(List.filled_by(60, i => Size(i))))
}

// A thousand levels are used at the start and the end, and only the last labels settle an alphabet.
fn long_closed_levels() -> Document {
  descent = List.filled_by(1000, i => Size(i))
  ending = descent + List.filled(30, Size(999))
  between = List.filled(size - descent.size - ending.size, Size(0))
  written("long closed levels", lettered_paths, descent + between + ending)
}

// Sections that each have nine numbers under them, all padded to the largest width.
fn widest_padding() -> Document {
  wide = decimal.padded(1000, "0")
  levels = [Level { style: wide.wrapped("", ".") }, Level { style: wide, shows: :path }]
  Document { ..written("widest padding", levels, section_depths()), styles: common_styles + [wide] }
}

fn main() {
  for document in [deep_paths(), long_closed_levels(), widest_padding()] { check_large(document) }
}
