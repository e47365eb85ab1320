// Builds and checks documents of 100,000 labels.

import counters { Layout, Level, common_styles }
import tasks
import ./documents { Document }

pub const size = 100_000

// Each recovery takes up to about 15 seconds. This leaves room for a slow or busy machine.
const large_bounds = tasks.Limits { cpu: :total(60s) }

// Returns the document that these levels write, with nothing doubtful.
pub fn written(name: Str, levels: [Level], depths: [Size]) -> Document {
  Document {
    name,
    labels: Layout(levels).label_items(depths),
    styles: common_styles,
    depths,
    is_doubtful: List.filled(size, false),
    bounds: large_bounds,
  }
}

pub fn repeated<T: Copy + Owned>(pattern: [T]) -> List<T> {
  List.filled_by(size, i => pattern[i % pattern.size])
}

// Each section has nine items under it.
pub fn section_depths() -> List<Size> { repeated([0, 1, 1, 1, 1, 1, 1, 1, 1, 1]) }

pub fn check_large(document: Document) {
  document.check_recovery()
  document.check_refusal(slip: "(k)")
  document.check_free_steps()
}
