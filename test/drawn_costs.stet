// Draws documents on which recovery may have to give up, and holds them to the same bounds as those
// in hard_documents.stet.

import counters
import random
import ./drawn_starts { draw_many_starts }
import ./hard_documents { Document, paired_document }
import ./support/samples { up_to }

// Draws a document that either very many nestings or very many starts fit, and that then goes on
// for thousands of labels.
fn draw_costly(seed: u64) -> Document {
  var rng = random.new(seed)
  var order = up_to(Size(rng.between(8, 30)))
  rng.shuffle(edit order)
  opening = if seed % 3 == 0 { draw_many_starts(seed) } else { paired_document(order) }
  Document {
    ..opening,
    name: "{opening.name}, and then numbers",
    styles: opening.styles + [counters.decimal],
    may_give_up: true,
  }.with_numbers(Size(rng.between(1000, 5000)))
}

fn main() {
  for seed in 0..6 { draw_costly(u64(seed)).check() }
}
