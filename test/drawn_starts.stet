// Recovers drawn documents that very many starts fit, and fails if one is wrong or goes over the
// bounds for a short document.

import ./support/drawing { draw_many_starts }

fn main() {
  for seed in 0..12 { draw_many_starts(u64(seed)).check_recovery() }
}
