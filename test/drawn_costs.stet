// Recovers drawn documents on which recovery may have to give up, and fails if one is wrong or goes
// over the bounds for a short document.

import ./support/drawing { draw_costly }

fn main() {
  for seed in 0..6 { draw_costly(u64(seed)).check_recovery() }
}
