// Recovers short documents that very many starts or nestings fit, and fails if one is wrong or goes
// over the bounds for a short document.

import counters { Style, common_styles, each_char }
import ./support/documents { Document }
import ./support/samples { alphabet, punctuation, runs, up_to }

fn flat_list(name: Str, labels: [Text], style: Style) -> Document {
  Document {
    name,
    labels,
    styles: [style],
    depths: List.filled(labels.size, Size(0)),
    is_doubtful: List.filled(labels.size, false),
  }
}

// The first label has 317,811 readings, and the second follows only one of them.
fn settled_start() -> Document {
  labels: List<Text> = ["a".repeat(27), "a".repeat(15)]
  Document { ..flat_list("settled start", labels, runs(max_splits: 1_000_000)), start: 24_574 }
}

// All 30 labels are 22 a's.
fn padded_runs() -> Document {
  style = runs().padded(22, "a")
  labels = List.filled_by(30, i => style.write(i + 1))
  Document { ..flat_list("padded runs", labels, style), other_start_count: 20_271 }
}

fn lone_label() -> Document {
  Document {
    ..flat_list("lone label", ["a".repeat(26)], runs(max_splits: 10_000_000)),
    start: 16_382,
    other_start_count: 196_417,
  }
}

// Twelve levels stop at an "i" that could have been a numeral. Twelve more have these letters, and
// then come 3,000 numbers.
fn rival_alphabets(letters: Str) -> Document {
  var labels = List<Text>(), depths = List<Size>(), depth: Size = 0
  for run in ["abcdefghi", "ABCDEFGHI", letters, letters.upper_ascii()] {
    for (before, after) in punctuation {
      for letter in each_char(run) { labels.push(before + letter + after) }
      depths.grow_to(labels.size, depth)
      depth += 1
    }
  }

  Document {
    name: "rival alphabets, at \"{letters}\"",
    labels,
    styles: common_styles + [alphabet("ki"), alphabet("KI")],
    depths,
    is_doubtful: List.filled_by(labels.size, i => i >= 8),
    may_give_up: letters == "ki",
  }.with_numbers(3000)
}

fn main() {
  for document in [padded_runs(), lone_label(), settled_start()] { document.check_recovery() }
  for last in [7, 20, 39] { Document.of_paired_doubts(up_to(last)).check_recovery() }
  for letters in ["k", "ki"] { rival_alphabets(letters).check_recovery() }
}
