// Recovery's limit on steps. test/hard_documents.stet has the documents that reach the default one.

import counters { RecoveryError, decimal, recover }
import ../test/support/samples { paired_doubts, runs, up_to }

test "recovery gives up at its limit, and answers once that's raised" {
  (labels, paired) = paired_doubts(up_to(7))
  styles = [decimal] + paired
  expect recover(labels, styles, max_steps: 10_000) fails :too_many_steps
  found = recover(labels, styles, max_steps: each(100_000, 1 << 56))
  expect found.depths() == List.filled_by(labels.size, i => Size(i / 2))
}

type Limit = Size where it <= 20_000

test "whatever the limit, the answer or the refusal is exact unless it gives up" (
  max_steps: Limit,
  has_slip: Bool,
) {
  (fitting, paired) = paired_doubts(up_to(6))
  styles = [decimal] + paired
  labels = if has_slip { fitting + ["2"] } else { fitting }
  found = recover(labels, styles, max_steps) catch RecoveryError(problem) {
    expect problem is :too_many_steps or (has_slip and problem == :no_nesting(fitting.size))
    return
  }

  expect not has_slip
  expect found.depths() == List.filled_by(labels.size, i => Size(i / 2))
  expect found.items.map(item => item.is_doubtful) == List.filled_by(labels.size, i => i > 0)
}

test "a slip is only reported if recovery reaches it within the limit" {
  (labels, styles) = paired_doubts(up_to(7))
  expect recover(labels + ["?"], styles) fails :no_nesting(32)
  expect recover(labels + ["?"], styles, max_steps: 0) fails :too_many_steps

  var early = labels
  early.insert(2, "?")
  expect recover(early, styles) fails :no_nesting(2)
  expect recover(early, styles, max_steps: 0) fails :no_nesting(2)
}

test "starts count toward the limit as nestings do" {
  expect recover(["a".repeat(15)], [runs()], max_steps: 1000) fails :too_many_steps
  expect recover(["a".repeat(15)], [runs()], max_steps: 10_000).other_starts.size == 986
}

test "an easy beginning costs nothing, and saves up nothing for later" {
  (hard, paired) = paired_doubts(up_to(7))
  styles = [decimal] + paired
  easy = List.filled_by(1000, i => "{i + 1}")
  expect recover(easy, styles, max_steps: 0).items.size == 1000
  expect recover(easy + hard, styles, max_steps: 10_000) fails :too_many_steps
}

test "giving up names the limit, and no label" {
  expect "{RecoveryError.too_many_steps}"
    == "the labels can be taken in more ways than max_steps allows"
}
