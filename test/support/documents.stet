// Recovers a document within bounds on time and memory, and checks the answer. Each script in test/
// builds some documents and calls these checks.

import counters { ReadError, Recovery, RecoveryError, Style, decimal, recover }
import tasks
import ./samples { paired_doubts }

// Scripts aren't optimized, which makes them about three times as slow. So these bounds hold a
// short document to the ten seconds that it may take in an optimized build.
const short_bounds = tasks.Limits { cpu: :total(30s), memory: 1_000_000_000 }

// A document, what the rules say of it, and what recovering it may cost.
pub data Document {
  name: Text,
  labels: List<Text>,
  styles: List<Style>,
  depths: List<Size>,
  is_doubtful: List<Bool>,
  start: Int = 1,
  other_start_count: Size = 0,
  may_give_up: Bool = false,
  bounds: tasks.Limits = short_bounds,
}

data Wrong { document: Text, problem: Text }

Wrong is Shown {
  fn text(self) -> Text { "{@document}: {@problem}" }
}

pub fn Document.of_paired_doubts(order: [Size]) -> Document {
  (labels, styles) = paired_doubts(order)
  Document {
    name: "{order.size} paired doubts",
    labels,
    styles,
    depths: List.filled_by(labels.size, i => Size(i / 2)),
    is_doubtful: List.filled_by(labels.size, i => i > 0),
    may_give_up: order.size > 8,
  }
}

// Adds a level of numbers inside the last item. They're doubtful if it is.
pub fn Document.with_numbers(self, count: Size) -> Document {
  last = @labels.size - 1
  Document {
    ..self,
    labels: @labels + List.filled_by(count, i => "{i + 1}"),
    depths: @depths + List.filled(count, Size(@depths[last] + 1)),
    is_doubtful: @is_doubtful + List.filled(count, @is_doubtful[last]),
  }
}

pub fn Document.check_recovery(self) {
  found = @within_bounds(() => recover(@labels, @styles)) catch RecoveryError(problem) {
    return @require_that(@may_give_up and problem is :too_many_steps, "{problem}")
  }

  @check_answer(found)
}

// The slip is a label that no nesting of the document can go on with.
pub fn Document.check_refusal(self, slip: Str) {
  labels = @labels + [slip]
  _ = @within_bounds(() => recover(labels, @styles)) catch RecoveryError.no_nesting(at) {
    return @require_that(at == @labels.size, "it was refused at index {at}")
  }

  @require_that(false, "a wrong last label was accepted")
}

// With another style on offer there's a limit, but being long or deep doesn't count toward it.
pub fn Document.check_free_steps(self) {
  styles = @styles + [decimal.padded(2, "0")]
  @check_answer(@within_bounds(() => recover(@labels, styles, max_steps: 0)))
}

fn Document.within_bounds(
  self,
  recovery: concurrent fn() -> Recovery fails RecoveryError | ReadError,
) -> Recovery {
  began = Clock.monotonic()
  found = tasks.isolated(@bounds, () => recovery()) catch problem {
    Console.print("{@name}: ended after {Clock.monotonic() - began}: {problem}")
    fail problem
  }

  Console.print("{@name}: recovered in {Clock.monotonic() - began}")
  found
}

fn Document.check_answer(self, found: Recovery) {
  @require_that(found.depths() == @depths, "the depths are wrong")
  @require_that(found.items.map(item => item.is_doubtful) == @is_doubtful, "the doubts are wrong")
  @require_that(@depths.max() == found.layout.levels.size - 1, "the levels are wrong")
  @require_that(found.layout.start == @start, "the start is wrong")
  @require_that(found.other_starts.size == @other_start_count, "the other starts are wrong")
}

fn Document.require_that(self, holds: Bool, problem: Str) {
  if not holds { fail Wrong { document: @name, problem } }
}
