// Turns a label back into a number.

part of counters

pub type ReadError =
  // The style doesn't write any number in this way.
  | not_a_label
  // It writes all of these numbers in this way.
  | ambiguous(List<Int>)
  // The label splits into symbols in too many ways to try. Only symbols that overlap can do that.
  | too_many_splits
  // In this outline, nothing marks the end of the level at this depth, as in "1a".
  | levels_run_together(Int)

ReadError is Shown {
  fn text(self) -> Text {
    match self {
      :not_a_label => "the style doesn't write any number in this way"
      :ambiguous(numbers) => "the style gives this label to {numbers.size} different numbers"
      :too_many_splits => "the label splits into symbols in more ways than max_splits allows"
      :levels_run_together(depth) => "nothing marks where the level at depth {depth} ends"
    }
  }
}

// Returns the number that the style writes as exactly this label. If a fallback happens to write
// the label of a number in the style's range, the one in the range is returned.
pub fn Style.read(self, label: Str) -> Int fails ReadError {
  numbers = @readings(label)
  in_range = numbers.filter(number => @own.range.has(number))
  only(if in_range.is_empty() { numbers } else { in_range })
}

fn only(numbers: [Int]) -> Int fails ReadError {
  if numbers.is_empty() { fail :not_a_label }
  if numbers.size > 1 { fail :ambiguous(numbers) }
  numbers[0]
}

// Returns every number that the style writes as this label, in its range or not, from the lowest
// up. It can only fail with :too_many_splits.
pub fn Style.readings(self, label: Str) -> List<Int> fails ReadError {
  rest = label.bytes.strip_prefix(@prefix) else return []
  bare = rest.strip_suffix(@suffix) else return []

  var numbers = @own.candidates(bare)
  for tier in @fallbacks { numbers.extend(tier.candidates(bare)) }
  if bare.to_int() is some(number) { numbers.push(number) }
  numbers.sort()
  numbers.dedup()

  // This is what makes reading strict. It refuses "-0", and "4" where the style would write "IV".
  numbers.filter(number => @write(number) == label)
}

// Returns whether each of these numbers reads back as itself. It tries them one by one.
pub fn Style.is_reversible_over(self, numbers: Range) -> Bool {
  for number in numbers.from..=numbers.to {
    read_back = @read(@write(number)) catch _ { return false }
    if read_back != number { return false }
  }

  true
}

// Includes every number that this tier writes as the text, and may include others.
fn Tier.candidates(self, text: [u8]) -> List<Int> fails ReadError {
  var numbers = List<Int>()
  if @range.to >= 0 {
    for found in @find(text, magnitude(@range.to)) {
      if Int.of(found) is some(number) { numbers.push(number) }
    }
  }

  if @range.from < 0 and text.strip_prefix(@negative) is some(unsigned) {
    for found in @find(unsigned, magnitude(@range.from)) {
      if Int.of(-i128(found)) is some(number) { numbers.push(number) }
    }
  }

  numbers
}

fn Tier.find(self, text: [u8], largest: u64) -> List<u64> fails ReadError {
  // The search takes memory for each symbol, so a huge label is turned away first.
  if @notation.is_too_long(text, @max_symbols) { return [] }
  @notation.find(text, largest, @max_splits) else fail :too_many_splits
}
