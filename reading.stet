// Turns a label back into a number. If the search for it gives up, rescue.stet has a second try.

part of counters

pub type ReadError =
  // The style doesn't write any number in this way.
  | not_a_label
  // It writes all of these numbers in this way.
  | ambiguous(List<Int>)
  // The label splits into symbols in too many ways to try. Only symbols that overlap can do that.
  | too_many_splits
  // In this outline, nothing marks the end of the level at this depth, as in "1a".
  | levels_run_together(Int)

ReadError is Shown {
  fn text(self) -> Text {
    match self {
      :not_a_label => "the style doesn't write any number in this way"
      :ambiguous(numbers) => "the style gives this label to {numbers.size} different numbers"
      :too_many_splits => "the label splits into symbols in more ways than max_splits allows"
      :levels_run_together(depth) => "nothing marks where the level at depth {depth} ends"
    }
  }
}

// Returns the number that the style writes as exactly this label. If a fallback happens to write
// the label of a number in the style's range, the one in the range is returned.
pub fn Style.read(self, label: Str) -> Int fails ReadError {
  // Reading is strict, and never picks one of two numbers in the range.
  claim if succeeds { @label_of(result) == label }
  claim if succeeds {
    every other: Int {
      if other != result and @label_of(other) == label {
        @own.range.has(result) and not @own.range.has(other)
      }
    }
  }

  // A label is only refused for the reason that's given.
  claim if fails :too_many_splits { @has_shared_spelling() }
  claim if fails :not_a_label {
    every number: Int { @label_of(number) != label }
  }

  claim if fails :ambiguous(shared) {
    shared.size >= 2
      and shared[0] < shared[1]
      and every number in shared { @label_of(number) == label }
  }

  claim if fails :ambiguous(shared) {
    every number: Int {
      if @own.range.has(number) and @label_of(number) == label {
        shared.has(number) and every other in shared { @own.range.has(other) }
      }
    }
  }

  claim if fails :too_many_splits and @own.can_be_read_alone() {
    every number: Int { not (@own.range.has(number) and @label_of(number) == label) }
  }

  claim never fails :levels_run_together(_)

  numbers = @readings(label) catch problem {
    inside = @rescue_readings(label) else fail problem
    if inside.is_empty() { fail problem }
    inside
  }

  in_range = numbers.filter(number => @own.range.has(number))
  sole_reading(if in_range.is_empty() { numbers } else { in_range })
}

// Returns a label's number if it has just one, and otherwise says why it can't be read.
fn sole_reading(numbers: [Int]) -> Int fails ReadError {
  if numbers.is_empty() { fail :not_a_label }
  if numbers.size > 1 { fail :ambiguous(numbers) }
  numbers[0]
}

// Returns every number that the style writes as this label, in its range or not, from the lowest
// up. It can only fail with :too_many_splits.
pub fn Style.readings(self, label: Str) -> List<Int> fails ReadError {
  claim if succeeds {
    every number: Int { result.has(number) == (@label_of(number) == label) }
  }

  claim if succeeds { is_rising(result) }
  claim if fails { fails :too_many_splits and @has_shared_spelling() }

  bare = @unwrap(label) else return []
  @keep_written_as(@candidates(bare), label)
}

// Returns the counter inside a label, or none if it doesn't have the style's wrapping.
fn Style.unwrap(self, label: Str) -> [u8]? {
  claim every number: Int {
    if @label_of(number) == label { result is some(bare) and @bare_label_of(number) == bare }
  }

  rest = try label.bytes.strip_prefix(@prefix)
  rest.strip_suffix(@suffix)
}

// Returns the candidates that are written as exactly this label.
fn Style.keep_written_as(self, candidates: [Int], label: Str) -> List<Int> {
  claim every number: Int {
    result.has(number) == (candidates.has(number) and @label_of(number) == label)
  }

  claim if is_rising(candidates) { is_rising(result) }

  // This is what makes reading strict. It refuses "-0", and "4" where the style would write "IV".
  candidates.filter(number => @is_written_as(number, label))
}

// Returns whether each of these numbers reads back as itself. It writes and reads each of their
// labels, however long they are.
pub fn Style.is_reversible_over(self, numbers: Range) -> Bool {
  spec all_read_back = every number in numbers.from..=numbers.to { @reads_as(number, number) }

  claim if result { all_read_back }
  claim if not result { not all_read_back or @has_shared_spelling() }

  for number in numbers.from..=numbers.to {
    read_back = @read(@write(number)) catch _ { return false }
    if read_back != number { return false }
  }

  true
}

// Includes every number that this style writes as the text, and may include others.
fn Style.candidates(self, text: [u8]) -> List<Int> fails ReadError {
  claim if succeeds {
    every number: Int {
      if @bare_label_of(number) == text { result.has(number) }
    }
  }

  claim if succeeds { is_rising(result) }
  claim if fails { fails :too_many_splits and @has_shared_spelling() }

  var numbers = @own.candidates(text)
  for done, tier in @fallbacks {
    invariant every number: Int {
      numbers.has(number)
        or not (@own.writes(number, text)
          or any i in 0..done { @fallbacks[i].writes(number, text) })
    }

    numbers.extend(tier.candidates(text))
  }

  if text.to_int() is some(number) { numbers.push(number) }

  // A label comes from one of the tiers or is in decimal, and all of those have now been tried.
  prove every number: Int {
    if @bare_label_of(number) == text { numbers.has(number) }
  }

  in_order(numbers)
}

fn in_order(take numbers: List<Int>) -> List<Int> {
  claim is_rising(result)
  claim every number: Int { result.has(number) == (old numbers).has(number) }

  numbers.sort()
  numbers.dedup()
  numbers
}

fn Tier.candidates(self, text: [u8]) -> List<Int> fails ReadError {
  claim if succeeds {
    every number: Int {
      if @writes(number, text) { result.has(number) }
    }
  }

  claim if fails { fails :too_many_splits and @has_shared_spelling() }

  var numbers = List<Int>()
  if @range.to >= 0 {
    numbers = @numbers_spelled_after_fill(text, 1, magnitude(@range.to))
  }

  if @range.from < 0 and text.strip_prefix(@negative) is some(unsigned) {
    numbers.extend(@numbers_spelled_after_fill(unsigned, -1, magnitude(@range.from)))
  }

  numbers
}

// Returns the numbers of one sign whose magnitudes are spelled as the text, after any fill. The
// fill may also be a symbol, or the start of one, so this tries each place where it could end.
fn Tier.numbers_spelled_after_fill(self, text: [u8], sign: Int, largest: u64) -> List<Int>
    fails ReadError {
  proved require sign == 1 or sign == -1, largest <= @largest_magnitude()
  claim if succeeds {
    every number: Int {
      if @writes_after_sign(number, text, sign, largest) { result.has(number) }
    }
  }

  claim if fails { fails :too_many_splits and @has_shared_spelling() }

  var numbers = @numbers_spelled_as(text, sign, largest)
  padding = @padding else return numbers

  prove every number: Int {
    if @writes_after_sign(number, text, sign, largest) {
      padding.leads_to(text, @spelling_of(number))
        and (text.char_count() <= padding.width or text == @spelling_of(number))
    }
  } by {
    spelling_follows_fill(self, number)
  }

  // A counter that's longer than the width has no fill, so a huge one is only searched once.
  if char_count(text) > padding.width { return numbers }

  var rest = text
  while rest.strip_prefix(padding.fill) is some(shorter) {
    decreases rest.size
    invariant every number: Int {
      if @writes_after_sign(number, text, sign, largest) {
        numbers.has(number)
          or (rest != @spelling_of(number) and padding.leads_to(rest, @spelling_of(number)))
      }
    }

    numbers.extend(@numbers_spelled_as(shorter, sign, largest))
    rest = shorter
  }

  numbers
}

// Returns the numbers of one sign whose magnitudes are spelled as the text.
fn Tier.numbers_spelled_as(self, text: [u8], sign: Int, largest: u64) -> List<Int> fails ReadError {
  proved require sign == 1 or sign == -1, largest <= @largest_magnitude()
  claim if succeeds {
    every number: Int {
      if 0 <= number * sign <= largest
          and @notation.can_spell(u64(number.abs()), @max_symbols)
          and @notation.spelling_of(u64(number.abs())) == text {
        result.has(number)
      }
    }
  }

  claim if fails { fails :too_many_splits and @has_shared_spelling() }

  // The search takes memory for each symbol, so a huge label is turned away first.
  if @notation.is_too_long(text, @max_symbols) { return [] }
  magnitudes = @notation.find(text, largest, @max_splits) else fail :too_many_splits
  var numbers = List<Int>()
  for done, found in magnitudes {
    invariant every number: Int {
      if number * sign >= 0 and magnitudes[..done].has(u64(number.abs())) { numbers.has(number) }
    }

    if Int.of(i128(found) * sign) is some(number) { numbers.push(number) }
  }

  numbers
}

// Counts the bytes that start a character. Labels are read as bytes, which have no method for that.
fn char_count(text: [u8]) -> Int {
  claim result == text.char_count()

  text.count(byte => not (128 <= byte < 192))
}

// The claims are written in terms of these definitions, which are never compiled.

// Whether the label of `written` means `number`: it's the only number with that label, or else the
// only one in the range.
pub spec fn Style.reads_as(self, written: Int, number: Int) -> Bool {
  @label_of(number) == @label_of(written) and every other: Int {
    if other != number and @label_of(other) == @label_of(written) {
      @own.range.has(number) and not @own.range.has(other)
    }
  }
}

pub spec fn Style.is_ambiguous(self, written: Int) -> Bool {
  every number: Int { not @reads_as(written, number) }
}

// Whether the style or one of its fallbacks has symbols that can run together in two ways.
pub spec fn Style.has_shared_spelling(self) -> Bool {
  @own.has_shared_spelling() or any tier in @fallbacks { tier.has_shared_spelling() }
}

spec fn Tier.has_shared_spelling(self) -> Bool {
  @notation.has_shared_spelling(@largest_magnitude())
}

spec fn Tier.largest_magnitude(self) -> Int { max(@range.to, -@range.from) }

pub spec fn is_rising(numbers: [Int]) -> Bool {
  every j in 0..numbers.size {
    every i in 0..j { numbers[i] < numbers[j] }
  }
}

spec fn Tier.writes(self, number: Int, text: [u8]) -> Bool {
  @expresses(number) and @label_of(number) == text
}

spec fn Tier.writes_after_sign(self, number: Int, text: [u8], sign: Int, largest: u64) -> Bool {
  0 <= number * sign <= largest
    and @expresses(number)
    and @fill_of(number) + @spelling_of(number) == text
}
