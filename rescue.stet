// Rescues a `read` whose search has given up. Nothing here runs otherwise.
//
// The search may have given up over numbers outside the style's range, and those don't matter if
// one inside it has the label. So this looks at the range alone, and never searches a fallback.

part of counters

// Returns the numbers of the range that have this label, or none if they can't be found within
// max_splits.
fn Style.rescue_readings(self, label: Str) -> List<Int>? {
  claim if result is some(numbers) { @are_readings_in_range(numbers, label) }
  claim if @own.can_be_read_alone() { result is not none }

  @rescue_by_own_symbols(label) else @rescue_by_trying_each(label)
}

// Searches the style's own symbols alone. Returns none if that gives up or could miss a number.
fn Style.rescue_by_own_symbols(self, label: Str) -> List<Int>? {
  claim if result is some(numbers) { @are_readings_in_range(numbers, label) }
  claim if @own.notation.kind is not :additive and @own.writes_its_range() {
    result is not none or @own.has_shared_spelling()
  }

  if not @own.allows_rescue_by_own_symbols() { return none }

  bare = @unwrap(label) else return List<Int>()
  var numbers = @own.candidates(bare) catch _ { return none }

  // Letters and marks have no zero, so the fallback may write that one number of the range. The
  // search above wouldn't find it, so it's always a candidate.
  numbers.push(0)
  numbers.retain(number => @own.range.has(number))
  prove every number: Int {
    if @own.range.has(number) and @bare_label_of(number) == bare { numbers.has(number) }
  }

  @keep_written_as(in_order(numbers), label)
}

// Whether it's sure that no number of the range but zero goes to the fallback. A larger number
// never takes fewer digits, letters or marks, so the ends settle that. They don't for numerals.
fn Tier.allows_rescue_by_own_symbols(self) -> Bool {
  claim result == (@notation.kind is not :additive and @writes_its_range())

  if @notation.kind is :additive { return false }

  // Each end vouches for the numbers on its side of zero.
  prove every number: Int {
    if (0 < number <= @range.to and @notation.can_spell(magnitude(@range.to), @max_symbols))
        or (@range.from <= number < 0
          and @notation.can_spell(magnitude(@range.from), @max_symbols)) {
      @notation.can_spell(magnitude(number), @max_symbols)
    }
  } by {
    notation.smaller_number_is_spelled(
      @notation,
      magnitude(number),
      magnitude(@range.to),
      @max_symbols,
    )
    notation.smaller_number_is_spelled(
      @notation,
      magnitude(number),
      magnitude(@range.from),
      @max_symbols,
    )
  }

  [@range.from, @range.to].all(end => end == 0 or @can_express(end))
}

// Writes each number of the range. Returns none if it spans more than max_splits.
fn Style.rescue_by_trying_each(self, label: Str) -> List<Int>? {
  claim if result is some(numbers) { @are_readings_in_range(numbers, label) }
  claim if @own.range.to - @own.range.from <= @own.max_splits { result is not none }

  range = @own.range
  if i128(range.to) - range.from > @own.max_splits { return none }

  var numbers = List<Int>()
  for number in range.from..=range.to {
    if @is_written_as(number, label) { numbers.push(number) }
  }

  numbers
}

// The claims are written in terms of these definitions, which are never compiled.

spec fn Style.are_readings_in_range(self, numbers: [Int], label: Str) -> Bool {
  is_rising(numbers) and every number: Int {
    numbers.has(number) == (@own.range.has(number) and @label_of(number) == label)
  }
}

// Whether the range's labels can be told apart without searching a fallback, or giving up.
spec fn Tier.can_be_read_alone(self) -> Bool {
  @range.to - @range.from <= @max_splits
    or (@notation.kind is not :additive and @writes_its_range() and not @has_shared_spelling())
}

spec fn Tier.writes_its_range(self) -> Bool {
  every number in @range.from..=@range.to { number == 0 or @expresses(number) }
}
