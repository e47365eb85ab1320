// Multilevel labels, such as 2.b.iii and 1(a)(iv).

part of counters

// A style for each level of a nested list. The last one is also used for any deeper level.
pub type Outline { levels: List<Style>, separator: Text } where levels.size > 0

pub fn Outline.new(levels: [Style], separator: Str = ".") -> Outline fails StyleError {
  claim fails == levels.is_empty()
  claim if succeeds { result.levels == levels and result.separator == separator }

  if levels.is_empty() { fail :no_levels }
  Outline { levels, separator }
}

// Returns the label for a number at each level, from the outermost in.
pub fn Outline.write(self, numbers: [Int]) -> Text {
  claim result == @label_of(numbers)

  var label = ""
  for depth, number in numbers {
    if depth > 0 { label.add(@separator) }
    label.add(@style_at(depth).write(number))
  }

  label
}

// Returns the numbers that the outline writes as exactly this label.
pub fn Outline.read(self, label: Str) -> List<Int> fails ReadError {
  claim if succeeds { result.size > 0 and @label_of(result) == label }

  // A label is never cut in the wrong place: each level comes back as it would alone.
  claim if succeeds {
    every written: List<Int> {
      if @writes(written, label) {
        result.size == written.size and @reads_levels_as(written, result)
      }
    }
  }

  // A label is only refused for the reason that's given.
  claim if fails :not_a_label {
    every written: List<Int> { not @writes(written, label) }
  }

  claim if fails :too_many_splits {
    any style in @levels { style.has_shared_spelling() }
  }

  claim if fails :levels_run_together(depth) {
    depth >= 0 and @runs_together(depth) and every written: List<Int> {
      if @writes(written, label) { depth < written.size }
    }
  }

  claim if fails :ambiguous(_) {
    every written: List<Int> {
      if @writes(written, label) {
        any depth, number in written { @level(depth).is_ambiguous(number) }
      }
    }
  }

  // Levels that run together are never read, even where only one cut would make sense.
  claim if succeeds {
    every depth in 0..result.size { not @runs_together(depth) }
  }

  prove every written: List<Int> {
    if @writes(written, label) { label == @label_from(written, 0) }
  } by {
    label_splits(self, written, 0)
  }

  var numbers = List<Int>(), rest = label.bytes
  loop {
    decreases rest.size
    invariant label
      == if numbers.is_empty() { rest } else { @label_of(numbers) + @separator + rest }
    invariant every depth in 0..numbers.size { not @runs_together(depth) }
    invariant every written: List<Int> {
      if @writes(written, label) {
        numbers.size < written.size
          and rest == @label_from(written, numbers.size)
          and @reads_levels_as(written, numbers)
      }
    }

    depth = numbers.size
    size = @level_size(depth, rest)

    // However the label was written, the cut is where this level's own label ends.
    prove every written: List<Int> {
      if @writes(written, label) {
        rest[..size] == @level(depth).label_of(written[depth])
          and is_utf8(rest[..size])
          and (size == rest.size) == (depth == written.size - 1)
      }
    } by {
      label_starts_with_level(self, written, depth)
      label_is_utf8(@level(depth), written[depth])
    }

    numbers.push(@style_at(depth).read(rest[..size].utf8() else fail :not_a_label))
    if size == rest.size { return numbers }
    rest = rest[size..].strip_prefix(@separator) else fail :not_a_label
  }
}

// Returns how many bytes of the text belong to its first level, which is at this depth.
fn Outline.level_size(self, depth: Size, text: [u8]) -> Size fails ReadError {
  claim if succeeds { 0 < result <= text.size }
  claim if @runs_together(depth) {
    fails :levels_run_together(at) and at == depth
  } else {
    succeeds or fails :not_a_label
  }

  claim every number: Int {
    if @starts_with_level(text, depth, number) and not @runs_together(depth) {
      succeeds and result == @level(depth).label_of(number).size
    }
  }

  style = @style_at(depth)
  end_mark = @end_mark(depth) else fail :levels_run_together(depth)

  prove every number: Int {
    if @starts_with_level(text, depth, number) { @is_marked(text, depth, number) }
  } by {
    level_ends_at_mark(self, text, depth, number)
  }

  // A counter is never empty, and skipping its first byte lets the mark be a sign, as in "-1--2".
  start = style.prefix.size + 1
  if start > text.size { fail :not_a_label }
  offset = text[start..].find_bytes(end_mark) else return text.size
  size = start + offset + style.suffix.size
  if size > text.size { fail :not_a_label }
  size
}

// Returns the character that follows a counter at this depth, unless there isn't one, or it could
// be inside the counter. Cutting there could then give the wrong numbers.
fn Outline.end_mark(self, depth: Size) -> Text? {
  claim (result is none) == @runs_together(depth)
  claim if result is some(mark) { mark == first_char(@joint(depth)) }

  style = @style_at(depth)
  joint = style.suffix + @separator + @style_at(depth + 1).prefix
  mark = joint.first_chars(1)
  proof first_char_is_one_char(joint, mark)
  is_inside = "0123456789".contains(mark)
    or style.own.may_continue_with(mark)
    or style.fallbacks.any(tier => tier.may_continue_with(mark))

  if mark.is_empty() or is_inside { none } else { mark }
}

// Whether a character could be in one of this tier's counters, other than at the start of its sign.
// A width of 1 never adds any fill.
fn Tier.may_continue_with(self, char: Str) -> Bool {
  claim result == @may_contain(char)

  @negative.bytes[1..].contains(char)
    or @notation.symbols.any(symbol => symbol.contains(char))
    or (@notation.zero is some(symbol) and symbol.contains(char))
    or (@padding is some(padding) and padding.width > 1 and padding.fill.contains(char))
}

// Labels the items of a document, given how deep each is nested. The outermost depth is 0. A level
// that's skipped counts as having had its first item, so depths 0 and 2 give 1 and 1.1.1.
pub fn Outline.label_items(self, depths: [Size]) -> List<Text> {
  var numbers = List<Int>(), labels = List<Text>()
  for depth in depths {
    count_item(edit numbers, depth, start: 1)
    labels.push(@write(numbers))
  }

  labels
}

fn Outline.style_at(self, depth: Int) -> read Style {
  require depth >= 0
  claim result == @level(depth)

  @levels[min(depth, @levels.size - 1)]
}

// The claims are written in terms of these definitions, which are never compiled.

// The label that an outline gives to some numbers.
pub spec fn Outline.label_of(self, numbers: [Int]) -> [u8] {
  last = numbers.last() else return []
  depth = numbers.size - 1
  innermost = @level(depth).label_of(last)
  if depth == 0 { innermost } else { @label_of(numbers[..depth]) + @separator + innermost }
}

pub spec fn Outline.level(self, depth: Int) -> Style {
  @levels[max(0, min(depth, @levels.size - 1))]
}

pub spec fn Outline.writes(self, numbers: [Int], label: [u8]) -> Bool {
  numbers.size > 0 and @label_of(numbers) == label
}

// Whether each of the numbers that were read is what its level's own label reads as.
pub spec fn Outline.reads_levels_as(self, written: [Int], numbers: [Int]) -> Bool {
  numbers.size <= written.size
    and every depth, number in numbers { @level(depth).reads_as(written[depth], number) }
}

// Whether a counter at this depth is followed by nothing, or by a character that could be in it.
pub spec fn Outline.runs_together(self, depth: Int) -> Bool {
  joint = @joint(depth)
  joint.is_empty() or @level(depth).may_contain(first_char(joint))
}

// The text between a counter at this depth and the next counter.
spec fn Outline.joint(self, depth: Int) -> [u8] {
  @level(depth).suffix + @separator + @level(depth + 1).prefix
}

spec fn Style.may_contain(self, char: [u8]) -> Bool {
  "0123456789".bytes.contains(char)
    or @own.may_contain(char)
    or any tier in @fallbacks { tier.may_contain(char) }
}

spec fn Tier.may_contain(self, char: [u8]) -> Bool {
  @negative.bytes[1..].contains(char)
    or @notation.has_symbol_with(char)
    or (@padding is some(padding) and padding.width > 1 and padding.fill.bytes.contains(char))
}

spec fn first_char(text: [u8]) -> [u8] {
  if text.is_empty() { return [] }
  text[..1 + (text[1..].find_where(byte => not (128 <= byte < 192)) else text.size - 1)]
}
