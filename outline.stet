// Multilevel labels, such as 2.b.iii and 1(a)(iv).

part of counters

// A style for each level of a nested list. The last one is also used for any deeper level.
pub type Outline { levels: List<Style>, separator: Text } where levels.size > 0

pub fn Outline.new(levels: [Style], separator: Str = ".") -> Outline fails StyleError {
  if levels.is_empty() { fail :no_levels }
  Outline { levels, separator }
}

// Returns the label for a number at each level, from the outermost in.
pub fn Outline.write(self, numbers: [Int]) -> Text {
  claim result == @label_of(numbers)

  var label = ""
  for depth, number in numbers {
    if depth > 0 { label.add(@separator) }
    label.add(@style_at(depth).write(number))
  }

  label
}

// Returns the numbers that the outline writes as exactly this label.
pub fn Outline.read(self, label: Str) -> List<Int> fails ReadError {
  claim if succeeds { result.size > 0 and @label_of(result) == label }

  var numbers = List<Int>(), rest = label.bytes
  loop {
    decreases rest.size
    invariant label
      == if numbers.is_empty() { rest } else { @label_of(numbers) + @separator + rest }

    depth = numbers.size
    size = @level_size(depth, rest)
    numbers.push(@style_at(depth).read(rest[..size].utf8() else fail :not_a_label))
    if size == rest.size { return numbers }
    rest = rest[size..].strip_prefix(@separator) else fail :not_a_label
  }
}

// Returns how many bytes of the text belong to its first level, which is at this depth.
fn Outline.level_size(self, depth: Size, text: [u8]) -> Size fails ReadError {
  claim if succeeds { 0 < result <= text.size }

  style = @style_at(depth)
  end_mark = @end_mark(depth) else fail :levels_run_together(depth)

  // A counter is never empty, and skipping its first byte lets the mark be a sign, as in "-1--2".
  start = style.prefix.size + 1
  if start > text.size { fail :not_a_label }
  offset = text[start..].find_bytes(end_mark) else return text.size
  size = start + offset + style.suffix.size
  if size > text.size { fail :not_a_label }
  size
}

// Returns the character that follows a counter at this depth, unless there isn't one, or it could
// be inside the counter. Cutting there could then give the wrong numbers.
fn Outline.end_mark(self, depth: Size) -> Text? {
  style = @style_at(depth)
  joint = style.suffix + @separator + @style_at(depth + 1).prefix
  mark = joint.first_chars(1)
  is_inside = "0123456789".contains(mark)
    or style.own.may_continue_with(mark)
    or style.fallbacks.any(tier => tier.may_continue_with(mark))

  if mark.is_empty() or is_inside { none } else { mark }
}

// Whether a character could be in one of this tier's counters, other than at the start of its sign.
fn Tier.may_continue_with(self, char: Str) -> Bool {
  @negative.bytes[1..].contains(char)
    or @notation.symbols.any(symbol => symbol.contains(char))
    or (@notation.zero is some(symbol) and symbol.contains(char))
}

// Labels the items of a document, given how deep each is nested. The outermost depth is 0. A level
// that's skipped counts as having had its first item, so depths 0 and 2 give 1 and 1.1.1.
pub fn Outline.label_items(self, depths: [Size]) -> List<Text> {
  var numbers = List<Int>(), labels = List<Text>()
  for depth in depths {
    count_item(edit numbers, depth)
    labels.push(@write(numbers))
  }

  labels
}

// Changes one item's numbers to those of the next item.
fn count_item(edit numbers: List<Int>, depth: Size) {
  if depth < numbers.size {
    numbers.truncate(depth + 1)
    numbers[depth] += 1
  } else {
    numbers.grow_to(depth + 1, 1)
  }
}

fn Outline.style_at(self, depth: Int) -> read Style {
  require depth >= 0

  @levels[min(depth, @levels.size - 1)]
}

// The label that an outline gives to some numbers. It's only for claims, and is never compiled.
pub spec fn Outline.label_of(self, numbers: [Int]) -> [u8] {
  last = numbers.last() else return []
  depth = numbers.size - 1
  innermost = @levels[min(depth, @levels.size - 1)].label_of(last)
  if depth == 0 { innermost } else { @label_of(numbers[..depth]) + @separator + innermost }
}
