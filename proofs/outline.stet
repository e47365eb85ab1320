// Why the first end mark in a multilevel label is where its first level ends.

part of counters

// What's left of a label from the level at this depth on.
spec fn Outline.label_from(self, numbers: [Int], depth: Int) -> [u8] {
  decreases numbers.size - depth

  number = numbers.get(depth) else return []
  outermost = @level(depth).label_of(number)
  if depth == numbers.size - 1 {
    outermost
  } else {
    outermost + @separator + @label_from(numbers, depth + 1)
  }
}

// A label is defined from its last level, but it's read from its first.
proof fn label_splits(outline: Outline, numbers: [Int], depth: Int) {
  require 0 <= depth < numbers.size
  decreases numbers.size - depth
  claim outline.label_of(numbers)
    == if depth == 0 {
      outline.label_from(numbers, 0)
    } else {
      outline.label_of(numbers[..depth]) + outline.separator + outline.label_from(numbers, depth)
    }

  if depth + 1 < numbers.size { label_splits(outline, numbers, depth + 1) }
}

// Whether the text is a number's label at this depth, either alone or with the next level after it.
spec fn Outline.starts_with_level(self, text: [u8], depth: Int, number: Int) -> Bool {
  label = @level(depth).label_of(number)
  text == label or text.starts_with(label + @separator + @level(depth + 1).prefix)
}

proof fn label_starts_with_level(outline: Outline, numbers: [Int], depth: Int) {
  require 0 <= depth < numbers.size

  spec text = outline.label_from(numbers, depth)
  spec label = outline.level(depth).label_of(numbers[depth])
  claim outline.starts_with_level(text, depth, numbers[depth]) and text.starts_with(label)
  claim (text.size == label.size) == (depth == numbers.size - 1)

  if depth + 1 < numbers.size {
    counter_is_utf8(outline.level(depth + 1), numbers[depth + 1])
  }
}

// Whether a search for the end mark, from a counter's second byte on, stops just after the counter.
// Only a last level without a suffix has no mark.
spec fn Outline.is_marked(self, text: [u8], depth: Int, number: Int) -> Bool {
  style = @level(depth)
  mark = first_char(@joint(depth))
  size = style.bare_label_of(number).size
  size > 0 and style.prefix.size + size <= text.size and {
    searched = text[style.prefix.size + 1..]
    (every at in 0..size - 1 { not appears_at(searched, mark, at) })
      and (appears_at(searched, mark, size - 1) or text.size == style.prefix.size + size)
  }
}

proof fn level_ends_at_mark(outline: Outline, text: [u8], depth: Int, number: Int) {
  require outline.starts_with_level(text, depth, number), not outline.runs_together(depth)
  claim outline.is_marked(text, depth, number)

  style = outline.level(depth)
  joint = outline.joint(depth)
  mark = first_char(joint)
  prove joint.is_boundary(0) and joint.is_boundary(style.suffix.size)
  counter_lacks(style, number, mark)

  // The mark isn't inside the counter, and it can't start there and end in what comes after it.
  counter = style.bare_label_of(number)
  after = text[style.prefix.size + counter.size..]
  prove every at in 0..counter.size - 1 { not appears_at(counter[1..] + after, mark, at) } by {
    characters.is_in_one_or_other(counter[1..], after, mark, at)
  }
}

// What `first_chars(1)` claims of its result makes that the first character.
proof fn first_char_is_one_char(text: [u8], mark: [u8]) {
  require text.is_boundary(0), text.starts_with(mark), text.is_boundary(mark.size)
  require mark.char_count() == min(1, text.char_count())
  claim mark == first_char(text) and mark.is_empty() == text.is_empty()

  if text.size > 0 { characters.counts_as_one_char(text) }
}

// A level is passed to its style as text, so the cut must leave valid UTF-8.
proof fn label_is_utf8(style: Style, number: Int) {
  claim is_utf8(style.label_of(number))

  counter_is_utf8(style, number)
  utf8_join(style.prefix, style.bare_label_of(number))
}

proof fn counter_is_utf8(style: Style, number: Int) {
  claim is_utf8(style.bare_label_of(number)) and style.bare_label_of(number).size > 0

  tier_label_is_utf8(style.own, number)
}

proof fn tier_label_is_utf8(tier: Tier, number: Int) {
  claim if tier.expresses(number) {
    is_utf8(tier.label_of(number)) and tier.label_of(number).size > 0
  }

  if tier.expresses(number) {
    notation.spelling_is_utf8(tier.notation, u64(number.abs()))
    (sign, spelling) = (tier.sign_of(number), tier.spelling_of(number))
    if tier.padding is some(padding) {
      fill_is_utf8(padding.fill, padding.shortfall(sign + spelling))
    }

    utf8_join(sign, tier.fill_of(number))
  }
}

// A counter's first byte is left out, since its sign may be the mark, as in "-1--2".
proof fn counter_lacks(style: Style, number: Int, char: [u8]) {
  require characters.is_one_char(char), not style.may_contain(char)
  claim lacks_after_start(style.bare_label_of(number), char)

  tier_label_lacks(style.own, number, char)
  prove every tier in style.fallbacks {
    if tier.expresses(number) { lacks_after_start(tier.label_of(number), char) }
  }
}

spec fn lacks_after_start(counter: [u8], char: [u8]) -> Bool {
  counter.size > 0 and not counter[1..].contains(char)
}

proof fn tier_label_lacks(tier: Tier, number: Int, char: [u8]) {
  require characters.is_one_char(char), not tier.may_contain(char)
  claim if tier.expresses(number) { lacks_after_start(tier.label_of(number), char) }

  if tier.expresses(number) {
    notation.spelling_is_utf8(tier.notation, u64(number.abs()))
    notation.spelling_lacks(tier.notation, u64(number.abs()), char)

    (sign, fill, spelling) = (tier.sign_of(number), tier.fill_of(number), tier.spelling_of(number))
    if tier.padding is some(padding) {
      fill_is_utf8(padding.fill, padding.shortfall(sign + spelling))
      if padding.width > 1 {
        fill_lacks(padding.fill, padding.shortfall(sign + spelling), char)
      } else {
        // A spelling has a character of its own, so a width of 1 needs no fill.
        characters.counts_as_one_char(spelling)
      }
    }

    characters.joining_adds_no_char(fill, spelling, char)
    if number < 0 {
      characters.joining_adds_no_char(sign[1..], fill + spelling, char)
    }
  }
}
