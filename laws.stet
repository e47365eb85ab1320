// What's proved about writing and reading together.

part of counters

// Whether no two numbers of the style's range share a label.
pub spec fn Style.is_reversible(self) -> Bool {
  every a in @own.range.from..=@own.range.to {
    every b in @own.range.from..=@own.range.to { a == b or @label_of(a) != @label_of(b) }
  }
}

// Within a reversible style's range, every number reads back as itself. The search can only give up
// first if symbols run together alike, for numbers that are outside the range or left to a
// fallback.
pub proof fn reversible_style_reads_back(style: Style, number: Int) {
  require style.is_reversible(), style.own.range.has(number)

  claim if not style.has_shared_spelling() { style.read(style.write(number)) == number }
  claim if style.read(style.write(number)) fails problem { problem is :too_many_splits }
}

// Nor can the search give up if the range is narrow, however the symbols overlap.
pub proof fn narrow_range_reads_back(style: Style, number: Int) {
  require style.is_reversible(), style.own.range.has(number)
  require style.own.range.to - style.own.range.from <= style.own.max_splits

  claim style.read(style.write(number)) == number
}

// And a fallback's symbols don't matter to digits, letters or marks that write their whole range,
// apart from zero.
pub proof fn unused_fallback_does_no_harm(style: Style, number: Int) {
  require style.is_reversible(), style.own.range.has(number)
  require style.own.notation.kind is not :additive, not style.own.has_shared_spelling()
  require every other in style.own.range.from..=style.own.range.to {
    other == 0 or style.own.expresses(other)
  }

  claim style.read(style.write(number)) == number
}

// Whether it's reversible or not, a number in the range never comes back as a different one.
pub proof fn range_is_never_misread(style: Style, number: Int) {
  require style.own.range.has(number)

  claim if style.read(style.write(number)) returns read_back { read_back == number }
}

// A number has only one spelling that's accepted.
pub proof fn only_one_spelling_is_read(style: Style, one: Str, other: Str) {
  claim if style.read(one) returns a and style.read(other) returns b and a == b { one == other }
}

// No item is left with a blank where its counter should be.
pub proof fn counter_is_never_empty(style: Style, number: Int) {
  claim style.write(number).size > style.prefix.size + style.suffix.size
}

// A list with no gaps is recognized, with its own numbers, if one of the styles wrote it and didn't
// leave it all to a fallback.
pub proof fn consecutive_list_is_recognized(labels: [Str], styles: [Style], written: Guess) {
  require written.style.is_offered(styles), written.reproduces(labels, :consecutive)
  require not written.is_all_fallback()

  claim if guess(labels, styles, :consecutive) returns guesses { guesses.has(written) }
}

// With gaps or without, a style is suggested for any list that it wrote and didn't leave wholly to
// a fallback.
pub proof fn style_that_fits_is_suggested(
  labels: [Str],
  styles: [Style],
  numbering: Numbering,
  written: Guess,
) {
  require written.style.is_offered(styles), written.reproduces(labels, numbering)
  require not written.is_all_fallback()

  claim if guess(labels, styles, numbering) returns guesses {
    any found in guesses {
      found.style == written.style and found.numbers.first() == written.numbers.first()
    }
  }
}

// With gaps, an ambiguous label may be taken for a lower number, but the style is still suggested.
pub proof fn list_with_gaps_is_recognized(labels: [Str], styles: [Style], written: Guess) {
  require written.style.is_offered(styles), written.reproduces(labels, :with_gaps)
  require written.numbers.first() is some(start) and written.style.own.expresses(start)

  claim if guess(labels, styles, :with_gaps) returns guesses {
    any found in guesses {
      found.style == written.style and is_no_higher(found.numbers, written.numbers)
    }
  }
}

// A multilevel label reads back if its levels don't run together, and each number is in the range
// of a reversible style. As for one level, the search can only give up if symbols run together.
pub proof fn outline_reads_back(outline: Outline, numbers: [Int]) {
  require numbers.size > 0
  require every depth, number in numbers {
    style = outline.level(depth)
    style.is_reversible() and style.own.range.has(number) and not outline.runs_together(depth)
  }

  claim if outline.read(outline.write(numbers)) returns read_back { read_back == numbers }
  claim if outline.read(outline.write(numbers)) fails problem {
    problem is :too_many_splits and any style in outline.levels { style.has_shared_spelling() }
  }
}

// Whatever the styles are, a level that's read comes back just as its own style would read it.
pub proof fn level_reads_as_it_would_alone(outline: Outline, numbers: [Int], depth: Int) {
  require 0 <= depth < numbers.size

  claim if outline.read(outline.write(numbers)) returns read_back {
    style = outline.style_at(depth)
    read_back.size == numbers.size
      and if style.read(style.write(numbers[depth])) returns alone { read_back[depth] == alone }
  }
}

// A padded counter is the plain one with just enough fill after its sign to reach the width, and
// nothing is cut off. What goes to the fallback is written as it was.
pub proof fn padding_only_adds_fill(plain: Style, width: Int, fill: Str, number: Int) {
  require plain.own.padding is none

  spec counter = plain.bare_label_of(number)
  spec sign_size = if number < 0 { plain.own.negative.size } else { 0 }
  spec missing = max(width - counter.char_count(), 0)
  claim if plain.padded(width, fill) returns padded {
    padded.can_express(number) == plain.can_express(number)
      and if plain.can_express(number) {
        padded.write(number)
          == plain.prefix
            + counter[..sign_size]
            + fill.bytes.repeat(missing)
            + counter[sign_size..]
            + plain.suffix
      } else {
        padded.write(number) == plain.write(number)
      }
  }
}

// So a padded style's own counters line up, apart from those that were already too long.
pub proof fn padded_counters_line_up(plain: Style, width: Int, fill: Str, number: Int) {
  require plain.own.padding is none, plain.own.expresses(number)

  claim if plain.padded(width, fill) returns padded {
    padded.bare_label_of(number).char_count()
      == max(width, plain.bare_label_of(number).char_count())
  }

  if plain.padded(width, fill) returns padded { fill_reaches_width(padded.own, number) }
}

// Only the last padding counts, and it doesn't matter whether wrapping comes before or after it.
pub proof fn padding_is_replaced(style: Style, first: (Int, Text), last: (Int, Text)) {
  claim if style.padded(first.0, first.1) returns once
      and once.padded(last.0, last.1) returns twice {
    style.padded(last.0, last.1) == twice
  }
}

pub proof fn wrapping_goes_round_padding(
  style: Style,
  width: Int,
  fill: Str,
  prefix: Str,
  suffix: Str,
) {
  claim if style.padded(width, fill) returns padded {
    style.wrapped(prefix, suffix).padded(width, fill) == padded.wrapped(prefix, suffix)
  }
}

// A style tells the width and the fill that it was last given, however it's wrapped.
pub proof fn padding_is_told(plain: Style, width: Int, fill: Str, prefix: Str, suffix: Str) {
  claim if plain.padded(width, fill) returns padded {
    padded.wrapped(prefix, suffix).padding() is some(told)
      and told.width == width
      and told.fill == fill
  }

  claim if plain.padding() is none { plain.wrapped(prefix, suffix).padding() is none }
}

// Without padding, a counter is just its sign and its symbols.
pub proof fn unpadded_counter_has_no_fill(style: Style, number: Int) {
  require style.own.padding is none, style.own.expresses(number)

  spec symbols = style.own.notation.spelling_of(u64(number.abs()))
  claim style.bare_label_of(number)
    == if number < 0 { style.own.negative + symbols } else { symbols }
}
