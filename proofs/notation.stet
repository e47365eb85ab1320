// Why symbols can be counted in runs, and why the search misses nothing and only gives up if a
// spelling is shared.

part of notation

proof fn marks_repeat(notation: Notation, number: u64, room: Int) {
  require notation.kind is :symbolic, number > 0
  decreases number
  claim notation.peels_within(number, room) == ((number - 1) / notation.symbols.size < room)

  if notation.peel(number) is some(peeled) and peeled.rest > 0 {
    marks_repeat(notation, peeled.rest, room - 1)
  }
}

proof fn numeral_repeats(notation: Notation, number: u64, index: Size, room: Int) {
  require notation.kind is :additive, number > 0
  require notation.peel(number) is some(peeled) and peeled.index == index
  decreases number

  spec weight = notation.weights[index]
  claim notation.peels_within(number, room)
    == (number / weight <= room and notation.peels_within(number % weight, room - number / weight))

  if number - weight >= weight { numeral_repeats(notation, number - weight, index, room - 1) }
}

pub proof fn smaller_number_is_spelled(notation: Notation, smaller: u64, larger: u64, room: Int) {
  require notation.kind is not :additive
  decreases larger
  claim if 0 < smaller <= larger and notation.can_spell(larger, room) {
    notation.can_spell(smaller, room)
  }

  if 0 < smaller <= larger
      and notation.peel(smaller) is some(less)
      and notation.peel(larger) is some(more) {
    smaller_number_is_spelled(notation, less.rest, more.rest, room - 1)
  }
}

// A spelling has no more symbols than bytes.
pub proof fn size_is_enough_room(notation: Notation, number: u64, room: Int, size: Int) {
  decreases number
  claim if notation.can_spell(number, room) and notation.spelling_of(number).size <= size {
    notation.can_spell(number, size)
  }

  if number > 0 and notation.peel(number) is some(peeled) {
    size_is_enough_room(notation, peeled.rest, room - 1, size - 1)
  }
}

// Whether `partials` has everything that follows from this one by one of the first `tried` symbols.
spec fn Notation.is_followed(
  self,
  text: [u8],
  largest: u64,
  partial: Partial,
  partials: [Partial],
  tried: Int,
) -> Bool {
  partial.size <= text.size and every index in 0..min(tried, @symbols.size) {
    if @advance(text, partial, index) is some(longer) and longer.number <= largest {
      partials.has(longer)
    }
  }
}

// Whether a spelling is at the side of the text where the search starts.
spec fn Notation.is_innermost(self, spelling: [u8], text: [u8]) -> Bool {
  spelling.size <= text.size
    and if @peels_from_end() {
      text[..spelling.size] == spelling
    } else {
      text[text.size - spelling.size..] == spelling
    }
}

// A finished search has reached each number whose spelling is innermost in the text, because it has
// reached what's left of that number after peeling.
proof fn search_reaches(
  notation: Notation,
  text: [u8],
  largest: u64,
  partials: [Partial],
  number: u64,
  room: Int,
) {
  require partials.has(Partial { size: 0, number: 0 })
  require every partial in partials {
    notation.is_followed(text, largest, partial, partials, notation.symbols.size)
  }

  decreases number
  claim if number <= largest
      and notation.peels_within(number, room)
      and notation.is_innermost(notation.spelled(number), text) {
    any partial in partials {
      partial.number == number and partial.size == notation.spelled(number).size
    }
  }

  if number > 0 and notation.peel(number) is some(peeled) {
    search_reaches(notation, text, largest, partials, peeled.rest, room - 1)
  }
}

// If max_symbols of any one symbol are shorter than `size`, then `room` mixed ones are shorter than
// their share of it.
proof fn spelling_is_short(
  notation: Notation,
  number: u64,
  room: Int,
  max_symbols: Int,
  size: Int,
) {
  require every symbol in notation.symbols { size > max_symbols * symbol.size }
  decreases number
  claim if number > 0 and max_symbols > 0 and size >= 0 and notation.peels_within(number, room) {
    notation.spelled(number).size * max_symbols < room * size
  }

  if number > 0 and notation.peel(number) is some(peeled) {
    spelling_is_short(notation, peeled.rest, room - 1, max_symbols, size)
  }
}

// Whether each partial says something true of the text, about a different number.
spec fn Notation.are_sound(self, text: [u8], largest: u64, partials: [Partial]) -> Bool {
  (every partial in partials { partial.number <= largest and @is_true_of(text, partial) })
    and every j in 0..partials.size {
      every i in 0..j { partials[i].number != partials[j].number }
    }
}

spec fn Notation.is_true_of(self, text: [u8], partial: Partial) -> Bool {
  @peels_away(partial.number)
    and partial.size == @spelled(partial.number).size
    and @is_innermost(@spelled(partial.number), text)
}

// Whether a partial was found before the search tried symbol `tried` on partials[done]. A number
// only peels in one way, so that's why it's never found twice.
spec fn Notation.comes_from(
  self,
  partial: Partial,
  partials: [Partial],
  done: Int,
  tried: Int,
) -> Bool {
  partial.number == 0
    or (@peel(partial.number) is some(peeled) and any k in 0..partials.size {
      partials[k].number == peeled.rest and (k < done or (k == done and peeled.index < tried))
    })
}

// If there are more partials than places in the text, then two end at the same place.
proof fn two_share_a_spelling(notation: Notation, text: [u8], largest: u64, partials: [Partial]) {
  require notation.are_sound(text, largest, partials), partials.size > text.size + 1
  claim notation.has_shared_spelling(largest)

  if partials.all_distinct(partial => Int(partial.size)) {
    pigeonhole_in_range(partials, partial => Int(partial.size), 0, text.size + 1)
  }
}

pub proof fn spelling_is_utf8(notation: Notation, number: u64) {
  claim is_utf8(notation.spelling_of(number))

  spelled_is_utf8(notation, number)
}

proof fn spelled_is_utf8(notation: Notation, number: u64) {
  decreases number
  claim is_utf8(notation.spelled(number))

  if number > 0 and notation.peel(number) is some(peeled) {
    spelled_is_utf8(notation, peeled.rest)
    utf8_join(notation.symbols[peeled.index], notation.spelled(peeled.rest))
  }
}

// A spelling has no characters but those of the symbols.
pub proof fn spelling_lacks(notation: Notation, number: u64, char: [u8]) {
  require characters.is_one_char(char), not notation.has_symbol_with(char)
  claim not notation.spelling_of(number).contains(char)

  spelled_lacks(notation, number, char)
}

proof fn spelled_lacks(notation: Notation, number: u64, char: [u8]) {
  require characters.is_one_char(char), not notation.has_symbol_with(char)
  decreases number
  claim not notation.spelled(number).contains(char)

  if number > 0 and notation.peel(number) is some(peeled) {
    spelled_lacks(notation, peeled.rest, char)
    spelled_is_utf8(notation, peeled.rest)
    characters.joining_adds_no_char(
      notation.symbols[peeled.index],
      notation.spelled(peeled.rest),
      char,
    )
    characters.joining_adds_no_char(
      notation.spelled(peeled.rest),
      notation.symbols[peeled.index],
      char,
    )
  }
}
