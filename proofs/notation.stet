// Why the search misses nothing.

part of notation

// Whether `partials` has everything that follows from this one by one of the first `tried` symbols.
spec fn Notation.is_followed(
  self,
  text: [u8],
  largest: u64,
  partial: Partial,
  partials: [Partial],
  tried: Int,
) -> Bool {
  partial.size <= text.size and every index in 0..min(tried, @symbols.size) {
    if @advance(text, partial, index) is some(longer) and longer.number <= largest {
      partials.has(longer)
    }
  }
}

// Whether a spelling is at the side of the text where the search starts.
spec fn Notation.is_innermost(self, spelling: [u8], text: [u8]) -> Bool {
  spelling.size <= text.size
    and if @peels_from_end() {
      text[..spelling.size] == spelling
    } else {
      text[text.size - spelling.size..] == spelling
    }
}

// A finished search has reached each number whose spelling is innermost in the text, because it has
// reached what's left of that number after peeling.
proof fn search_reaches(
  notation: Notation,
  text: [u8],
  largest: u64,
  partials: [Partial],
  number: u64,
  room: Int,
) {
  require partials.has(Partial { size: 0, number: 0 })
  require every partial in partials {
    notation.is_followed(text, largest, partial, partials, notation.symbols.size)
  }

  decreases number
  claim if number <= largest
      and notation.fits(number, room)
      and notation.is_innermost(notation.spelled(number), text) {
    any partial in partials {
      partial.number == number and partial.size == notation.spelled(number).size
    }
  }

  if number > 0 and notation.peel(number) is some(peeled) {
    search_reaches(notation, text, largest, partials, peeled.rest, room - 1)
  }
}

// If max_symbols of any one symbol are shorter than `size`, then `room` mixed ones are shorter than
// their share of it.
proof fn spelling_is_short(
  notation: Notation,
  number: u64,
  room: Int,
  max_symbols: Int,
  size: Int,
) {
  require every symbol in notation.symbols { size > max_symbols * symbol.size }
  decreases number
  claim if number > 0 and max_symbols > 0 and size >= 0 and notation.fits(number, room) {
    notation.spelled(number).size * max_symbols < room * size
  }

  if number > 0 and notation.peel(number) is some(peeled) {
    spelling_is_short(notation, peeled.rest, room - 1, max_symbols, size)
  }
}
