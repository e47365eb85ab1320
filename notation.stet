// Spells magnitudes in a set of symbols. Signs, ranges and fallbacks are a style's business.
//
// All four systems work in the same way: a positive number is one outer symbol, attached to the
// spelling of a smaller number. They differ only in `peel`, which finds that symbol, and in the
// side that it goes on.

import ./proofs/characters

part proofs/notation

pub type Kind = positional | alphabetic | additive | symbolic
pub type Symbol = Text where it.size > 0
pub type Weight = u64 where it > 0

// Only an additive notation has weights, one for each symbol, from the heaviest down.
pub data Notation { kind: Kind, symbols: List<Symbol>, weights: List<Weight>, zero: Symbol? }
  where match kind {
    :positional | :alphabetic => symbols.size >= 2
    :symbolic => symbols.size >= 1
    :additive => weights.size == symbols.size
  }

// The index of a number's outer symbol, and the number that its other symbols spell.
data Peeled { index: Size, rest: u64 }

// Returns none if the number is lighter than every weight.
fn Notation.peel(self, number: u64) -> Peeled? {
  require number > 0
  claim if result is some(peeled) { peeled.index < @symbols.size and peeled.rest < number }
  claim if result is some(peeled) { @value_of(peeled) == number }
  claim (result is none) == (@kind is :additive and every weight in @weights { weight > number })

  // Those settle a digit or a letter. A mark or a numeral could still be the wrong one.
  claim if result is some(peeled) and @kind is :symbolic {
    peeled.index == (number - 1) % @symbols.size and (peeled.rest == 0) == (number <= @symbols.size)
  }

  claim if result is some(peeled) and @kind is :additive {
    every i in 0..peeled.index { @weights[i] > number }
  }

  count = u64(@symbols.size)
  match @kind {
    :positional => Peeled { index: Size(number % count), rest: number / count }
    :alphabetic => Peeled { index: Size((number - 1) % count), rest: (number - 1) / count }
    :symbolic => {
      rest: u64 = if number > count { number - count } else { 0 }
      Peeled { index: Size((number - 1) % count), rest }
    }
    :additive => {
      index = try @weights.find_where(weight => weight <= number)
      Peeled { index, rest: number - @weights[index] }
    }
  }
}

// The outer symbol is the last digit of 123, but the first numeral of CXXIII.
fn Notation.peels_from_end(self) -> Bool {
  claim result == (@kind is not :additive | :symbolic)

  @kind is :positional | :alphabetic
}

// How many times a number's outer symbol is peeled off in a row, and the number that's then left.
data Run { repeats: u64, rest: u64 }

// Peels all of a mark's or a numeral's repeats at once. Digits and letters are too few to need
// that.
fn Notation.peel_run(self, number: u64) -> Run? {
  require number > 0
  claim if result is some(run) { run.rest < number }
  claim every room: Int {
    @peels_within(number, room)
      == (result is some(run)
        and run.repeats <= room
        and @peels_within(run.rest, room - run.repeats))
  }

  peeled = try @peel(number)
  match @kind {
    :positional | :alphabetic => Run { repeats: 1, rest: peeled.rest }
    :symbolic => {
      prove every room: Int {
        @peels_within(number, room) == ((number - 1) / @symbols.size < room)
      } by {
        marks_repeat(self, number, room)
      }

      Run { repeats: (number - 1) / u64(@symbols.size) + 1, rest: 0 }
    }
    :additive => {
      weight = @weights[peeled.index]
      prove every room: Int {
        @peels_within(number, room)
          == (number / weight <= room and @peels_within(number % weight, room - number / weight))
      } by {
        numeral_repeats(self, number, peeled.index, room)
      }

      Run { repeats: number / weight, rest: number % weight }
    }
  }
}

// Returns whether `spell` would succeed. It only counts, so it's quick however long the spelling
// is.
pub fn Notation.has_spelling(self, number: u64, max_symbols: Int) -> Bool {
  claim result == @can_spell(number, max_symbols)

  if number == 0 { return @zero is not none }

  var left = number, room = max_symbols
  while left > 0 {
    // What's left fits in the room that's left exactly if the whole number fits.
    invariant @peels_within(left, room) == @peels_within(number, max_symbols)

    run = @peel_run(left) else return false
    if i128(run.repeats) > room { return false }
    left = run.rest
    room -= Int(run.repeats)
  }

  true
}

// Returns none if the symbols can't make the number, or if it takes more than max_symbols of them.
pub fn Notation.spell(self, number: u64, max_symbols: Int) -> Text? {
  claim (result is not none) == @can_spell(number, max_symbols)
  claim if result is some(text) { text == @spelling_of(number) }

  if number == 0 { return try @zero }

  var spelling = "", left = number, room = max_symbols
  while left > 0 {
    invariant @peels_within(left, room) == @peels_within(number, max_symbols)
    invariant @spelled(number) == @join(spelling, @spelled(left))

    if room <= 0 { return none }
    peeled = try @peel(left)
    symbol = @symbols[peeled.index]
    if @peels_from_end() { spelling.insert(0, symbol) } else { spelling.add(symbol) }
    left = peeled.rest
    room -= 1
  }

  spelling
}

// Undoes peel. Returns none if no number is spelled by attaching this symbol to that spelling, as
// with a leading zero or a fourth I.
fn Notation.attach(self, peeled: Peeled) -> u64? {
  require peeled.index < @symbols.size
  claim every number: u64 {
    (result == number) == (number > 0 and @peel(number) == peeled)
  }

  count = i128(@symbols.size)
  rest = i128(peeled.rest)
  number = try u64.of(match @kind {
    :positional => rest * count + peeled.index
    :alphabetic => rest * count + peeled.index + 1
    :symbolic => if rest == 0 { i128(peeled.index) + 1 } else { rest + count }
    :additive => rest + @weights[peeled.index]
  })

  if number > 0 and @peel(number) == peeled { number } else { none }
}

// Says that the innermost `size` bytes of a text are the spelling of `number`.
data Partial { size: Size, number: u64 }

// Accounts for one more symbol of the text, if it's this one.
fn Notation.advance(self, text: [u8], partial: Partial, index: Size) -> Partial? {
  require index < @symbols.size, partial.size <= text.size

  symbol = @symbols[index]
  is_next = if @peels_from_end() {
    text[partial.size..].starts_with(symbol)
  } else {
    text[..text.size - partial.size].ends_with(symbol)
  }

  if not is_next { return none }
  number = try @attach(Peeled { index, rest: partial.number })
  Partial { size: partial.size + symbol.size, number }
}

// Whether the text is longer than any spelling of at most max_symbols symbols.
pub fn Notation.is_too_long(self, text: [u8], max_symbols: Int) -> Bool {
  claim if result {
    every number: u64 {
      not (@can_spell(number, max_symbols) and @spelling_of(number) == text)
    }
  }

  if @zero is some(symbol) and text.size <= symbol.size { return false }
  if @symbols.any(symbol => text.size <= i128(max_symbols) * symbol.size) { return false }

  prove every number: u64 {
    number == 0 or not @peels_within(number, max_symbols) or @spelled(number).size < text.size
  } by {
    spelling_is_short(self, number, max_symbols, max_symbols, text.size)
  }

  true
}

// Returns every number up to `largest` that the text spells. There can be several, as "ll" is one
// Welsh letter or two, so this follows every way of splitting the text into symbols.
//
// If no spelling is shared, there's at most one partial reading for each byte. Otherwise there can
// be exponentially many, and this returns none once there are more than max_splits extra ones.
pub fn Notation.find(self, text: [u8], largest: u64, max_splits: Size) -> List<u64>? {
  claim if result is some(numbers) {
    every number: u64 {
      every room: Int {
        if number <= largest and @can_spell(number, room) and @spelling_of(number) == text {
          numbers.has(number)
        }
      }
    }
  }

  claim if result is none { @has_shared_spelling(largest) }

  var partials: List<Partial> = [Partial { size: 0, number: 0 }], done = 0
  while done < partials.size {
    if done > text.size + max_splits {
      proof two_share_a_spelling(self, text, largest, partials)
      return none
    }

    partial = partials[done]
    for index in 0..@symbols.size {
      invariant every each in partials { each.size <= text.size }
      invariant every k in 0..done {
        @is_followed(text, largest, partials[k], partials, @symbols.size)
      }

      invariant @is_followed(text, largest, partial, partials, index)
      invariant @are_sound(text, largest, partials)
      invariant every each in partials { @comes_from(each, partials, done, index) }

      if @advance(text, partial, index) is some(longer) and longer.number <= largest {
        partials.push(longer)
      }
    }

    done += 1
  }

  prove every number: u64 {
    every room: Int {
      if number <= largest and @peels_within(number, room) and @spelled(number) == text {
        partials.has(Partial { size: text.size, number })
      }
    }
  } by {
    search_reaches(self, text, largest, partials, number, room)
  }

  var numbers =
    partials.filter(each => each.size == text.size and each.number > 0).map(each => each.number)
  if @zero is some(symbol) and symbol.bytes == text { numbers.push(0) }
  numbers
}

// The claims are written in terms of these definitions, which are never compiled.

pub spec fn Notation.can_spell(self, number: u64, max_symbols: Int) -> Bool {
  if number == 0 { @zero is not none } else { @peels_within(number, max_symbols) }
}

pub spec fn Notation.spelling_of(self, number: u64) -> [u8] {
  if number == 0 and @zero is some(symbol) { symbol } else { @spelled(number) }
}

// Whether two numbers up to `largest` are made of different symbols that run together alike.
pub spec fn Notation.has_shared_spelling(self, largest: Int) -> Bool {
  any a: u64 {
    any b: u64 {
      a < b <= largest and @peels_away(a) and @peels_away(b) and @spelled(a) == @spelled(b)
    }
  }
}

pub spec fn Notation.has_symbol_with(self, char: [u8]) -> Bool {
  (any symbol in @symbols { symbol.bytes.contains(char) })
    or (@zero is some(symbol) and symbol.bytes.contains(char))
}

// Whether peeling takes a number down to nothing.
spec fn Notation.peels_away(self, number: u64) -> Bool {
  decreases number

  number == 0 or (@peel(number) is some(peeled) and @peels_away(peeled.rest))
}

// Whether peeling takes a number down to nothing, with at most `room` symbols.
spec fn Notation.peels_within(self, number: u64, room: Int) -> Bool {
  decreases number

  number == 0
    or (room > 0 and @peel(number) is some(peeled) and @peels_within(peeled.rest, room - 1))
}

// The symbols that peeling a number takes off.
spec fn Notation.spelled(self, number: u64) -> [u8] {
  decreases number

  if number == 0 { return [] }
  peeled = @peel(number) else return []
  @join(@symbols[peeled.index], @spelled(peeled.rest))
}

spec fn Notation.join(self, outer: [u8], inner: [u8]) -> [u8] {
  if @peels_from_end() { inner + outer } else { outer + inner }
}

// What an outer symbol and the rest are worth together.
spec fn Notation.value_of(self, peeled: Peeled) -> Int {
  match @kind {
    :positional => peeled.rest * @symbols.size + peeled.index
    :alphabetic => peeled.rest * @symbols.size + peeled.index + 1
    :symbolic => if peeled.rest == 0 { peeled.index + 1 } else { peeled.rest + @symbols.size }
    :additive => peeled.rest + (@weights.get(peeled.index) else 0)
  }
}
