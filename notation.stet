// Spells magnitudes in a set of symbols. Signs, ranges and fallbacks are a style's business.
//
// All four systems work in the same way: a positive number is one outer symbol, attached to the
// spelling of a smaller number. They differ only in `peel`, which finds that symbol, and in the
// side that it goes on.

pub type Kind = positional | alphabetic | additive | symbolic
pub type Symbol = Text where it.size > 0
pub type Weight = u64 where it > 0

// Only an additive notation has weights, one for each symbol, from the heaviest down.
pub data Notation { kind: Kind, symbols: List<Symbol>, weights: List<Weight>, zero: Symbol? }
  where match kind {
    :positional | :alphabetic => symbols.size >= 2
    :symbolic => symbols.size >= 1
    :additive => weights.size == symbols.size
  }

// The index of a number's outer symbol, and the number that its other symbols spell.
data Peeled { index: Size, rest: u64 }

// Returns none if the number is lighter than every weight.
fn Notation.peel(self, number: u64) -> Peeled? {
  require number > 0

  count = u64(@symbols.size)
  match @kind {
    :positional => Peeled { index: Size(number % count), rest: number / count }
    :alphabetic => Peeled { index: Size((number - 1) % count), rest: (number - 1) / count }
    :symbolic => {
      rest: u64 = if number > count { number - count } else { 0 }
      Peeled { index: Size((number - 1) % count), rest }
    }
    :additive => {
      index = try @weights.find_where(weight => weight <= number)
      Peeled { index, rest: number - @weights[index] }
    }
  }
}

// The outer symbol is the last digit of 123, but the first numeral of CXXIII.
fn Notation.peels_from_end(self) -> Bool { @kind is :positional | :alphabetic }

// Returns none if the symbols can't make the number, or if it takes more than max_symbols of them.
pub fn Notation.spell(self, number: u64, max_symbols: Int) -> Text? {
  if number == 0 { return try @zero }

  var spelling = "", left = number, room = max_symbols
  while left > 0 {
    if room <= 0 { return none }
    peeled = try @peel(left)
    symbol = @symbols[peeled.index]
    if @peels_from_end() { spelling.insert(0, symbol) } else { spelling.add(symbol) }
    left = peeled.rest
    room -= 1
  }

  spelling
}
