// A plain model of a style, which follows the algorithms of CSS Counter Styles and reads a label by
// writing every number. Other tests compare generated styles with it.

import counters { Range, Style, System }

pub type Kind = positional | alphabetic | additive | symbolic
pub type Small = Int where 0 <= it <= 7
pub type Bound = Int where -40 <= it <= 40

// The symbols overlap each other, the signs and the decimal digits, so that labels often collide.
pub const pool: List<Text> = ["a", "b", "ab", "aa", "1", "0", "-", "†"]

// These are also symbols, signs, digits and punctuation. ‡ starts with the same two bytes as †.
const fills: List<Text> = ["0", "a", "b", "1", "-", "†", "‡", "."]

// `terms` has a position in the pool and a weight for each symbol. `padding` has one less than the
// width, and a position in the fills.
pub data Draft {
  kind: Kind,
  terms: [(Small, Small); 4],
  ends: (Bound, Bound),
  sign: Small,
  room: Small,
  padding: (Small, Small)?,
}

pub data Model {
  kind: Kind,
  symbols: List<Text>,
  weights: List<Int>,
  range: Range,
  sign: Text,
  max_symbols: Int,
  padding: (Int, Text)? = none,
}

pub fn model_of(draft: Draft) -> Model {
  var symbols = List<Text>(), weights = List<Int>()
  for (pick, weight) in draft.terms {
    if not symbols.has(pool[pick]) and not weights.has(weight) {
      symbols.push(pool[pick])
      weights.push(weight)
    }
  }

  if symbols.size == 1 and draft.kind is :positional | :alphabetic { symbols.push("z") }
  (one, other) = draft.ends
  Model {
    kind: draft.kind,
    symbols,
    weights,
    range: Range { from: min(one, other), to: max(one, other) },
    sign: pool[draft.sign],
    max_symbols: draft.room + 1,
    padding: draft.padding.map(((extra, pick)) => (extra + 1, fills[pick])),
  }
}

pub fn declare_chain(name: Str, chain: [Model]) -> Style {
  [model, ..] = chain else panic("a chain isn't empty")
  fallback: Style? = if chain.size > 1 { declare_chain(name, chain[1..]) } else { none }
  system: System = match model.kind {
    :positional => :positional(model.symbols)
    :alphabetic => :alphabetic(model.symbols)
    :symbolic => :symbolic(model.symbols)
    :additive => :additive(terms_of(model))
  }

  style = Style(name, system, model.range, fallback, model.sign, model.max_symbols)
  (width, fill) = model.padding else return style
  style.padded(width, fill)
}

fn terms_of(model: Model) -> List<(Int, Text)> {
  List.filled_by(model.symbols.size, i => (model.weights[i], model.symbols[i]))
}

// Returns an empty list if the symbols can't make the value.
fn symbols_for(model: Model, value: Int) -> List<Text> {
  base = model.symbols.size
  var out = List<Text>(), left = value
  match model.kind {
    :positional => loop {
      out.insert(0, model.symbols[left % base])
      left /= base
      if left == 0 { break }
    }
    :alphabetic => while left > 0 {
      left -= 1
      out.insert(0, model.symbols[left % base])
      left /= base
    }
    :symbolic => if value > 0 {
      out.grow_by(value.ceil_div(base), model.symbols[(value - 1) % base])
    }
    :additive => {
      for (weight, symbol) in terms_of(model).sorted_by(term => -term.0) {
        if weight > 0 {
          out.grow_by(left / weight, symbol)
          left %= weight
        } else if value == 0 {
          out.push(symbol)
        }
      }

      if left > 0 { out.clear() }
    }
  }

  out
}

pub fn plain_expresses(model: Model, number: Int) -> Bool {
  model.range.from <= number <= model.range.to
    and 1 <= symbols_for(model, number.abs()).size <= model.max_symbols
}

pub fn plain_write(chain: [Model], number: Int) -> Text {
  [model, ..] = chain else return "{number}"
  if not plain_expresses(model, number) { return plain_write(chain[1..], number) }
  sign = if number < 0 { model.sign } else { "" }
  var symbols = symbols_for(model, number.abs()).join("")
  if model.padding is some((width, fill)) {
    while (sign + symbols).char_list().size < width { symbols = fill + symbols }
  }

  sign + symbols
}

// The numbers from -45 to 45 that get each label. Any other number is written in decimal.
pub data Labels { near: Map<Text, List<Int>> }

pub fn labels_of(chain: [Model]) -> Labels {
  var near = Map<Text, List<Int>>()
  for number in -45..=45 {
    near.get_or_insert(plain_write(chain, number), []).push(number)
  }

  Labels { near }
}

pub fn Labels.readings(self, text: Str) -> List<Int> {
  var numbers: List<Int> = copy @near.get(text) else []
  if text.to_int() is some(far) and not (-45 <= far <= 45) and "{far}" == text { numbers.push(far) }
  numbers.sorted()
}
