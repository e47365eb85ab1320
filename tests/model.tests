// Compares generated styles with a plain model, which follows the algorithms of CSS Counter Styles
// and reads a label by writing every number.

import counters { Outline, Range, Style, System }

type Kind = positional | alphabetic | additive | symbolic
type Small = Int where 0 <= it <= 7
type Bound = Int where -40 <= it <= 40

// The symbols overlap each other, the signs and the decimal digits, so that labels often collide.
const pool: List<Text> = ["a", "b", "ab", "aa", "1", "0", "-", "†"]

// `terms` has a position in the pool and a weight for each symbol.
data Draft {
  kind: Kind,
  terms: [(Small, Small); 4],
  ends: (Bound, Bound),
  sign: Small,
  room: Small,
}

data Model {
  kind: Kind,
  symbols: List<Text>,
  weights: List<Int>,
  range: Range,
  sign: Text,
  max_symbols: Int,
}

fn model_of(draft: Draft) -> Model {
  var symbols = List<Text>(), weights = List<Int>()
  for (pick, weight) in draft.terms {
    if not symbols.has(pool[pick]) and not weights.has(weight) {
      symbols.push(pool[pick])
      weights.push(weight)
    }
  }

  if symbols.size == 1 and draft.kind is :positional | :alphabetic { symbols.push("z") }
  (one, other) = draft.ends
  Model {
    kind: draft.kind,
    symbols,
    weights,
    range: Range { from: min(one, other), to: max(one, other) },
    sign: pool[draft.sign],
    max_symbols: draft.room + 1,
  }
}

fn declare(model: Model, fallback: Style?) -> Style {
  system: System = match model.kind {
    :positional => :positional(model.symbols)
    :alphabetic => :alphabetic(model.symbols)
    :symbolic => :symbolic(model.symbols)
    :additive => :additive(terms_of(model))
  }

  Style("s", system, model.range, fallback, model.sign, model.max_symbols)
}

fn terms_of(model: Model) -> List<(Int, Text)> {
  List.filled_by(model.symbols.size, i => (model.weights[i], model.symbols[i]))
}

// Returns an empty list if the symbols can't make the value.
fn symbols_for(model: Model, value: Int) -> List<Text> {
  base = model.symbols.size
  var out = List<Text>(), left = value
  match model.kind {
    :positional => loop {
      out.insert(0, model.symbols[left % base])
      left /= base
      if left == 0 { break }
    }
    :alphabetic => while left > 0 {
      left -= 1
      out.insert(0, model.symbols[left % base])
      left /= base
    }
    :symbolic => if value > 0 {
      out.grow_by(value.ceil_div(base), model.symbols[(value - 1) % base])
    }
    :additive => {
      for (weight, symbol) in terms_of(model).sorted_by(term => -term.0) {
        if weight > 0 {
          out.grow_by(left / weight, symbol)
          left %= weight
        } else if value == 0 {
          out.push(symbol)
        }
      }

      if left > 0 { out.clear() }
    }
  }

  out
}

fn plain_write(chain: [Model], number: Int) -> Text {
  [model, ..] = chain else return "{number}"
  symbols = symbols_for(model, number.abs())
  if model.range.from <= number <= model.range.to and 1 <= symbols.size <= model.max_symbols {
    (if number < 0 { model.sign } else { "" }) + symbols.join("")
  } else {
    plain_write(chain[1..], number)
  }
}

fn check_chain(drafts: [Draft], picks: [Small]) {
  chain = drafts.map(model_of)
  var declared: Style? = none
  for _, model in reverse chain { declared = declare(model, declared) }
  style = declared else panic("a chain isn't empty")

  var writers = Map<Text, List<Int>>()
  for number in -45..=45 {
    label = plain_write(chain, number)
    expect style.write(number) == label
    writers.get_or_insert(label, []).push(number)
  }

  // Every label is read, and so are some texts that are probably not labels.
  var texts = writers.keys()
  for size in 0..=picks.size { texts.push(picks[..size].map(pick => pool[pick]).join("")) }
  for text in texts {
    var numbers: List<Int> = copy writers.get(text) else []
    if text.to_int() is some(far) and not (-45 <= far <= 45) and "{far}" == text {
      numbers.push(far)
    }

    numbers.sort()
    expect style.readings(text) == numbers

    inside = numbers.filter(number => chain[0].range.from <= number <= chain[0].range.to)
    meant = if inside.is_empty() { numbers } else { inside }
    match meant {
      [] => expect style.read(text) fails :not_a_label
      [number] => expect style.read(text) == number
      else => expect style.read(text) fails :ambiguous(listed) and listed == meant
    }
  }
}

test "a style writes and reads as the model does" (draft: Draft, picks: [Small; 5]) {
  check_chain([draft], picks)
}

test "so does a chain of fallbacks" (drafts: [Draft; 3], picks: [Small; 5]) {
  check_chain(drafts, picks)
}

// Some of these are also symbols or signs.
const joints: List<Text> = ["", ".", "-", "†", "‡", "a", "..", ".1"]

data Level { draft: Draft, prefix: Small, suffix: Small, number: Bound }

test "an outline never cuts a label in the wrong place" (levels: [Level; 3], separator: Small) {
  styles = levels.map(level => {
    declare(model_of(level.draft), none).wrapped(joints[level.prefix], joints[level.suffix])
  })

  outline = Outline(styles, joints[separator])
  var numbers = List<Int>(), read_alone = List<Int>()
  for depth, level in levels {
    numbers.push(level.number)
    label = outline.write(numbers)
    read_alone.push(styles[depth].read(styles[depth].write(level.number)) catch :ambiguous(_) {
      expect outline.read(label) fails :ambiguous(_) | :levels_run_together(_)
      return
    })

    read_back = outline.read(label) catch :levels_run_together(_) { return }
    expect read_back == read_alone
  }
}
