// Fills counters out to a fixed width, as in 007.

part of counters

const max_width = 1000

// A character is a Unicode code point, both in the fill and when a counter is measured.
pub type Width = Int where 1 <= it <= max_width
pub type Fill = Text where it.char_count() == 1
pub data Padding { width: Width, fill: Fill }

// Returns this style with its own counters filled out to `width` characters, in place of any
// padding that it had. A sign counts toward the width, and wrapping doesn't. What goes to the
// fallback keeps the fallback's padding.
pub fn Style.padded(self, width: Int, fill: Str) -> Style fails StyleError {
  claim succeeds == (1 <= width <= 1000 and fill.char_count() == 1)
  claim if succeeds {
    result.own.padding is some(padding) and padding.width == width and padding.fill == fill
  }

  // Nothing else about the style changes.
  claim if succeeds {
    result == Style { ..self, own: Tier { ..@own, padding: result.own.padding } }
  }

  padding = Padding {
    width: Width.of(width) else fail :width_out_of_range(width),
    fill: Fill.of(fill) else fail :fill_not_one_character(fill),
  }

  Style { ..self, own: Tier { ..@own, padding } }
}

// Returns the style's own padding, or none if it was never padded. A fallback's doesn't count.
pub fn Style.padding(self) -> Padding? { @own.padding }

// Returns a counter with its fill, which goes between the sign and the symbols.
fn Padding.apply(self, sign: Str, spelling: Str) -> Text {
  claim result == sign + @fill_for(sign + spelling) + spelling

  sign + @fill.repeat(@width - sign.char_count() - spelling.char_count()) + spelling
}

// The claims are written in terms of these definitions, which are never compiled.

spec fn Padding.fill_for(self, plain: [u8]) -> [u8] { @fill.bytes.repeat(@shortfall(plain)) }

spec fn Padding.shortfall(self, plain: [u8]) -> Int { max(@width - plain.char_count(), 0) }
