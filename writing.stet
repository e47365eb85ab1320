// Turns a number into a label.

part of counters

// Returns the label of any number, from the fallback if this style can't express it.
pub fn Style.write(self, number: Int) -> Text { @prefix + @write_bare(number) + @suffix }

// Returns whether the style writes this number in its own symbols, and doesn't need its fallback.
pub fn Style.can_express(self, number: Int) -> Bool { @own.write(number) is not none }

fn Style.write_bare(self, number: Int) -> Text {
  if @own.write(number) is some(label) { return label }
  for tier in @fallbacks {
    if tier.write(number) is some(label) { return label }
  }

  "{number}"
}

fn Tier.write(self, number: Int) -> Text? {
  if not @range.has(number) { return none }
  spelling = try @notation.spell(magnitude(number), @max_symbols)
  if number < 0 { @negative + spelling } else { spelling }
}

// The smallest Int's magnitude doesn't fit in an Int.
fn magnitude(number: Int) -> u64 { u64(i128(number).abs()) }
