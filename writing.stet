// Turns a number into a label.

part of counters

// Returns the label of any number, from the fallback if this style can't express it.
pub fn Style.write(self, number: Int) -> Text {
  claim result == @label_of(number)

  @prefix + @write_bare(number) + @suffix
}

// Returns whether the style writes this number in its own symbols, and doesn't need its fallback.
pub fn Style.can_express(self, number: Int) -> Bool {
  claim result == @own.expresses(number)
  claim never allocates

  @own.can_express(number)
}

// Returns whether this is the number's label. Its real one may be far too long to build, so the
// symbols are counted first.
fn Style.is_written_as(self, number: Int, label: [u8]) -> Bool {
  claim result == (@label_of(number) == label)

  if @tier_for(number) is some(tier) {
    proof notation.size_is_enough_room(
      tier.notation,
      magnitude(number),
      tier.max_symbols,
      label.size,
    )
    if not tier.notation.has_spelling(magnitude(number), label.size) { return false }
  }

  @write(number).bytes == label
}

fn Style.write_bare(self, number: Int) -> Text {
  claim result == @bare_label_of(number)

  @tier_for(number)?.write(number) else "{number}"
}

// Returns the first tier that can express the number, or none if it's left to decimal.
fn Style.tier_for(self, number: Int) -> read Tier? {
  claim match result {
    some(tier) => tier.writes(number, @bare_label_of(number))
    none => @bare_label_of(number) == signed_decimal(number)
  }

  if @own.can_express(number) { return @own }
  for done, tier in @fallbacks {
    invariant first_label(@fallbacks, number) == first_label(@fallbacks[done..], number)

    if tier.can_express(number) { return tier }
  }

  none
}

fn Tier.can_express(self, number: Int) -> Bool {
  claim result == @expresses(number)

  @range.has(number) and @notation.has_spelling(magnitude(number), @max_symbols)
}

fn Tier.write(self, number: Int) -> Text? {
  claim (result is not none) == @expresses(number)
  claim if result is some(label) { label == @label_of(number) }

  if not @range.has(number) { return none }
  spelling = try @notation.spell(magnitude(number), @max_symbols)
  if @padding is some(padding) {
    return padding.apply(if number < 0 { @negative } else { "" }, spelling)
  }

  if number < 0 { @negative + spelling } else { spelling }
}

// The smallest Int's magnitude doesn't fit in an Int.
fn magnitude(number: Int) -> u64 {
  claim result == if number < 0 { -number } else { number }

  u64(i128(number).abs())
}

// The claims are written in terms of these definitions, which are never compiled.

// The label that a style gives to a number.
pub spec fn Style.label_of(self, number: Int) -> [u8] { @prefix + @bare_label_of(number) + @suffix }

spec fn Style.bare_label_of(self, number: Int) -> [u8] {
  if @own.expresses(number) { @own.label_of(number) } else { first_label(@fallbacks, number) }
}

// The label from the first tier that can express the number, or else its decimal.
spec fn first_label(tiers: [Tier], number: Int) -> [u8] {
  tier = tiers.first() else return signed_decimal(number)
  if tier.expresses(number) { tier.label_of(number) } else { first_label(tiers[1..], number) }
}

spec fn Tier.expresses(self, number: Int) -> Bool {
  @range.from <= number <= @range.to and @notation.can_spell(u64(number.abs()), @max_symbols)
}

spec fn Tier.label_of(self, number: Int) -> [u8] {
  @sign_of(number) + @fill_of(number) + @spelling_of(number)
}

spec fn Tier.sign_of(self, number: Int) -> [u8] {
  if number < 0 { @negative } else { [] }
}

spec fn Tier.fill_of(self, number: Int) -> [u8] {
  padding = @padding else return []
  padding.fill_for(@sign_of(number) + @spelling_of(number))
}

spec fn Tier.spelling_of(self, number: Int) -> [u8] {
  size = u64.of(number.abs()) else return []
  @notation.spelling_of(size)
}
