// Why fill brings a counter to its width, and why reading finds where the fill ends.

part of counters

proof fn fill_reaches_width(tier: Tier, number: Int) {
  spec plain = tier.sign_of(number) + tier.spelling_of(number)
  claim if tier.padding is some(padding) {
    tier.label_of(number).char_count() == max(padding.width, plain.char_count())
  }

  if tier.padding is some(padding) { fill_has_its_count(padding.fill, padding.shortfall(plain)) }
}

proof fn fill_has_its_count(fill: Fill, count: Int) {
  require count >= 0
  decreases count
  claim fill.bytes.repeat(count).char_count() == count

  if count > 0 { fill_has_its_count(fill, count - 1) }
}

// Whether taking fill off the start of the text, any number of times, can leave the spelling.
spec fn Padding.leads_to(self, text: [u8], spelling: [u8]) -> Bool {
  decreases text.size

  text == spelling or (text.starts_with(@fill) and @leads_to(text[@fill.size..], spelling))
}

proof fn fill_comes_off(padding: Padding, count: Int, rest: [u8], spelling: [u8]) {
  require count >= 0, padding.leads_to(rest, spelling)
  decreases count
  claim padding.leads_to(padding.fill.bytes.repeat(count) + rest, spelling)

  if count > 0 {
    fill_comes_off(padding, count - 1, padding.fill + rest, spelling)
  }
}

// What follows a counter's sign is its spelling alone if it's longer than the width.
proof fn spelling_follows_fill(tier: Tier, number: Int) {
  spec spelling = tier.spelling_of(number)
  spec text = tier.fill_of(number) + spelling
  claim if tier.padding is some(padding) {
    padding.leads_to(text, spelling) and (text.char_count() <= padding.width or text == spelling)
  }

  if tier.padding is some(padding) {
    sign = tier.sign_of(number)
    fill_comes_off(padding, padding.shortfall(sign + spelling), spelling, spelling)
    fill_reaches_width(tier, number)
  }
}

proof fn fill_is_utf8(fill: Fill, count: Int) {
  require count >= 0
  decreases count
  claim is_utf8(fill.bytes.repeat(count))

  if count > 0 {
    fill_is_utf8(fill, count - 1)
    utf8_join(fill.bytes.repeat(count - 1), fill)
  }
}

proof fn fill_lacks(fill: Fill, count: Int, char: [u8]) {
  require count >= 0, characters.is_one_char(char), not fill.bytes.contains(char)
  decreases count
  claim not fill.bytes.repeat(count).contains(char)

  if count > 0 { fill_lacks(fill, count - 1, char) }
}
