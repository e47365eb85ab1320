// Why a character can't straddle two texts that are joined.

// Whether the bytes are one character: a leading byte, and then only continuation bytes.
pub spec fn is_one_char(bytes: [u8]) -> Bool {
  bytes.size > 0
    and bytes.is_boundary(0)
    and every i in 1..bytes.size { is_continuation_byte(bytes, i) }
}

pub proof fn is_in_one_or_other(left: [u8], right: [u8], char: [u8], at: Int) {
  require is_one_char(char), right.is_boundary(0)
  claim if appears_at(left + right, char, at) {
    appears_at(left, char, at) or appears_at(right, char, at - left.size)
  }
}

pub proof fn joining_adds_no_char(left: [u8], right: [u8], char: [u8]) {
  require is_one_char(char), right.is_boundary(0)
  claim if (left + right).contains(char) { left.contains(char) or right.contains(char) }
}

pub proof fn counts_as_one_char(bytes: [u8]) {
  require bytes.size > 0, bytes.is_boundary(0)
  decreases bytes.size
  claim bytes.char_count() >= 1
  claim if bytes.char_count() == 1 { is_one_char(bytes) }

  if bytes.size > 1 { counts_as_one_char(bytes[..bytes.size - 1]) }
}
