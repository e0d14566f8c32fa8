// How numbers are written, and what it means for bytes to be at an offset.

part of numbers

// The number that a code is written as.
pub spec fn code_number(code: Int) -> Int {
  if code >= 0 { 2 * code } else { -2 * code - 1 }
}

// Whether `part` is what's at this offset.
pub spec fn is_at(bytes: [u8], at: Int, part: [u8]) -> Bool {
  0 <= at <= bytes.size - part.size and bytes[at..at + part.size] == part
}

pub proof fn parts_are_at(bytes: [u8], at: Int, first: [u8], second: [u8]) {
  about is_at(bytes, at, first + second)
  claim is_at(bytes, at, first + second)
    == (is_at(bytes, at, first) and is_at(bytes, at + first.size, second))
}

proof fn encoding_is_unpadded(n: Int) {
  require n >= 0

  spec bytes = leb128.encoding(n)
  claim if n > 0 { bytes[bytes.size - 1] != 0 } else { bytes.size == 1 }
}
