// Reads the numbers in a saved region's contents. Each reader moves `at` past what it has read, and
// returns none if that's missing or isn't as saving would write it.

part proofs/numbers

import leb128

pub fn read_code(bytes: [u8], edit at: Size) -> Int? {
  claim every code: Int {
    spec written = leb128.encoding(code_number(code))
    if is_at(bytes, old at, written) { result == code and at == old at + written.size }
  }

  leb128.from_zigzag(try read_number(bytes, edit at))
}

pub fn read_size(bytes: [u8], edit at: Size) -> Size? {
  claim every n: Size {
    if is_at(bytes, old at, leb128.encoding(n)) {
      result == n and at == old at + leb128.encoding(n).size
    }
  }

  number = try read_number(bytes, edit at)
  if number <= u64(Size.largest()) { Int(number) } else { none }
}

fn read_number(bytes: [u8], edit at: Size) -> u64? {
  claim every n: u64 {
    if is_at(bytes, old at, leb128.encoding(n)) {
      result == n and at == old at + leb128.encoding(n).size
    }
  } by {
    encoding_is_unpadded(n)
  }

  var end: Int = at
  number = try leb128.read(bytes, edit end)

  // Padding would let two copies of one region have different bytes.
  if end > at + 1 and bytes[end - 1] == 0 { return none }
  at = end
  number
}
