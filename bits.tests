test "a word's bits are listed, and nothing around them changes" (word: u64, other: u64) {
  start = each(0, 3)
  room = each(0, 7, 8, 70)
  for bits in [word, word & other, word | other, ~word] {
    expected = List.filled_by(64, bit => bit).filter(bit => (bits >> bit) & 1 == 1)
    before = List.filled_by(start + expected.size + room, i => -1 - i)
    var out = copy before
    end = write_bit_numbers(bits, offset: 100, edit out, start)
    expect end == start + expected.size
    expect out == before[..start] + expected.map(bit => 100 + bit) + before[end..]
  }
}

test "each bit is widened upward, as far as the word goes" (word: u64, a: Bit, b: Bit) {
  for bits in [word, only_bit(a) | only_bit(b)] {
    var expected = u64(0)
    for width in 1..=64 {
      expected |= bits <<% (width - 1)
      expect widen_bits(bits, width) == expected
    }
  }
}
