// Why `positions` finds the point that has the right label, one binary digit at a time.

part of mapping

spec fn point_at(bits: Int, position: Int) -> Int {
  require 0 <= bits

  (position + (1 << bits) - 1) / 2
}

// The first `depth` binary digits of a point's number are chosen, and `digit` is the last of them.
spec fn is_placed(bits: Int, depth: Int, position: i8, digit: Bool) -> Bool {
  require 1 <= depth <= bits <= 6

  spec point = point_at(bits, position)
  0 <= point < 1 << bits
    and position == position_of(bits, point)
    and point % (2 << (bits - depth)) == if digit { 1 << (bits - depth) } else { 0 }
}

proof fn word_has_bits(words: [u8], depth: Int) {
  require 0 <= depth, 8 * depth + 8 <= words.size
  claim every k in 0..64 {
    has_bit(words.load_le64(8 * depth), k) == is_one(words, 64 * depth + k)
  }
}

proof fn first_digit(bits: Int, digit: Bool) {
  require 1 <= bits <= 6

  spec position = if digit { i8(1) } else { i8(1 - (1 << bits)) }
  claim is_placed(bits, 1, position, digit)
    and label_has_one(bits, point_at(bits, position), 0) == not digit
}

proof fn next_digit(bits: Int, depth: Int, position: i8, place: i8, last: Bool, digit: Bool) {
  require 1 <= depth < bits <= 6,
    place == 1 << (bits - depth),
    is_placed(bits, depth, position, last)

  spec next = if digit { position | place } else { position }
  claim is_placed(bits, depth + 1, next, digit)
  claim label_has_one(bits, point_at(bits, next), depth) == (digit == last)
  claim every above in 0..depth {
    label_has_one(bits, point_at(bits, next), above)
      == label_has_one(bits, point_at(bits, position), above)
  }
}

proof fn bits_agree(a: u64, b: u64) {
  claim every k in 0..64 { has_bit(a ^ ~b, k) == (has_bit(a, k) == has_bit(b, k)) }
}
