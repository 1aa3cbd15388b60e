// What the package makes up for itself. It has to look like random data, or clipping and echoes
// could spare it, and a band's channels could add up to a spike. It's the same each time.

import splitmix

// Returns the payload, followed by padding up to this size. A byte of padding depends only on where
// it is in the frame.
pub simd fn padded(payload: [u8], size: Size) -> List<u8> {
  require payload.size <= size
  claim result.size == size and result[..payload.size] == payload

  words = size.ceil_div(8)
  var bytes = List.filled(8 * words, u8(0))
  for word in payload.size / 8..words { bytes.store_le64(8 * word, scrambled(0, word)) }
  bytes.truncate(size)
  bytes[..payload.size].copy_from(payload)
  bytes
}

// Returns the bits that a channel that's off sends in one block, as points of qam4. Those all have
// the same power, so every test point hears an echo or a leak of them at its full strength.
pub inline fn idle_bits(channel: Size, block: Size) -> [u8; 8] {
  // `le_bytes` writes a byte at a time, and reading those back as one word stalls the processor.
  var bytes = [u8(0); 8]
  bytes.store_le64(0, scrambled(u64(2 * channel + 1), block))
  bytes
}

// Returns how many quarter turns a channel gives its test points in one block.
pub inline fn quarter_turns(channel: Size, block: Size) -> Size {
  claim result < 4

  Int(scrambled(u64(2 * channel + 2), block) >> 62)
}

// Returns one word of a stream of random bits. Any word can be had without those before it.
inline fn scrambled(stream: u64, word: Size) -> u64 {
  splitmix.mix(splitmix.mix(stream) +% u64(word + 1) *% splitmix.increment)
}
