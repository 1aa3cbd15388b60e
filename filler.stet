// The bits that are sent where there's no payload: after a short one, and on a channel that's off.

import ./stream { Stream }

// Returns the payload, followed by padding up to this size. A byte of padding depends only on where
// it is in the frame.
pub simd fn padded(payload: [u8], size: Size) -> List<u8> {
  require payload.size <= size
  claim result.size == size and result[..payload.size] == payload

  words = size.ceil_div(8)
  var bytes = List.filled(8 * words, u8(0))
  for word in payload.size / 8..words { bytes.store_le64(8 * word, Stream.padding.word(word)) }
  bytes.truncate(size)
  bytes[..payload.size].copy_from(payload)
  bytes
}

// Returns the bits that a channel that's off sends in one block, as points of qam4. Those all have
// the same power, so every test point hears an echo or a leak of them at its full strength.
pub inline fn idle_bits(channel: Size, block: Size) -> [u8; 8] {
  // `le_bytes` writes a byte at a time, and reading those back as one word stalls the processor.
  var bytes = [u8(0); 8]
  bytes.store_le64(0, Stream.idle_bits(channel).word(block))
  bytes
}
