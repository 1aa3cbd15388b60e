// Turns scores into bits.

import masks
import ./layout { is_one }

// The bytes have a 1 just where a score is negative, and then zeros up to the end of the last byte.
pub spec fn are_signs_of(bytes: [u8], scores: [i8]) -> Bool {
  bytes.size == (scores.size + 7) / 8
    and every at in 0..8 * bytes.size { is_one(bytes, at) == (at < scores.size and scores[at] < 0) }
}

// Returns the likelier value of each bit, packed lowest bit first. A score of 0 gives a 0.
pub fn decide(scores: [i8]) -> List<u8> {
  claim are_signs_of(result, scores)

  var bytes = List.filled(scores.size.ceil_div(8), u8(0))
  bytes.parallel_chunks(bytes_per_batch, (start, edit part) => {
    invariant every at in 0..8 * min(start, bytes.size) {
      is_one(bytes, at) == (at < scores.size and scores[at] < 0)
    }

    invariant every i in start..bytes.size { bytes[i] == 0 }

    pack_signs(scores[8 * start..].first_items(8 * part.size), edit part)
  })

  bytes
}

// A core decides this many bytes at a time.
const bytes_per_batch = 16_384

// The bytes have to start as zeros.
simd fn pack_signs(scores: [i8], edit bytes: [u8]) {
  require bytes.size == scores.size.ceil_div(8)
  claim if every byte in old bytes { byte == 0 } { are_signs_of(bytes, scores) }

  words = scores.size / 64
  for word in 0..words {
    invariant every at in 0..64 * word { is_one(bytes, at) == (scores[at] < 0) }
    invariant every i in 8 * word..bytes.size { bytes[i] == (old bytes)[i] }

    run = scores[64 * word..64 * word + 64]
    signs = masks.bitmask_x64(k => run[k] < 0)
    bytes.store_le64(8 * word, signs)
  }

  for at in 64 * words..scores.size {
    invariant if every byte in old bytes { byte == 0 } {
      every i in 0..8 * bytes.size { is_one(bytes, i) == (i < at and scores[i] < 0) }
    }

    if scores[at] < 0 { bytes[at / 8] |= u8(1) << (at % 8) }
  }
}
