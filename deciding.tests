import random

test "decide packs the signs" (seed: u32, size: u8) {
  var rng = random.new(seed)
  scores = List.filled_by(size, _ => i8(rng.choice([-128, -1, 0, 1, 127]) else 0))
  bytes = decide(scores)
  expect bytes.size == (Int(size) + 7) / 8
  for at in 0..8 * bytes.size {
    expect ((bytes[at / 8] >> (at % 8)) & 1 == 1) == (at < size and scores[at] < 0)
  }
}

test "decide joins its batches" {
  var rng = random.new(1)
  size = 8 * bytes_per_batch + each(-1, 0, 1, 75)
  scores = List.filled_by(size, _ => i8(rng.below(3) - 1))
  expect decide(scores) == decide(scores[..size / 16 * 8]) + decide(scores[size / 16 * 8..])
}
