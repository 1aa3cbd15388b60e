// Turns samples into confidence scores, and scores into bits.
//
// A bit's score comes from two distances, from the sample to the nearest point where the bit is 1
// and to the nearest where it's 0. The difference of their squares, divided by the noise, is the
// usual "max-log" estimate of the logarithm of the odds that the bit is 0.

import ./estimate { Estimate }
import ./grid { Grid, Sample }
import ./layout { bits_per_block, block_size, data_points_per_block, test_points_per_block }

// The range is symmetric, so that a decoder can negate any score.
pub const max_score = 127

// A score of this size means odds of e to 1.
pub const steps_per_nat = 4

// One axis of a block's data points, in grid units.
type Row = [F32; data_points_per_block]

// Writes a score for each bit that the burst carries. Its samples have to be finite.
pub simd fn score_bits(grid: Grid, estimate: Estimate, burst: [Sample], edit scores: [i8]) {
  require scores.size == burst.size / block_size * bits_per_block(grid)
  claim never allocates

  if grid is :off or estimate.snr() == 0.0 {
    scores.fill(0)
    return
  }

  scale = grid.mean_power().sqrt() / estimate.response.power()
  weight = F32(4.0 * F64(steps_per_nat) * estimate.snr() / grid.mean_power())
  step = bits_per_block(grid)
  for block in 0..burst.size / block_size {
    points = burst[block * block_size + test_points_per_block..(block + 1) * block_size]
    (re, im) = equalize(points, estimate.response, scale)

    edit words = scores[block * step..(block + 1) * step]
    score_axis(re, grid.bits_per_axis, weight, 0, edit words)
    score_axis(im, grid.bits_per_axis, weight, 1, edit words)
  }
}

// Undoes the channel's rotation, and scales the points to grid units.
//
// A product of two F32s is exact in F64. With F32 products, a sample that's far out along one axis
// would spoil the scores of the other. For the same reason, `scale` has to be applied last.
inline fn equalize(points: [Sample], response: Sample, scale: F64) -> (Row, Row) {
  require points.size == data_points_per_block

  (along, across) = (F64(response.re), F64(response.im))
  var re: Row = [0.0; data_points_per_block], im: Row = [0.0; data_points_per_block]
  for k in 0..data_points_per_block {
    re[k] = F32((F64(points[k].re) * along + F64(points[k].im) * across) * scale)
    im[k] = F32((F64(points[k].im) * along - F64(points[k].re) * across) * scale)
  }

  (re, im)
}

// Scores one axis without searching. Its coarsest bit is the sign. At a distance d from the center,
// the nearest point on the same side is at some 2n + 1 and the nearest on the other is at -1, so
// the squares differ by 4 (n + 1) (d - n). The 4 is part of `weight`. Folding the axis in half then
// leaves one with half as many points, whose sign is the next bit.
inline fn score_axis(positions: Row, bits: Int, weight: F32, axis: Int, edit words: [i8]) {
  var row = positions, crease = F32(1 << (bits - 1))
  for depth in 0..bits - 1 {
    outermost = crease - 1.0
    var odds: Row = [0.0; data_points_per_block]
    for k in 0..data_points_per_block {
      distance = row[k].abs()
      cell = (distance * 0.5).floor()
      n = if cell < outermost { cell } else { outermost }
      odds[k] = ((n + 1.0) * (distance - n)).copysign(row[k])
      row[k] = crease - distance
    }

    store_word(odds, weight, 2 * depth + axis, edit words)
    crease *= 0.5
  }

  // With one point left on each side, n is 0.
  store_word(row, weight, 2 * (bits - 1) + axis, edit words)
}

inline fn store_word(odds: Row, weight: F32, word: Int, edit words: [i8]) {
  edit out = words[word * data_points_per_block..(word + 1) * data_points_per_block]
  for k in 0..data_points_per_block { out[k] = to_score(odds[k] * weight) }
}

inline fn to_score(steps: F32) -> i8 {
  claim -127 <= result <= 127
  claim if steps >= 127.0 { result == 127 }
  claim if steps <= -127.0 { result == -127 }

  // Confidence in one value of a bit never turns into confidence in the other.
  claim if steps >= 0.0 { result >= 0 }
  claim if steps <= 0.0 { result <= 0 }

  i8(steps.round_half_even().to_int_clamped(-max_score, max_score))
}

// Returns the likelier value of each bit, packed lowest bit first. A score of 0 gives a 0.
pub simd fn decide(scores: [i8]) -> List<u8> {
  var bytes = List.filled(scores.size.ceil_div(8), u8(0))
  words = scores.size / 32
  for word in 0..words {
    row = scores[32 * word..32 * word + 32]
    var bits = u32(0)
    for k in 0..32 {
      bits |= if row[k] < 0 { u32(1) << k } else { 0 }
    }

    bytes.store_le32(4 * word, bits)
  }

  for at in 32 * words..scores.size {
    if scores[at] < 0 { bytes[at / 8] |= u8(1) << (at % 8) }
  }

  bytes
}
