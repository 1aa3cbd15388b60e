// Turns samples into confidence scores.
//
// A bit's score comes from two distances, from the sample to the nearest point where the bit is 1
// and to the nearest where it's 0. The difference of their squares, divided by the noise, is the
// usual "max-log" estimate of the logarithm of the odds that the bit is 0.

part proofs/blocks, proofs/folding, proofs/geometry, proofs/odds, proofs/rounding, proofs/shortcut

import ./estimate { Estimate }
import ./grid { Grid, Sample, label_has_one, position_of }
import ./layout { bits_per_block, block_size, coordinates, data_points, data_points_per_block }
import ./nearest {
  has_plain_drifting_scores, without_drift, has_plain_scores, in_grid_units, is_covered, is_nearer,
  is_nearest_with, is_plain_score, is_within_a_step, sharpness_of, squares_apart,
}
import ./ruler as ruling { Ruler, exact_place, is_moderate }
import ./tracking { Tracker }

// The range is symmetric, so that a decoder can negate any score.
pub const max_score = 127

// A score of this size means odds of e to 1.
pub const steps_per_nat = 4

// Where a block's data points are, in grid units: all of their `re` parts, and then their `im`.
type Positions = [F32; coordinates]

// On a channel that's any noisier, too few blocks are clear to be worth looking for. This is about
// 5 dB above what a grid needs, and it only affects speed.
const least_weight_for_ruler = 220.0

// A burst has a score for each of its bits. None is out of range, they're 0 if nothing was heard,
// and they're within a step of the plain ones.
pub spec fn is_scored(grid: Grid, estimate: Estimate, burst: [Sample], scores: [i8]) -> Bool {
  opaque

  claim if result { in_range(scores) }

  spec step = 64 * grid.bits_per_axis
  scores.size == burst.size / 36 * step
    and in_range(scores)
    and (not estimate.is_silent() or every score in scores { score == 0 })
    and every block in 0..burst.size / 36 {
      spec points = burst[36 * block + 4..36 * block + 36]
      spec words = scores[block * step..(block + 1) * step]
      if estimate.drift is some(drift) {
        has_plain_drifting_scores(grid, estimate, drift, block, points, words)
      } else {
        has_plain_scores(grid, estimate, points, words)
      }
    }
}

pub spec fn in_range(scores: [i8]) -> Bool {
  every score in scores { -127 <= score <= 127 }
}

// Writes a score for each bit that the burst carries. Its samples have to be finite.
pub inline fn score_bits(grid: Grid, estimate: Estimate, burst: [Sample], edit scores: [i8]) {
  require scores.size == burst.size / block_size * bits_per_block(grid)
  claim never allocates
  claim is_scored(grid, estimate, burst, scores)

  if grid is :off or estimate.snr() == 0.0 {
    for block in 0..burst.size / block_size { prefetch_ahead(burst, block) }
    scores.fill(0)
  } else if estimate.drift is some(drift) {
    score_drifting(grid, estimate, drift, burst, edit scores)
  } else {
    score_steady(grid, estimate, burst, edit scores)
  }
}

// Returns how many steps of a score it's worth if two squared distances, in grid units, differ by
// 4. That's the unit in which `score_in_full` finds their difference.
inline fn weight_of(grid: Grid, estimate: Estimate) -> F32 {
  F32(4.0 * F64(steps_per_nat) * estimate.snr() / grid.mean_power())
}

// A bit's score is at least `weight` times the distance to the nearest boundary between points. So
// on a channel that has its margin, most blocks have nothing but the highest scores. A rough
// measure is enough to find those, and the rest are worked out in full.
simd fn score_steady(grid: Grid, estimate: Estimate, burst: [Sample], edit scores: [i8]) {
  proved require grid is not :off, estimate.snr() != 0.0, estimate.drift is none
  proved require scores.size == burst.size / block_size * bits_per_block(grid)
  claim is_scored(grid, estimate, burst, scores)

  bits = grid.bits_per_axis
  scale = grid.mean_power().sqrt() / estimate.response.power()
  weight = weight_of(grid, estimate)
  ruler = Ruler.new(grid, estimate.response, scale, clearance: max_score / weight)
  step = bits_per_block(grid)
  for block in 0..burst.size / block_size {
    invariant in_range(scores[..block * step])
    invariant every done in 0..block {
      has_plain_scores(
        grid,
        estimate,
        burst[36 * done + 4..36 * done + 36],
        scores[done * step..(done + 1) * step],
      )
    }

    prefetch_ahead(burst, block)
    points = data_points(burst, block)
    edit words = scores[block * step..(block + 1) * step]
    if weight >= least_weight_for_ruler and ruler.labels_if_clear(points) is some(labels) {
      score_labels(labels, bits, edit words)
      proof shortcut_is_plain(grid, estimate, points, labels, words)
    } else {
      positions = equalize(points, estimate.response, scale)
      score_in_full(positions, bits, weight, edit words)
      proof full_scores_are_plain(grid, estimate, points, positions, words)
    }
  }
}

// A drifting burst gets no shortcut. A Ruler is quick because it turns every sample by the same
// F32s, and its slack is only proved for that. Here each sample has its own turn, which is worked
// out in F64. That's about half of the work, and a rough measure would still have to do it.
simd fn score_drifting(
  grid: Grid,
  estimate: Estimate,
  drift: F64,
  burst: [Sample],
  edit scores: [i8],
) {
  proved require grid is not :off, estimate.snr() != 0.0, identical(estimate.drift, some(drift))
  proved require scores.size == burst.size / block_size * bits_per_block(grid)
  claim is_scored(grid, estimate, burst, scores)

  weight = weight_of(grid, estimate)
  step = bits_per_block(grid)
  var tracker = Tracker.new(grid, estimate.response, drift)
  for block in 0..burst.size / block_size {
    invariant tracker.is_at(grid, estimate.response, drift, block)
    invariant in_range(scores[..block * step])

    // The claim is built up a block at a time.
    invariant every done in 0..block {
      has_plain_drifting_scores(
        grid,
        estimate,
        drift,
        done,
        burst[36 * done + 4..36 * done + 36],
        scores[done * step..(done + 1) * step],
      )
    }

    prefetch_ahead(burst, block)
    points = data_points(burst, block)
    places = tracker.place_next(points)
    var positions: Positions = [0.0; coordinates]
    for k in 0..coordinates { positions[k] = F32(places[k]) }
    edit words = scores[block * step..(block + 1) * step]
    score_in_full(positions, grid.bits_per_axis, weight, edit words)
    proof drifting_scores_are_plain(grid, estimate, drift, block, points, positions, words)
  }
}

// Asks for the samples that are a little more than a burst past this block, or about 24 KB if
// bursts are long. In a frame those are the next channels', which then arrive from memory while
// this one is scored.
inline fn prefetch_ahead(burst: [Sample], block: Size) {
  ahead = (block + min(burst.size / block_size, 64) + 16) * block_size
  for line in 0..5 { burst.prefetch(ahead + 8 * line) }
}

// Gives every bit the highest score, with the sign that its point's label says.
inline fn score_labels(labels: [u8; coordinates], bits: Int, edit words: [i8]) {
  proved require 1 <= bits <= 6, words.size == 64 * bits
  claim in_range(words) and are_labels_scored(labels, bits, bits, words)

  var bit = u8(1 << (bits - 1))
  for depth in 0..bits {
    invariant in_range(words[..64 * depth]) and are_labels_scored(labels, bits, depth, words)
    invariant depth == bits or bit == 1 << (bits - 1 - depth)

    edit out = words[depth * coordinates..(depth + 1) * coordinates]
    for k in 0..coordinates {
      out[k] = if labels[k] & bit != 0 { max_score } else { -max_score }
    }

    bit >>= 1
  }
}

// Undoes the channel's rotation, and scales the points to grid units.
//
// A product of two F32s is exact in F64. With F32 products, a sample that's far out along one axis
// would spoil the scores of the other. For the same reason, `scale` has to be applied last.
inline fn equalize(points: [Sample], response: Sample, scale: F64) -> Positions {
  require points.size == data_points_per_block
  claim is_equalized(points, response, scale, result)

  (along, across) = (F64(response.re), F64(response.im))
  var positions: Positions = [0.0; coordinates]
  for k in 0..data_points_per_block {
    (re, im) = (F64(points[k].re), F64(points[k].im))
    positions[k] = F32(re.mul_add(along, im * across) * scale)
    positions[data_points_per_block + k] = F32(im.mul_add(along, re * -across) * scale)
  }

  positions
}

// Scores a block without searching. An axis's coarsest bit is the sign. At a distance d from the
// center, the nearest point on the same side is at some 2n + 1 and the nearest on the other is at
// -1, so the squares differ by 4 (n + 1) (d - n). The 4 is part of `weight`. Folding the axis in
// half then leaves one with half as many points, whose sign is the next bit.
inline fn score_in_full(positions: Positions, bits: Int, weight: F32, edit words: [i8]) {
  proved require 1 <= bits <= 6, words.size == 64 * bits
  claim in_range(words) and are_scored_in_full(positions, bits, bits, weight, words)

  var folds = positions, crease = F32(1 << (bits - 1))
  for depth in 0..bits {
    // The coarser bits have their scores.
    invariant in_range(words[..64 * depth])
      and are_scored_in_full(positions, bits, depth, weight, words)
    invariant depth == bits or identical(crease, crease_at(bits, depth))
    invariant depth == bits
      or every k in 0..64 { identical(folds[k], folded(positions[k], bits, depth)) }

    edit out = words[depth * coordinates..(depth + 1) * coordinates]

    // n is 0 if there's one point left on each side. Otherwise it's 0 until d is 2, and from there
    // on it makes no difference if d alone would get the highest score.
    if depth == bits - 1 or 2.0 * weight >= max_score {
      for k in 0..coordinates { out[k] = to_score(folds[k] * weight) }
    } else {
      outermost = crease - 1.0
      for k in 0..coordinates {
        distance = folds[k].abs()
        cell = (distance * 0.5).floor()
        n = if cell < outermost { cell } else { outermost }
        odds = (n + 1.0) * (distance - n)
        out[k] = to_score((if folds[k] < 0.0 { -odds } else { odds }) * weight)
      }
    }

    prove depth + 1 == bits or identical(crease * 0.5, crease_at(bits, depth + 1)) by {
      if depth + 1 < bits { halves(bits - 2 - depth) }
    }

    for k in 0..coordinates { folds[k] = crease - folds[k].abs() }
    crease *= 0.5
  }
}

inline fn to_score(steps: F32) -> i8 {
  claim -127 <= result <= 127 and result == rounded(steps)
  claim if steps >= 127.0 { result == 127 }
  claim if steps <= -127.0 { result == -127 }

  // Confidence in one value of a bit never turns into confidence in the other.
  claim if steps >= 0.0 { result >= 0 }
  claim if steps <= 0.0 { result <= 0 }

  i8(steps.round_half_even().to_int_clamped(-max_score, max_score))
}
