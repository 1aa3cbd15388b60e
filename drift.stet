// Finds a channel's drift from a burst's test points.
//
// It goes by how each block's sum of test points turns from block to block, since at the true drift
// a nearby channel's leak adds nothing to those sums. How the points turn within a block is used
// only in `turn_to_end`, to size each correction.

import ./complex { Complex }
import ./grid { Sample }
import ./layout { block_size, test_points_per_block }
import ./responses { Responses, added, part_count, responses, total_in_pairs, zeros }

// Drifts of up to 0.04 radians a sample have to be followed, and this leaves room for noise in
// measuring them. It can't be much more, since a drift of 0.12 looks like one of -0.0545.
const fastest_drift = 0.053

// Each rough pass compares groups of this many times as many blocks as the one before.
const growth = 4

// The search ends when a correction turns the ends of the burst by less than this many radians.
// That usually takes one or two, but noise alone may never settle.
const settled_angle = 0.003
const most_corrections = 6

// Returns the drift in radians a sample, or 0 if it's too fast to follow.
//
// Neighboring blocks show the drift roughly, but can't be a whole turn out. Longer groups show it
// more finely, once what's known so far is undone. So each pass starts from the one before, and
// none needs any memory.
pub fn find_drift(channel: Size, burst: [Sample]) -> F64 {
  require burst.size >= 2 * block_size
  claim result.abs() <= 0.053

  blocks = burst.size / block_size
  var drift = 0.0, span = 1
  while 2 * span <= blocks {
    drift += turn_between_groups(channel, burst, drift, span) / F64(span * block_size)
    span *= growth
  }

  for _ in 0..most_corrections {
    angle = turn_to_end(channel, burst, drift)
    drift += 2.0 * angle / F64(burst.size)
    if angle.abs() < settled_angle { break }
  }

  if drift.abs() <= fastest_drift { drift } else { 0.0 }
}

// With this drift undone, returns how far each group of `span` blocks is turned from the last.
simd fn turn_between_groups(channel: Size, burst: [Sample], drift: F64, span: Size) -> F64 {
  proved require span >= 1

  var turns = TestTurns.new(drift)
  var group = zeros(), total = Complex {}, before = Complex {}, left = span
  for block in 0..burst.size / block_size {
    group = added(group, turns.undo_next(channel, burst, block))
    left -= 1
    if left == 0 {
      sum = total_in_pairs(group)
      total = total.plus(sum.turned_back(before))
      (before, group, left) = (sum, zeros(), span)
    }
  }

  total.angle()
}

// With this drift undone, returns how far the burst still turns from its middle to its end, by the
// straight line that best fits its blocks' angles.
simd fn turn_to_end(channel: Size, burst: [Sample], drift: F64) -> F64 {
  blocks = burst.size / block_size
  count = F64(blocks)
  var turns = TestTurns.new(drift)
  var sums = zeros()
  var moments = zeros()
  for block in 0..blocks {
    heard = turns.undo_next(channel, burst, block)
    from_middle = F64(block) - (count - 1.0) / 2.0
    sums = added(sums, heard)
    for k in 0..part_count { moments[k] = heard[k].mul_add(from_middle, moments[k]) }
  }

  (total, moment) = (total_in_pairs(sums), total_in_pairs(moments))

  // A wrong drift also turns the points within a block, which lets some of a leak into its sum.
  // Allowing for that has the search settle where none gets in.
  var within = zeros()
  for k in 0..part_count { within[k] = moments[k] * F64(k / 2) / F64(block_size) }
  spread =
    (count * count - 1.0) * total.power() + 12.0 * total_in_pairs(within).turned_back(total).re

  // For a small turn this is just their ratio, but it stays small when the total is near 0.
  (6.0 * count * moment.turned_back(total).im).atan2(spread)
}

// How far a drift has turned a block's test points. It starts at a burst's first block.
pub type TestTurns {
  // To undo it, add each part times its cosine to the point's other part times its sine. The sines
  // for the `im` parts are negated.
  cosines: Responses,
  sines: Responses,

  // The same for the turn from each block to the next.
  step_cosine: F64,
  step_sines: Responses,
}

pub inline fn TestTurns.new(drift: F64) -> TestTurns {
  (per_sample, per_block) = (Complex.turn(drift), Complex.turn(F64(block_size) * drift))
  var cosines = zeros(), sines = zeros(), step_sines = zeros(), turn = Complex { re: 1.0 }
  for k in 0..test_points_per_block {
    (cosines[2 * k], cosines[2 * k + 1]) = (turn.re, turn.re)
    (sines[2 * k], sines[2 * k + 1]) = (turn.im, -turn.im)
    (step_sines[2 * k], step_sines[2 * k + 1]) = (per_block.im, -per_block.im)
    turn = turn.times(per_sample)
  }

  TestTurns { cosines, sines, step_cosine: per_block.re, step_sines }
}

// Returns what each of the block's test points says that the first sample's response is, and moves
// on to the next block.
pub inline fn TestTurns.undo_next(
  edit self,
  channel: Size,
  burst: [Sample],
  block: Size,
) -> Responses {
  proved require (block + 1) * block_size <= burst.size

  heard = responses(channel, burst, block)
  var undone = zeros()
  for k in 0..part_count {
    undone[k] = heard[k].mul_add(@cosines[k], heard[k ^ 1] * @sines[k])
  }

  for k in 0..part_count {
    (cosine, sine) = (@cosines[k], @sines[k])
    @cosines[k] = cosine.mul_add(@step_cosine, sine * -@step_sines[k])
    @sines[k] = sine.mul_add(@step_cosine, cosine * @step_sines[k])
  }

  undone
}
