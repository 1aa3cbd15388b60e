// Which two points settle a bit's score. One is the point whose cell the sample is in. The other,
// its rival, is just across the nearest boundary at which that bit changes.

part of scoring

spec fn is_point(bits: Int, depth: Int, point: Int) -> Bool {
  0 <= depth < bits <= 6 and 0 <= point < 1 << bits
}

// The cells at the grid's edges go on for ever.
spec fn is_in_cell(bits: Int, x: F64, point: Int) -> Bool {
  require 1 <= bits <= 6, 0 <= point < 64

  spec center = position_of(bits, point)
  (point == 0 or x >= F64(center - 1)) and (point == (1 << bits) - 1 or x <= F64(center + 1))
}

spec fn cell_of(bits: Int, x: F64) -> Int {
  require 1 <= bits <= 6
  claim 0 <= result < 1 << bits
  claim if x.abs() <= 1e30 { is_in_cell(bits, x, result) }

  if x <= -64.0 { return 0 }
  if x >= 64.0 { return (1 << bits) - 1 }
  (x.floor().to_int_clamped(-64, 64) + (1 << bits)).clamp(0, (2 << bits) - 1) / 2
}

// The first point above the nearest boundary at which this point's bit changes.
spec fn split(bits: Int, depth: Int, point: Int) -> Int {
  require is_point(bits, depth, point)
  claim 1 <= result < 1 << bits

  spec half = 1 << (bits - 1 - depth)
  point / (2 * half) * (2 * half) + half
}

// Whether the bit is 1 above that boundary, and not below it.
spec fn is_mirrored(bits: Int, depth: Int, point: Int) -> Bool {
  require is_point(bits, depth, point)

  point / (1 << (bits - depth)) % 2 == 1
}

spec fn rival(bits: Int, depth: Int, point: Int) -> Int {
  require is_point(bits, depth, point)

  spec at = split(bits, depth, point)
  if point >= at { at - 1 } else { at }
}

// How many points lie between this one and its rival. `score_in_full` calls it n.
spec fn between(bits: Int, depth: Int, point: Int) -> Int {
  require is_point(bits, depth, point)

  (point - rival(bits, depth, point)).abs() - 1
}

// How far `x` is from the boundary. It's positive on the side where the bit is 0.
spec fn offset(bits: Int, depth: Int, point: Int, x: F64) -> F64 {
  require is_point(bits, depth, point)

  spec boundary = F64(2 * split(bits, depth, point) - (1 << bits))
  if is_mirrored(bits, depth, point) { boundary - x } else { x - boundary }
}

proof fn labels(bits: Int, depth: Int, point: Int) {
  require is_point(bits, depth, point)

  spec near = rival(bits, depth, point)
  claim label_has_one(bits, point, depth)
    == ((point >= split(bits, depth, point)) == is_mirrored(bits, depth, point))
  claim label_has_one(bits, near, depth) != label_has_one(bits, point, depth)
  claim 0 <= between(bits, depth, point) < 1 << (bits - 1 - depth)
}

proof fn rival_is_nearest(bits: Int, depth: Int, point: Int, other: Int) {
  require is_point(bits, depth, point), 0 <= other < 1 << bits
  require label_has_one(bits, other, depth) != label_has_one(bits, point, depth)

  spec near = rival(bits, depth, point)
  claim if other > near { point < (1 << bits) - 1 and 2 * point + 1 <= near + other }
  claim if other < near { point > 0 and 2 * point - 1 >= near + other }
}

proof fn next_split(bits: Int, depth: Int, point: Int) {
  require is_point(bits, depth, point), depth + 1 < bits

  spec at = split(bits, depth, point)
  spec quarter = 1 << (bits - 2 - depth)
  claim split(bits, depth + 1, point) == if point >= at { at + quarter } else { at - quarter }
  claim is_mirrored(bits, depth + 1, point) == (point >= at)
}

proof fn both_nearest(bits: Int, depth: Int, point: Int, x: F64) {
  require is_point(bits, depth, point), x.abs() <= 1e30, is_in_cell(bits, x, point)

  spec bit = label_has_one(bits, point, depth)
  claim is_nearest_with(bit, bits, depth, x, point)
  claim is_nearest_with(not bit, bits, depth, x, rival(bits, depth, point))

  labels(bits, depth, point)
  prove every other in 0..1 << bits {
    if label_has_one(bits, other, depth) != bit {
      is_nearer(bits, x, rival(bits, depth, point), other)
    }
  } by {
    rival_is_nearest(bits, depth, point, other)
  }
}

// An offset of `y` is past n whole cells, where there are only `most` before the last.
spec fn is_past(y: F64, n: Int, most: Int) -> Bool {
  0 <= n <= most < 32
    and F64(2 * n) - 1e-10 <= y.abs() <= 6100.0
    and (n == most or y.abs() <= F64(2 * n + 2) + 1e-10)
}

proof fn distance_range(x: F64, boundary: Int, n: Int, is_above: Bool, is_flipped: Bool) {
  require x.abs() <= 6000.0, -64 <= boundary <= 64, 0 <= n < 32
  require if is_above { x >= F64(boundary + 2 * n) } else { x <= F64(boundary - 2 * n) }

  spec y = if is_flipped { F64(boundary) - x } else { x - F64(boundary) }
  claim if is_above == is_flipped { y <= 0.0 } else { y >= 0.0 }
  claim F64(2 * n) - 1e-10 <= y.abs() <= 6100.0
  claim if is_above and x <= F64(boundary + 2 * n + 2)
      or not is_above and x >= F64(boundary - 2 * n - 2) {
    y.abs() <= F64(2 * n + 2) + 1e-10
  }
}

proof fn offset_range(bits: Int, depth: Int, point: Int, x: F64) {
  require is_point(bits, depth, point), x.abs() <= 6000.0, is_in_cell(bits, x, point)

  spec y = offset(bits, depth, point, x)
  spec n = between(bits, depth, point)
  claim if label_has_one(bits, point, depth) { y <= 0.0 } else { y >= 0.0 }
  claim is_past(y, n, (1 << (bits - 1 - depth)) - 1)

  labels(bits, depth, point)
  spec at = split(bits, depth, point)
  prove if point == 0 or point == (1 << bits) - 1 { n == (1 << (bits - 1 - depth)) - 1 }
  distance_range(x, 2 * at - (1 << bits), n, point >= at, is_mirrored(bits, depth, point))
}

// The plain score of an `x` in this point's cell, before it's rounded.
spec fn plain_steps(bits: Int, depth: Int, point: Int, x: F64, sharpness: F64) -> F64 {
  require is_point(bits, depth, point)

  spec other = rival(bits, depth, point)
  spec is_one = label_has_one(bits, point, depth)
  4.0
    * squares_apart(bits, x, if is_one { other } else { point }, if is_one { point } else { other })
    * sharpness
}

proof fn is_witnessed(score: i8, bits: Int, depth: Int, point: Int, x: F64, sharpness: F64) {
  require is_point(bits, depth, point), x.abs() <= 6000.0, is_in_cell(bits, x, point)
  require is_within_a_step(score, plain_steps(bits, depth, point, x, sharpness))
  claim is_plain_score(score, bits, depth, x, sharpness)

  both_nearest(bits, depth, point, x)
}

// The shorter formula that `score_in_full` uses, in F64.
spec fn exact_odds(y: F64, n: Int) -> F64 {
  require 0 <= n < 32

  F64(n + 1) * if y < 0.0 { y + F64(n) } else { y - F64(n) }
}

proof fn odds_size(y: F64, n: Int) {
  require 0 <= n < 32, F64(2 * n) - 1e-10 <= y.abs() <= 6100.0

  spec odds = exact_odds(y, n)
  claim odds.abs() <= 3e5
  claim if y < 0.0 { odds <= y + 1e-8 } else { odds >= y - 1e-8 }
}

spec fn is_weighed(plain: F64, y: F64, n: Int, sharpness: F64) -> Bool {
  0 <= n < 32
    and plain.abs() <= 1e13
    and (plain - 16.0 * sharpness * exact_odds(y, n)).abs() <= 0.03
}

// The two formulas agree.
proof fn plain_is_odds(bits: Int, depth: Int, point: Int, x: F64, sharpness: F64) {
  require is_point(bits, depth, point),
    x.abs() <= 6000.0,
    is_in_cell(bits, x, point),
    0.0 <= sharpness <= 5.1e5
  claim is_weighed(
    plain_steps(bits, depth, point, x, sharpness),
    offset(bits, depth, point, x),
    between(bits, depth, point),
    sharpness,
  )

  labels(bits, depth, point)
  spec at = split(bits, depth, point)
  spec other = rival(bits, depth, point)
  spec is_one = label_has_one(bits, point, depth)
  spec a = position_of(bits, if is_one { other } else { point })
  spec b = position_of(bits, if is_one { point } else { other })
  factors(
    x,
    2 * at - (1 << bits),
    between(bits, depth, point),
    point >= at,
    is_mirrored(bits, depth, point),
    a - b,
    a + b,
    sharpness,
  )
}

proof fn factors(
  x: F64,
  boundary: Int,
  n: Int,
  is_above: Bool,
  is_flipped: Bool,
  gap: Int,
  sum: Int,
  sharpness: F64,
) {
  require x.abs() <= 6000.0, -64 <= boundary <= 64, 0 <= n < 32, 0.0 <= sharpness <= 5.1e5
  require if is_above { x >= F64(boundary + 2 * n) } else { x <= F64(boundary - 2 * n) }
  require gap == if is_flipped { -2 * (n + 1) } else { 2 * (n + 1) }
  require sum == if is_above { 2 * (boundary + n) } else { 2 * (boundary - n) }

  spec y = if is_flipped { F64(boundary) - x } else { x - F64(boundary) }
  spec far = 2.0 * x - F64(sum)
  claim is_weighed(4.0 * (F64(gap) * far) * sharpness, y, n, sharpness)

  distance_range(x, boundary, n, is_above, is_flipped)
  spec near = if y < 0.0 { y + F64(n) } else { y - F64(n) }
  prove ((if is_flipped { -far } else { far }) - 2.0 * near).abs() <= 1e-10 by {
    cases is_above
    cases is_flipped
    cases y < 0.0
  }

  scales(near, far, n, gap, is_flipped, sharpness)
}

proof fn scales(near: F64, far: F64, n: Int, gap: Int, is_flipped: Bool, sharpness: F64) {
  require near.abs() <= 6200.0, far.abs() <= 13000.0, 0 <= n < 32, 0.0 <= sharpness <= 5.1e5
  require gap == if is_flipped { -2 * (n + 1) } else { 2 * (n + 1) }
  require ((if is_flipped { -far } else { far }) - 2.0 * near).abs() <= 1e-10

  spec plain = 4.0 * (F64(gap) * far) * sharpness
  claim plain.abs() <= 1e13 and (plain - 16.0 * sharpness * (F64(n + 1) * near)).abs() <= 0.03
}
