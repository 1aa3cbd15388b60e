// From a folded position, `score_in_full` gets within a step of the plain score. Rounding to an i8
// uses 0.53 of that step, the folds 0.27, and everything else under 0.2.

part of scoring

// What `score_in_full` passes to `to_score`.
spec fn full_steps(y: F32, bits: Int, depth: Int, weight: F32) -> F32 {
  require 0 <= depth < bits <= 6

  if depth == bits - 1 or 2.0 * weight >= 127.0 {
    y * weight
  } else {
    rough_odds(y, crease_at(bits, depth) - 1.0) * weight
  }
}

spec fn rough_odds(y: F32, outermost: F32) -> F32 {
  distance = y.abs()
  cell = (distance * 0.5).floor()
  n = if cell < outermost { cell } else { outermost }
  odds = (n + 1.0) * (distance - n)
  if y < 0.0 { -odds } else { odds }
}

spec fn is_weight(weight: F32, sharpness: F64) -> Bool {
  0.0 <= sharpness <= 5.1e5
    and 0.0 <= weight <= 8.2e6
    and (F64(weight) - 16.0 * sharpness).abs() <= 2e-6 * sharpness + 1e-12
}

proof fn full_score(bits: Int, depth: Int, x: F64, weight: F32, sharpness: F64) {
  require 0 <= depth < bits <= 6,
    x.abs() <= 6000.0,
    is_weight(weight, sharpness),
    is_in_reach(bits, sharpness)

  spec rough = folded(F32(x), bits, depth)
  claim is_plain_score(
    i8(rounded(full_steps(rough, bits, depth, weight))),
    bits,
    depth,
    x,
    sharpness,
  )

  spec point = cell_of(bits, x)
  folding(bits, depth, point, x)
  offset_range(bits, depth, point, x)
  plain_is_odds(bits, depth, point, x, sharpness)
  spec plain = plain_steps(bits, depth, point, x, sharpness)
  full_steps_are_near(
    bits,
    depth,
    rough,
    offset(bits, depth, point, x),
    between(bits, depth, point),
    weight,
    sharpness,
    plain,
  )
  is_witnessed(
    i8(rounded(full_steps(rough, bits, depth, weight))),
    bits,
    depth,
    point,
    x,
    sharpness,
  )
}

proof fn full_steps_are_near(
  bits: Int,
  depth: Int,
  rough: F32,
  y: F64,
  n: Int,
  weight: F32,
  sharpness: F64,
  plain: F64,
) {
  require 0 <= depth < bits <= 6, is_weight(weight, sharpness), is_in_reach(bits, sharpness)

  spec most = (1 << (bits - 1 - depth)) - 1

  require is_past(y, n, most),
    is_folded_well(bits, depth, rough, y),
    is_weighed(plain, y, n, sharpness)

  claim is_within_a_step(i8(rounded(full_steps(rough, bits, depth, weight))), plain)

  slop_is_small(bits, depth, rough, y, sharpness)
  odds_size(y, n)
  spec slack = slop(bits, depth)
  spec odds = exact_odds(y, n)
  if not (depth == bits - 1 or 2.0 * weight >= 127.0) {
    spec outermost = crease_at(bits, depth) - 1.0
    outermost_is_whole(bits - 1 - depth)
    signed_odds_agree(rough, y, n, most, outermost, slack)
    stays_near(rough_odds(rough, outermost), odds, 1.02 * slack + 2e-9, weight, sharpness, plain)
  } else if n == 0 {
    first_cell(rough, y, slack)
    stays_near(rough, odds, 1.02 * slack + 2e-9, weight, sharpness, plain)
  } else {
    far_out(rough, y, weight)
    saturates(y, n, weight, sharpness, plain)
  }
}

proof fn first_cell(rough: F32, y: F64, slack: F64) {
  require y.abs() <= 6100.0,
    rough.abs() <= 7000.0,
    0.0 <= slack <= 1e-5,
    (F64(rough) - y).abs() <= 4e-7 * y.abs() + slack
  claim (F64(rough) - exact_odds(y, 0)).abs()
    <= 6e-4 * exact_odds(y, 0).abs() + (1.02 * slack + 2e-9)
}

proof fn far_out(rough: F32, y: F64, weight: F32) {
  require 1.9999 <= y.abs() <= 6100.0,
    rough.abs() <= 7000.0,
    (F64(rough) - y).abs() <= 4e-7 * y.abs() + 1e-5,
    2.0 * weight >= 127.0,
    0.0 <= weight <= 8.2e6
  claim y.abs() * F64(weight) >= 126.9
  claim rounded(rough * weight) == if y < 0.0 { -127 } else { 127 }

  prove if y < 0.0 { rough <= -1.999 } else { rough >= 1.999 }
}

proof fn saturates(y: F64, n: Int, weight: F32, sharpness: F64, plain: F64) {
  require 0 <= n < 32,
    F64(2 * n) - 1e-10 <= y.abs() <= 6100.0,
    is_weight(weight, sharpness),
    y.abs() * F64(weight) >= 126.9
  require is_weighed(plain, y, n, sharpness)
  claim is_within_a_step(if y < 0.0 { -127 } else { 127 }, plain)

  odds_size(y, n)
  spec steps = 16.0 * sharpness * exact_odds(y, n)
  prove 16.0 * sharpness * y.abs() >= 126.8
  prove if y < 0.0 { steps <= -126.6 } else { steps >= 126.6 }
}

proof fn outermost_is_whole(shift: Int) {
  require 1 <= shift <= 5
  claim F32(1 << shift) - 1.0 == F32((1 << shift) - 1)

  if shift == 1 {
    prove F32(1 << shift) == 2.0 and F32((1 << shift) - 1) == 1.0
  }
}

// The error may carry a position into the next cell, but the odds have no jump there.
proof fn signed_odds_agree(rough: F32, y: F64, n: Int, most: Int, outermost: F32, slack: F64) {
  require is_past(y, n, most), rough.abs() <= 7000.0, 0.0 <= slack <= 1e-5, outermost == F32(most)
  require (F64(rough) - y).abs() <= 4e-7 * y.abs() + slack

  spec exact = exact_odds(y, n)
  claim rough_odds(rough, outermost).abs() <= 3e5
  claim (F64(rough_odds(rough, outermost)) - exact).abs()
    <= 6e-4 * exact.abs() + (1.02 * slack + 2e-9)

  spec d = rough.abs()
  spec cell = (d * 0.5).floor()
  spec cells = if cell < outermost { cell } else { outermost }
  spec m = min(whole_cells(d), most)
  cell_count(d, most, outermost)
  spec size = (cells + 1.0) * (d - cells)
  prove identical(rough_odds(rough, outermost), if rough < 0.0 { -size } else { size })
  prove 0.0 <= cells <= 31.0
  if (rough < 0.0) == (y < 0.0) {
    magnitudes(rough, y, slack)
    odds_agree(d, y.abs(), cells, m, n, slack)
    signs_agree(rough, (cells + 1.0) * (d - cells), y, n, slack)
  } else {
    prove y.abs() <= 1e-4 and d <= 1e-4
    prove m == 0 and n == 0
    near_zero(rough, y, cells, slack)
  }
}

spec fn whole_cells(distance: F32) -> Int { (distance * 0.5).floor().to_int_clamped(-4001, 4001) }

proof fn cell_count(distance: F32, most: Int, outermost: F32) {
  require 0.0 <= distance <= 7000.0, 0 <= most < 32, outermost == F32(most)

  spec cell = (distance * 0.5).floor()
  spec m = min(whole_cells(distance), most)
  claim 0 <= m and (if cell < outermost { cell } else { outermost }) == F32(m)
  claim F64(2 * m) - 1e-4 <= F64(distance) and (m == most or F64(distance) <= F64(2 * m + 2) + 1e-4)

  floor_is_whole(distance * 0.5)
}

proof fn floor_is_whole(x: F32) {
  require 0.0 <= x <= 4000.0
  claim F32(x.floor().to_int_clamped(-4001, 4001)) == x.floor()
}

proof fn magnitudes(rough: F32, y: F64, slack: F64) {
  require rough.abs() <= 7000.0,
    y.abs() <= 6100.0,
    0.0 <= slack <= 1e-5,
    (F64(rough) - y).abs() <= 4e-7 * y.abs() + slack
  claim (F64(rough.abs()) - y.abs()).abs() <= 4e-7 * y.abs() + slack + 1e-11 by {
    cases rough >= 0.0
    cases y >= 0.0
  }
}

proof fn odds_agree(d: F32, e: F64, cells: F32, m: Int, n: Int, slack: F64) {
  require 0 <= m < 32, 0 <= n < 32, 0.0 <= d <= 7000.0, 0.0 <= e <= 6100.0, 0.0 <= slack <= 1e-5
  require (F64(d) - e).abs() <= 4e-7 * e + slack + 1e-11, cells == F32(m)
  require F64(2 * n) - 1e-10 <= e, F64(2 * m) - 1e-4 <= F64(d)
  require m <= n or e <= F64(2 * n + 2) + 1e-10, n <= m or F64(d) <= F64(2 * m + 2) + 1e-4

  spec exact = F64(n + 1) * (e - F64(n))
  spec error = (F64((cells + 1.0) * (d - cells)) - exact).abs()
  claim error <= 5e-4 * exact + 1.01 * slack + 1e-10

  prove n - 1 <= m <= n + 1
  prove error <= 5e-4 * exact + 1.01 * slack + 1e-10 by {
    cases m - n
    cases n
  }
}

proof fn signs_agree(rough: F32, size: F32, y: F64, n: Int, slack: F64) {
  require 0 <= n < 32,
    F64(2 * n) - 1e-10 <= y.abs() <= 6100.0,
    size.abs() <= 3e5,
    0.0 <= slack <= 1e-5,
    (rough < 0.0) == (y < 0.0)

  spec exact_size = F64(n + 1) * (y.abs() - F64(n))

  require (F64(size) - exact_size).abs() <= 5e-4 * exact_size + 1.01 * slack + 1e-10

  spec exact = exact_odds(y, n)
  claim (F64(if rough < 0.0 { -size } else { size }) - exact).abs()
      <= 6e-4 * exact.abs() + (1.02 * slack + 2e-9) by {
    cases y < 0.0
  }

  prove ((if y < 0.0 { -exact } else { exact }) - exact_size).abs() <= 4e-10 by { cases y < 0.0 }
}

proof fn near_zero(rough: F32, y: F64, cells: F32, slack: F64) {
  require rough.abs() <= 1e-4,
    y.abs() <= 1e-4,
    cells == 0.0,
    0.0 <= slack <= 1e-5,
    (F64(rough) - y).abs() <= 4e-7 * y.abs() + slack

  spec size = (cells + 1.0) * (rough.abs() - cells)
  claim (F64(if rough < 0.0 { -size } else { size }) - exact_odds(y, 0)).abs()
    <= 1.02 * slack + 5e-10
}

// Odds that are close stay close once they're weighed, clamped and rounded.
proof fn stays_near(rough: F32, odds: F64, error: F64, weight: F32, sharpness: F64, plain: F64) {
  require odds.abs() <= 3e5,
    rough.abs() <= 3e5,
    is_weight(weight, sharpness),
    0.0 <= error <= 1e-4,
    16.0 * sharpness * error <= 0.25
  require (F64(rough) - odds).abs() <= 6e-4 * odds.abs() + error
  require plain.abs() <= 1e13, (plain - 16.0 * sharpness * odds).abs() <= 0.03
  claim is_within_a_step(i8(rounded(rough * weight)), plain)

  multiplies(rough, weight, sharpness)
  weighs(F64(rough), odds, error, sharpness)
  clamps(rough * weight, 16.0 * sharpness * F64(rough), 16.0 * sharpness * odds, plain)
}

proof fn multiplies(rough: F32, weight: F32, sharpness: F64) {
  require rough.abs() <= 3e5, is_weight(weight, sharpness)

  spec exact = 16.0 * sharpness * F64(rough)
  claim (F64(rough * weight) - exact).abs() <= 1e-6 * exact.abs() + 0.005 by { cases rough >= 0.0 }
}

proof fn weighs(rough: F64, odds: F64, error: F64, sharpness: F64) {
  require odds.abs() <= 3e5,
    rough.abs() <= 3e5,
    0.0 <= sharpness <= 5.1e5,
    0.0 <= error <= 1e-4,
    16.0 * sharpness * error <= 0.25
  require (rough - odds).abs() <= 6e-4 * odds.abs() + error

  spec steps = 16.0 * sharpness * odds
  claim (16.0 * sharpness * rough - steps).abs() <= 6e-4 * steps.abs() + 0.26 by {
    cases odds >= 0.0
  }
}

proof fn clamps(found: F32, product: F64, steps: F64, plain: F64) {
  require found.abs() <= 1e13, product.abs() <= 1e13, steps.abs() <= 1e13, plain.abs() <= 1e13
  require (F64(found) - product).abs() <= 1e-6 * product.abs() + 0.005
  require (product - steps).abs() <= 6e-4 * steps.abs() + 0.26, (plain - steps).abs() <= 0.03
  claim is_within_a_step(i8(rounded(found)), plain)

  rounding(found)
  if steps > 130.0 {
    prove product >= 129.0 and found >= 128.0 and plain >= 128.0
  } else if steps < -130.0 {
    prove product <= -129.0 and found <= -128.0 and plain <= -128.0
  } else {
    prove product.abs() <= 131.0 and found.abs() <= 132.0 and plain.abs() <= 131.0
    prove (F64(found) - plain).abs() <= 0.4
  }
}
