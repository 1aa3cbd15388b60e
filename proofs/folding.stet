// Folding an axis in F32, as `score_in_full` does, stays close to the exact offset from the
// boundary. Each fold rounds once, by at most 6e-8 of its result.

part of scoring

spec fn crease_at(bits: Int, depth: Int) -> F32 {
  require 0 <= depth < bits <= 6

  F32(1 << (bits - 1 - depth))
}

// What `score_in_full` has in a lane of `folds` at this depth.
spec fn folded(position: F32, bits: Int, depth: Int) -> F32 {
  require 0 <= depth < bits <= 6

  if depth == 0 { return position }
  crease_at(bits, depth - 1) - folded(position, bits, depth - 1).abs()
}

// The part of the error that comes from earlier folds, whose results may have been larger.
spec fn slop(bits: Int, depth: Int) -> F64 {
  require 0 <= depth < bits <= 6

  6.2e-8 * F64(depth << (bits - 1)) + 2e-9 * F64(depth + 1)
}

spec fn is_folded_well(bits: Int, depth: Int, rough: F32, exact: F64) -> Bool {
  require 0 <= depth < bits <= 6

  rough.abs() <= 7000.0
    and (F64(rough) - exact).abs() <= 6.1e-8 * F64(depth + 1) * exact.abs() + slop(bits, depth)
}

proof fn folding(bits: Int, depth: Int, point: Int, x: F64) {
  require is_point(bits, depth, point), x.abs() <= 6000.0, is_in_cell(bits, x, point)
  claim is_folded_well(bits, depth, folded(F32(x), bits, depth), offset(bits, depth, point, x))

  if depth == 0 {
    narrows(x, offset(bits, 0, point, x), bits)
  } else {
    folding(bits, depth - 1, point, x)
    offset_folds(bits, depth - 1, point, x)
    one_fold(
      bits,
      depth - 1,
      folded(F32(x), bits, depth - 1),
      offset(bits, depth - 1, point, x),
      offset(bits, depth, point, x),
    )
  }
}

proof fn narrows(x: F64, y: F64, bits: Int) {
  require x.abs() <= 6000.0, 1 <= bits <= 6, identical(y, x - 0.0)
  claim is_folded_well(bits, 0, F32(x), y)
}

// The exact offsets fold in the same way.
proof fn offset_folds(bits: Int, depth: Int, point: Int, x: F64) {
  require is_point(bits, depth, point),
    depth + 1 < bits,
    x.abs() <= 6000.0,
    is_in_cell(bits, x, point)

  spec now = offset(bits, depth, point, x)
  spec next = offset(bits, depth + 1, point, x)
  claim now.abs() <= 6100.0 and next.abs() <= 6100.0
  claim (next - (F64(crease_at(bits, depth)) - now.abs())).abs() <= 1e-10

  next_split(bits, depth, point)
  spec at = split(bits, depth, point)
  spec boundary = 2 * at - (1 << bits)
  fold_of(
    x,
    boundary,
    2 * split(bits, depth + 1, point) - (1 << bits),
    1 << (bits - 1 - depth),
    is_mirrored(bits, depth, point),
    point >= at,
  )
}

proof fn fold_of(
  x: F64,
  boundary: Int,
  next_boundary: Int,
  crease: Int,
  is_flipped: Bool,
  is_above: Bool,
) {
  require x.abs() <= 6000.0, -64 <= boundary <= 64, 1 <= crease <= 32
  require next_boundary == if is_above { boundary + crease } else { boundary - crease }
  require if is_above { x >= F64(boundary) } else { x <= F64(boundary) }

  spec now = if is_flipped { F64(boundary) - x } else { x - F64(boundary) }
  spec next = if is_above { F64(next_boundary) - x } else { x - F64(next_boundary) }
  claim now.abs() <= 6100.0 and next.abs() <= 6100.0
  claim (next - (F64(F32(crease)) - now.abs())).abs() <= 1e-10

  converts_exactly(crease)
  spec distance = if is_above { x - F64(boundary) } else { F64(boundary) - x }
  prove (now.abs() - distance).abs() <= 1e-11 by {
    cases is_above
    cases is_flipped
  }

  prove (next - (F64(crease) - distance)).abs() <= 1e-11 by { cases is_above }
}

proof fn converts_exactly(n: Int) {
  require 0 <= n <= 32
  claim (F64(F32(n)) - F64(n)).abs() <= 1e-12
}

proof fn one_fold(bits: Int, depth: Int, rough: F32, now: F64, next: F64) {
  require 0 <= depth, depth + 1 < bits <= 6, now.abs() <= 6100.0, next.abs() <= 6100.0
  require (next - (F64(crease_at(bits, depth)) - now.abs())).abs() <= 1e-10
  require is_folded_well(bits, depth, rough, now)
  claim is_folded_well(bits, depth + 1, crease_at(bits, depth) - rough.abs(), next)

  spec share = 6.1e-8 * F64(depth + 1)
  prove 0.0 <= slop(bits, depth) <= 1e-5 and 1.0 <= crease_at(bits, depth) <= 32.0 by {
    cases bits
    cases depth
  }

  prove share * F64(crease_at(bits, depth)) + slop(bits, depth) + 1.5e-9
      <= slop(bits, depth + 1) by {
    cases bits
    cases depth
  }

  prove share + 6.05e-8 <= 6.1e-8 * F64(depth + 2)
  fold_error(rough, now, next, crease_at(bits, depth), share, slop(bits, depth))
}

proof fn fold_error(rough: F32, now: F64, next: F64, crease: F32, share: F64, slack: F64) {
  require now.abs() <= 6100.0, next.abs() <= 6100.0, rough.abs() <= 7000.0, 1.0 <= crease <= 32.0
  require 0.0 <= share <= 4e-7, 0.0 <= slack <= 1e-5
  require (next - (F64(crease) - now.abs())).abs() <= 1e-10
  require (F64(rough) - now).abs() <= share * now.abs() + slack

  spec error = (share + 6e-8) * next.abs() + share * F64(crease) + slack + 1e-9
  claim (F64(crease - rough.abs()) - next).abs() <= error
  claim (crease - rough.abs()).abs() <= 7000.0

  subtracts(crease, rough.abs())
  spec exact = F64(crease) - F64(rough.abs())
  prove (F64(rough.abs()) - now.abs()).abs() <= share * now.abs() + slack + 1e-11 by {
    cases rough >= 0.0
    cases now >= 0.0
  }

  prove now.abs() <= next.abs() + F64(crease) + 1e-9
  prove share * now.abs() <= share * next.abs() + share * F64(crease) + 1e-12
  prove (exact - next).abs() <= share * next.abs() + share * F64(crease) + slack + 2e-10 by {
    cases rough >= 0.0
    cases now >= 0.0
  }

  prove share * next.abs() <= 0.0025 and share * F64(crease) <= 2e-5
  prove exact.abs() <= next.abs() + 0.003
  prove (F64(crease - rough.abs()) - exact).abs() <= 5.98e-8 * next.abs() + 4e-10
  prove error >= share * next.abs() + 5.99e-8 * next.abs() + share * F64(crease) + slack + 9e-10
}

proof fn subtracts(crease: F32, distance: F32) {
  require 1.0 <= crease <= 32.0, 0.0 <= distance <= 7000.0

  spec exact = F64(crease) - F64(distance)
  claim (F64(crease - distance) - exact).abs() <= 5.98e-8 * exact.abs() + 1e-10 by {
    cases crease - distance >= 0.0
  }
}

// The ratio of signal to noise is at most 60 dB, give or take rounding.
spec fn is_in_reach(bits: Int, sharpness: F64) -> Bool {
  1 <= bits <= 6 and sharpness * F64((1 << (2 * bits)) - 1) <= 1.51e6
}

// At that ratio, the slop is worth at most a quarter of a step.
proof fn slop_is_small(bits: Int, depth: Int, rough: F32, y: F64, sharpness: F64) {
  require 0 <= depth < bits <= 6,
    0.0 <= sharpness <= 5.1e5,
    is_in_reach(bits, sharpness),
    y.abs() <= 6100.0,
    is_folded_well(bits, depth, rough, y)
  claim 0.0 <= slop(bits, depth) <= 1e-5
      and 16.0 * sharpness * (1.02 * slop(bits, depth) + 2e-9) <= 0.25 by {
    cases bits
    cases depth
  }

  claim (F64(rough) - y).abs() <= 4e-7 * y.abs() + slop(bits, depth)

  prove 6.1e-8 * F64(depth + 1) * y.abs() <= 4e-7 * y.abs() by { cases depth }
}
