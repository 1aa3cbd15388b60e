// A sample that's clear of its cell's edges has the highest plain scores, with its point's signs.

part of scoring

proof fn clear_score(
  bits: Int,
  depth: Int,
  point: Int,
  x: F64,
  clearance: F64,
  weight: F32,
  sharpness: F64,
) {
  require is_point(bits, depth, point), is_weight(weight, sharpness), x.abs() <= 6000.0
  require 1e-6 <= clearance <= 1.0, clearance * F64(weight) >= 126.99

  spec center = position_of(bits, point)

  require F64(center - 1) + clearance <= x <= F64(center + 1) - clearance

  claim is_plain_score(
    if label_has_one(bits, point, depth) { -127 } else { 127 },
    bits,
    depth,
    x,
    sharpness,
  )

  offset_range(bits, depth, point, x)
  plain_is_odds(bits, depth, point, x, sharpness)
  clears(
    x,
    2 * split(bits, depth, point) - (1 << bits),
    center,
    is_mirrored(bits, depth, point),
    clearance,
    weight,
  )
  saturates(
    offset(bits, depth, point, x),
    between(bits, depth, point),
    weight,
    sharpness,
    plain_steps(bits, depth, point, x, sharpness),
  )
  is_witnessed(
    if label_has_one(bits, point, depth) { -127 } else { 127 },
    bits,
    depth,
    point,
    x,
    sharpness,
  )
}

proof fn clears(x: F64, boundary: Int, center: Int, is_flipped: Bool, clearance: F64, weight: F32) {
  require -64 <= boundary <= 64, -64 <= center <= 64, center != boundary, x.abs() <= 6000.0
  require 0.0 <= weight <= 8.2e6, 1e-6 <= clearance <= 1.0, clearance * F64(weight) >= 126.99
  require F64(center - 1) + clearance <= x <= F64(center + 1) - clearance

  spec y = if is_flipped { F64(boundary) - x } else { x - F64(boundary) }
  claim y != 0.0 and y.abs() * F64(weight) >= 126.9

  prove y.abs() >= clearance - 1e-11 by {
    cases center > boundary
    cases is_flipped
  }
}
