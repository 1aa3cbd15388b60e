// Rounding can't make a sample look clear when it isn't.

part of ruler

// The products that place a sample are at most 2,900 grid units each.
pub spec fn is_moderate(sample: Sample, response: Sample, scale: F64) -> Bool {
  0.0 <= scale <= 1e20
    and is_small(sample.re, response.re, scale)
    and is_small(sample.re, response.im, scale)
    and is_small(sample.im, response.re, scale)
    and is_small(sample.im, response.im, scale)
}

pub spec fn is_small(part: F32, by: F32, scale: F64) -> Bool {
  part.abs() <= 1e11
    and by.abs() <= 1.1e9
    and (F64(by) * scale).abs() <= 1e11
    and (F64(part) * F64(by) * scale).abs() <= 2900.0
}

// Where `equalize` puts the sample, in F64.
pub spec fn exact_place(sample: Sample, response: Sample, scale: F64, is_re: Bool) -> F64 {
  (re, im, along, across) = (F64(sample.re), F64(sample.im), F64(response.re), F64(response.im))
  (if is_re { re.mul_add(along, im * across) } else { im.mul_add(along, re * -across) }) * scale
}

pub proof fn clear_is_inside(
  grid: Grid,
  response: Sample,
  scale: F64,
  clearance: F32,
  sample: Sample,
  is_re: Bool,
  label: u8,
) {
  require grid is not :off, 0.0 <= clearance <= 0.6, is_moderate(sample, response, scale)

  spec ruler = Ruler.new(grid, response, scale, clearance)
  spec reading = ruler.reading(sample, is_re)

  require ruler.is_clear(reading, label)

  spec point = cell_at(reading)
  spec center = position_of(grid.bits_per_axis, point)
  spec x = exact_place(sample, response, scale, is_re)
  claim 0 <= point < 1 << grid.bits_per_axis and label == point ^ (point >> 1)
  claim F64(center - 1) + F64(clearance) <= x <= F64(center + 1) - F64(clearance)

  spec cells = 1 << grid.bits_per_axis
  reads_closely(sample, response, scale, is_re, ruler)
  center_is_exact(grid.bits_per_axis, ruler.center)
  stays_inside(reading, x, F64(ruler.center), cells, ruler.border, F64(clearance))
}

pub proof fn place_is_bounded(sample: Sample, response: Sample, scale: F64, is_re: Bool) {
  require is_moderate(sample, response, scale)
  claim exact_place(sample, response, scale, is_re).abs() <= 6000.0

  reads_closely(sample, response, scale, is_re, Ruler.new(:qam4, response, scale, 0.0))
}

proof fn center_is_exact(bits: Int, center: F32) {
  require 1 <= bits <= 6, center == F32(128 * (1 << bits))
  claim (F64(center) - F64(128 * (1 << bits))).abs() <= 0.001
}

proof fn stays_inside(reading: F32, x: F64, center: F64, cells: Int, border: Int, clearance: F64) {
  require 2 <= cells <= 64,
    (center - F64(128 * cells)).abs() <= 0.001,
    0.0 <= clearance <= 0.7,
    1 <= border <= 128
  require reading.abs() <= 1e6, x.abs() <= 6000.0, (F64(reading) - center - 128.0 * x).abs() <= 0.2
  require F64(border) >= 128.0 * clearance + 0.24

  spec ticks = reading.to_int_clamped(0, 0xffff)

  require ticks / 256 < cells, border <= ticks % 256 <= 255 - border

  spec position = 2 * (ticks / 256) + 1 - cells
  claim F64(position - 1) + clearance <= x <= F64(position + 1) - clearance

  // A reading is rounded down to a tick, and the whole of that tick is outside the borders.
  prove F64(ticks) <= F64(reading) and F64(reading) < F64(ticks) + 1.0
}

// A reading is off by at most a fifth of a tick.
proof fn reads_closely(sample: Sample, response: Sample, scale: F64, is_re: Bool, ruler: Ruler) {
  require is_moderate(sample, response, scale), 0.0 <= ruler.center <= 8200.0
  require identical(ruler.along, F32(128 * scale * F64(response.re)))
  require identical(ruler.across, F32(128 * scale * F64(response.im)))

  spec reading = ruler.reading(sample, is_re)
  spec x = exact_place(sample, response, scale, is_re)
  claim reading.abs() <= 1e6
    and x.abs() <= 6000.0
    and (F64(reading) - F64(ruler.center) - 128.0 * x).abs() <= 0.2

  if is_re {
    term(sample.re, response.re, scale)
    term(sample.im, response.im, scale)
    two_terms(
      sample.re,
      sample.im,
      ruler.along,
      ruler.across,
      F64(response.re),
      F64(response.im),
      scale,
      ruler.center,
    )
  } else {
    term(sample.im, response.re, scale)
    term(sample.re, response.im, scale)
    negated(sample.re, ruler.across, F64(response.im), scale)
    two_terms(
      sample.im,
      sample.re,
      ruler.along,
      -ruler.across,
      F64(response.re),
      -F64(response.im),
      scale,
      ruler.center,
    )
  }
}

// `rough` is `exact` times the scale, in ticks, as far as this part of a sample can tell.
spec fn is_term(part: F32, rough: F32, exact: F64, scale: F64, error: F64) -> Bool {
  spec units = F64(part) * exact * scale
  part.abs() <= 1e11
    and rough.abs() <= 1e14
    and exact.abs() <= 1.2e9
    and 0.0 <= scale <= 1e20
    and units.abs() <= 2900.0 + error
    and (F64(part) * F64(rough) - 128.0 * units).abs() <= error
}

proof fn term(part: F32, by: F32, scale: F64) {
  require 0.0 <= scale <= 1e20, is_small(part, by, scale)
  claim is_term(part, F32(128 * scale * F64(by)), F64(by), scale, 0.03) by {
    cases part >= 0.0
    cases by >= 0.0
  }
}

proof fn negated(part: F32, rough: F32, exact: F64, scale: F64) {
  require is_term(part, rough, exact, scale, 0.03)
  claim is_term(part, -rough, -exact, scale, 0.04) by {
    cases part >= 0.0
    cases exact >= 0.0
    cases rough >= 0.0
  }
}

proof fn two_terms(
  u: F32,
  v: F32,
  along: F32,
  across: F32,
  a: F64,
  b: F64,
  scale: F64,
  center: F32,
) {
  require is_term(u, along, a, scale, 0.04),
    is_term(v, across, b, scale, 0.04),
    0.0 <= center <= 8200.0

  spec inner = v.mul_add(across, center)
  spec reading = u.mul_add(along, inner)
  spec x = F64(u).mul_add(a, F64(v) * b) * scale
  claim reading.abs() <= 1e6
    and x.abs() <= 6000.0
    and (F64(reading) - F64(center) - 128.0 * x).abs() <= 0.2

  fused(v, across, center)
  fused(u, along, inner)
  sums_terms(u, v, a, b, scale)
}

proof fn fused(x: F32, by: F32, plus: F32) {
  require x.abs() <= 1e11, by.abs() <= 1e14, plus.abs() <= 381000.0

  spec product = F64(x) * F64(by)

  require product.abs() <= 372000.0

  claim x.mul_add(by, plus).abs() <= 760000.0 by {
    cases x >= 0.0
    cases by >= 0.0
  }

  claim (F64(x.mul_add(by, plus)) - F64(plus) - product).abs() <= 0.05
}

proof fn sums_terms(u: F32, v: F32, a: F64, b: F64, scale: F64) {
  require u.abs() <= 1e11, v.abs() <= 1e11, a.abs() <= 1.2e9, b.abs() <= 1.2e9, 0.0 <= scale <= 1e20

  spec first = F64(u) * a * scale
  spec second = F64(v) * b * scale

  require first.abs() <= 2901.0, second.abs() <= 2901.0

  spec sum = F64(u).mul_add(a, F64(v) * b)
  claim (sum * scale).abs() <= 6000.0 and (sum * scale - first - second).abs() <= 1e-6 by {
    cases u >= 0.0
    cases a >= 0.0
    cases F64(v) * b >= 0.0
    cases sum >= 0.0
  }
}
