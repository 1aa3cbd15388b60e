// Why a point that arrives without noise gets scores with the signs of its label.

part of proved

proof fn bit_comes_back(
  channel: Size,
  on: Grid,
  measured: Estimate,
  bytes: [u8],
  sent: [Sample],
  heard: [Sample],
  scores: [i8],
  block: Int,
  depth: Int,
  k: Int,
) {
  spec bits = on.bits_per_axis

  require is_noiseless(sent, heard),
    carries(channel, on, sent, bytes),
    is_scored(on, measured, heard, scores),
    is_true_to(measured, response_shown(heard[0], sent[0])),
    measured.drift is none
  require 0 <= block < heard.size / 36, 0 <= depth < bits, 0 <= k < 64

  spec at = block * (64 * bits) + 64 * depth + k
  claim at < scores.size and (scores[at] < 0) == is_one(bytes, at)

  spec words = bytes.chunk(block, 8 * bits)
  spec i = 36 * block + 4 + k % 32
  prove block_carries(on, sent.chunk(block, 36), words)
  prove at < scores.size
    and has_plain_scores(
      on,
      measured,
      heard[36 * block + 4..36 * block + 36],
      scores[block * (64 * bits)..(block + 1) * (64 * bits)],
    )

  lands(on, measured, response_shown(heard[0], sent[0]), sent[i], heard[i], k < 32)
  spec x = in_grid_units(on, measured.response, heard[i], k < 32)
  prove every point in 0..1 << bits {
    if identical(coordinate(sent.chunk(block, 36), k), on_air(on, point)) {
      (scores[at] < 0) == label_has_one(bits, point, depth)
    }
  } by {
    is_in_place(on, point)
    keeps_label(
      scores[at],
      bits,
      depth,
      point,
      x,
      F64(on_air(on, point)) * on.mean_power().sqrt(),
      sharpness_of(on, measured),
    )
  }
}

spec fn is_on_grid(on: Grid, part: F32) -> Bool {
  any point in 0..1 << on.bits_per_axis { identical(part, on_air(on, point)) }
}

// The transmitter's unit is the one that the receiver undoes.
proof fn is_in_place(on: Grid, point: Int) {
  require on is not :off, 0 <= point < 1 << on.bits_per_axis

  spec place = F64(on_air(on, point)) * on.mean_power().sqrt()
  claim on_air(on, point).abs() <= 1.3
  claim (place - F64(position_of(on.bits_per_axis, point))).abs() <= 0.01 by { cases on }

  prove (place - F64(position_of(on.bits_per_axis, point))).abs() <= 0.01 by { cases on }
  prove F64(on_air(on, point)).abs() <= 1.29 by { cases on }
}

proof fn lands(
  on: Grid,
  measured: Estimate,
  response: Sample,
  sent: Sample,
  heard: Sample,
  is_re: Bool,
) {
  require on is not :off,
    is_ordinary(response),
    is_true_to(measured, response),
    is_arrival_of(heard, sent, response, 1e-4)
  require is_on_grid(on, sent.re), is_on_grid(on, sent.im)

  spec root = on.mean_power().sqrt()
  spec x = in_grid_units(on, measured.response, heard, is_re)
  claim is_covered(measured, heard) and 1.0 <= sharpness_of(on, measured) <= 1e7
  claim x.abs() <= 100.0 and (x - F64(if is_re { sent.re } else { sent.im }) * root).abs() <= 0.4

  prove every point in 0..1 << on.bits_per_axis { on_air(on, point).abs() <= 1.3 } by {
    is_in_place(on, point)
  }

  prove 1.0 <= root <= 52.3 and 2.0 <= on.mean_power() <= 2730.0 by { cases on }
  power_is_near(measured.response, response)
  spec size = size_of(response)
  spec a = F64(measured.response.re)
  spec b = F64(measured.response.im)
  spec u = F64(heard.re)
  spec v = F64(heard.im)
  prove 1e-17 <= measured.response.power() <= 1e17
  is_product_too(u, v, F64(sent.re), F64(sent.im), F64(response.re), F64(response.im), a, b, size)
  is_modest(u, v, measured.response.power(), size)
  divides_out(u, v, F64(sent.re), F64(sent.im), a, b, size, root, is_re)
}

spec fn is_product(u: F64, v: F64, re: F64, im: F64, a: F64, b: F64, error: F64) -> Bool {
  (u - (re * a - im * b)).abs() <= error and (v - (re * b + im * a)).abs() <= error
}

proof fn is_product_too(
  u: F64,
  v: F64,
  re: F64,
  im: F64,
  along: F64,
  across: F64,
  a: F64,
  b: F64,
  size: F64,
) {
  require re.abs() <= 1.31,
    im.abs() <= 1.31,
    is_near(a, along, 2e-4, size),
    is_near(b, across, 2e-4, size)
  require is_product(u, v, re, im, along, across, 1e-4 * size)
  claim is_product(u, v, re, im, a, b, 1e-3 * size)
    and u.abs() <= 3.0 * size
    and v.abs() <= 3.0 * size

  times_near(re, a, along, size)
  times_near(re, b, across, size)
  times_near(im, a, along, size)
  times_near(im, b, across, size)
}

proof fn times_near(by: F64, x: F64, target: F64, size: F64) {
  require by.abs() <= 1.31, is_near(x, target, 2e-4, size)
  claim (by * x - by * target).abs() <= 3e-4 * size
    and (by * x).abs() <= 1.4 * size
    and (by * target).abs() <= 1.4 * size
}

proof fn is_modest(u: F64, v: F64, power: F64, size: F64) {
  require 1e-8 <= size <= 1e8,
    u.abs() <= 3.0 * size,
    v.abs() <= 3.0 * size,
    0.99 * size * size <= power <= 1e17
  claim u.abs() <= 50.0 * power.sqrt() and v.abs() <= 50.0 * power.sqrt()
}

proof fn divides_out(
  u: F64,
  v: F64,
  re: F64,
  im: F64,
  a: F64,
  b: F64,
  size: F64,
  root: F64,
  is_re: Bool,
) {
  require 1e-8 <= size <= 1e8,
    re.abs() <= 1.31,
    im.abs() <= 1.31,
    a.abs() <= 1.001 * size,
    b.abs() <= 1.001 * size,
    1.0 <= root <= 52.3
  require is_product(u, v, re, im, a, b, 1e-3 * size), u.abs() <= 3.0 * size, v.abs() <= 3.0 * size

  spec power = a * a + b * b

  require 0.99 * size * size <= power <= 2.01 * size * size

  spec turned = if is_re { u.mul_add(a, v * b) } else { v.mul_add(a, u * -b) }
  spec part = if is_re { re } else { im }
  spec x = turned * (root / power)
  claim x.abs() <= 100.0 and (x - part * root).abs() <= 0.4

  prove (turned - part * power).abs() <= 3e-3 * size * size by {
    cases is_re
    cases a >= 0.0
    cases b >= 0.0
  }

  prove 1e-17 <= power <= 1e17 and turned.abs() <= 1e18
  rescales(turned, part, power, root)
}

proof fn rescales(turned: F64, part: F64, power: F64, root: F64) {
  require 1e-17 <= power <= 1e17,
    turned.abs() <= 1e18,
    part.abs() <= 1.31,
    1.0 <= root <= 52.3,
    (turned - part * power).abs() <= 4e-3 * power

  spec x = turned * (root / power)
  claim x.abs() <= 100.0 and (x - part * root).abs() <= 0.4
}

// Near a point, a plain score is too far from 0 for one step to change its sign.
proof fn keeps_label(
  score: i8,
  bits: Int,
  depth: Int,
  point: Int,
  x: F64,
  place: F64,
  sharpness: F64,
) {
  require 0 <= depth < bits <= 6, 0 <= point < 1 << bits, 1.0 <= sharpness <= 1e7, x.abs() <= 100.0
  require (x - place).abs() <= 0.4,
    (place - F64(position_of(bits, point))).abs() <= 0.01,
    is_plain_score(score, bits, depth, x, sharpness)
  claim (score < 0) == label_has_one(bits, point, depth)

  spec center = position_of(bits, point)
  prove F64(center) - 0.5 <= x <= F64(center) + 0.5
  prove every other in 0..1 << bits {
    if is_nearest_with(label_has_one(bits, point, depth), bits, depth, x, other) { other == point }
  } by {
    is_only_nearest(bits, depth, point, other, x)
  }

  prove every other in 0..1 << bits {
    if other != point {
      4.0 * squares_apart(bits, x, point, other) * sharpness >= 2.0
        and 4.0 * squares_apart(bits, x, other, point) * sharpness <= -2.0
    }
  } by {
    is_decisive(x, center, position_of(bits, other), sharpness)
  }

  prove every zero in 0..1 << bits {
    every one in 0..1 << bits {
      if is_nearest_with(false, bits, depth, x, zero)
          and is_nearest_with(true, bits, depth, x, one)
          and is_within_a_step(score, 4.0 * squares_apart(bits, x, zero, one) * sharpness) {
        (score < 0) == label_has_one(bits, point, depth)
      }
    }
  } by {
    keeps_sign(score, 4.0 * squares_apart(bits, x, zero, one) * sharpness)
  }
}

proof fn keeps_sign(score: i8, steps: F64) {
  require is_within_a_step(score, steps)
  claim (if steps >= 2.0 { score > 0 }) and (if steps <= -2.0 { score < 0 })
}

proof fn is_only_nearest(bits: Int, depth: Int, point: Int, other: Int, x: F64) {
  require 0 <= depth < bits <= 6, 0 <= point < 1 << bits, 0 <= other < 1 << bits

  spec center = position_of(bits, point)

  require F64(center) - 0.5 <= x <= F64(center) + 0.5,
    is_nearest_with(label_has_one(bits, point, depth), bits, depth, x, other)

  claim other == point

  is_off_midpoint(x, center, other + point + 1 - (1 << bits))
}

proof fn is_off_midpoint(x: F64, center: Int, midpoint: Int) {
  require -64 <= center <= 64, -128 <= midpoint <= 128, F64(center) - 0.5 <= x <= F64(center) + 0.5
  claim (if midpoint > center { x < F64(midpoint) })
    and (if midpoint < center { x > F64(midpoint) })
}

proof fn is_decisive(x: F64, a: Int, b: Int, sharpness: F64) {
  require -64 <= a <= 64,
    -64 <= b <= 64,
    (a - b).abs() >= 2,
    F64(a) - 0.5 <= x <= F64(a) + 0.5,
    1.0 <= sharpness <= 1e7
  claim 4.0 * (F64(a - b) * (2.0 * x - F64(a + b))) * sharpness >= 2.0
  claim 4.0 * (F64(b - a) * (2.0 * x - F64(b + a))) * sharpness <= -2.0

  spec lean = 2.0 * x - F64(a + b)
  prove if a > b { lean >= 0.9 } else { lean <= -0.9 }
  prove F64(a - b) * lean >= 1.0 and F64(b - a) * lean <= -1.0 by { cases a > b }
}

// The channels before `end` get their bits back.
proof fn channels_come_back(
  plan: Plan,
  bytes: [u8],
  sent: [Sample],
  heard: [Sample],
  reception: Reception,
  end: Int,
) {
  require 0 <= end <= plan.grids.size,
    plan.fits(sent),
    plan.has_sent(0, plan.grids.size, bytes, sent)
  require plan.has_received(heard, false, reception), is_noiseless_frame(plan, sent, heard)
  decreases end
  claim 8 * plan.bytes_before(end) <= reception.scores.size
  claim every at in 0..8 * plan.bytes_before(end) {
    (reception.scores[at] < 0) == is_one(bytes, at)
  }

  if end > 0 {
    spec channel = end - 1
    channels_come_back(plan, bytes, sent, heard, reception, channel)
    spec from = plan.bytes_before(channel)
    spec to = plan.bytes_before(end)
    spec size = 36 * plan.blocks
    if plan.grids[channel] is not :off {
      burst_comes_back(
        channel,
        plan.grids[channel],
        bytes[from..to],
        sent.chunk(channel, size),
        heard.chunk(channel, size),
        reception.scores[8 * from..8 * to],
      )
    }
  }
}

proof fn same_bytes(a: [u8], b: [u8]) {
  require a.size == b.size, every at in 0..8 * a.size { is_one(a, at) == is_one(b, at) }
  claim a == b

  prove every i in 0..a.size { a[i] == b[i] } by {
    prove every k in 0..8 { has_bit(a[i], k) == has_bit(b[i], k) }
  }
}
