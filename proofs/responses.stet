// Why dividing by the test points gives the response of a channel that has no noise.

part of responses

// What `responses` has in lane k of `parts`, and then of `turned`.
spec fn test_part(burst: [Sample], block: Int, k: Int) -> F32 {
  require 0 <= block < burst.size / 36, 0 <= k < 8

  if k % 2 == 0 { burst[36 * block + k / 2].re } else { burst[36 * block + k / 2].im }
}

pub spec fn response_part(channel: Size, burst: [Sample], block: Int, k: Int) -> F32 {
  require 0 <= block < burst.size / 36, 0 <= k < 8

  by = divisors[Pattern.of(channel, block).index()]
  test_part(burst, block, k).mul_add(by.own[k], test_part(burst, block, k ^ 1) * by.other[k])
}

// The total of the `re` parts if `axis` is 0, and of the `im` parts if it's 1.
pub spec fn total_of(sums: Responses, axis: Int) -> F64 {
  require 0 <= axis <= 1

  0.0 + sums[axis] + sums[2 + axis] + sums[4 + axis] + sums[6 + axis]
}

pub proof fn zero_responses(channel: Size, burst: [Sample], block: Int, k: Int) {
  require 0 <= block < burst.size / 36, 0 <= k < 8, is_all_zero(burst)
  claim response_part(channel, burst, block, k) == 0.0

  prove divisors[Pattern.of(channel, block).index()].own[k].abs() <= 1.0
      and divisors[Pattern.of(channel, block).index()].other[k].abs() <= 1.0 by {
    cases Pattern.of(channel, block).index()
    cases k
  }
}

pub proof fn response_is_steady(channel: Size, burst: [Sample], block: Int, k: Int) {
  require 0 <= block < burst.size / 36, 0 <= k < 8, test_points_agree(channel, burst)
  claim is_near(
    F64(response_part(channel, burst, block, k)),
    first_part(channel, burst, k),
    1.2e-4,
    size_of(first_response(channel, burst)),
  )

  turns_back(
    burst[36 * block + k / 2],
    first_response(channel, burst),
    Pattern.of(channel, block),
    k,
  )
}

// Dividing by a test point undoes its quarter turns.
proof fn turns_back(heard: Sample, response: Sample, pattern: Pattern, k: Int) {
  require 0 <= k < 8,
    is_ordinary(response),
    is_arrival_of(heard, pattern.points()[k / 2], response, 1e-4)

  spec by = divisors[pattern.index()]
  spec own = if k % 2 == 0 { heard.re } else { heard.im }
  spec other = if k % 2 == 0 { heard.im } else { heard.re }
  spec target = F64(if k % 2 == 0 { response.re } else { response.im })
  claim is_near(F64(own.mul_add(by.own[k], other * by.other[k])), target, 1.2e-4, size_of(response))

  spec sent = pattern.points()[k / 2]

  undoes(
    heard.re,
    heard.im,
    sent.re,
    sent.im,
    by.own[k],
    by.other[k],
    F64(response.re),
    F64(response.im),
    size_of(response),
    k % 2 == 0,
  )
}

spec fn is_quarter_turn(re: F32, im: F32) -> Bool {
  re == 1.0 and im == 0.0
    or re == -1.0 and im == 0.0
    or re == 0.0 and im == 1.0
    or re == 0.0 and im == -1.0
}

proof fn undoes(
  x: F32,
  y: F32,
  re: F32,
  im: F32,
  own: F32,
  other: F32,
  along: F64,
  across: F64,
  size: F64,
  is_re: Bool,
) {
  require is_quarter_turn(re, im), own == re, other == if is_re { im } else { -im }
  require 1e-8 <= size <= 1e8, along.abs() <= size, across.abs() <= size
  require (F64(x) - (F64(re) * along - F64(im) * across)).abs() <= 1e-4 * size
  require (F64(y) - (F64(re) * across + F64(im) * along)).abs() <= 1e-4 * size

  spec turned = if is_re { x.mul_add(own, y * other) } else { y.mul_add(own, x * other) }
  spec target = if is_re { along } else { across }
  claim is_near(F64(turned), target, 1.2e-4, size)

  prove re.abs() <= 1.0 and im.abs() <= 1.0
  prove F64(x).abs() <= 2.1 * size and F64(y).abs() <= 2.1 * size
  spec exact = if is_re {
    F64(x) * F64(own) + F64(y) * F64(other)
  } else {
    F64(y) * F64(own) + F64(x) * F64(other)
  }

  prove (exact - target).abs() <= 1.1e-4 * size by {
    cases is_re
    cases re == 1.0
    cases re == -1.0
    cases im == 1.0
  }

  if is_re { turns_closely(x, y, own, other, size) } else { turns_closely(y, x, own, other, size) }
  prove (F64(turned) - exact).abs() <= 2e-6 * size
  adds_errors(F64(turned), exact, target, size)
}

proof fn adds_errors(x: F64, exact: F64, target: F64, size: F64) {
  require 1e-8 <= size <= 1e8,
    target.abs() <= size,
    (exact - target).abs() <= 1.1e-4 * size,
    (x - exact).abs() <= 2e-6 * size
  claim is_near(x, target, 1.2e-4, size)

  prove exact.abs() <= 1.1 * size
  prove x.abs() <= 1.2 * size
}

proof fn turns_closely(x: F32, y: F32, own: F32, other: F32, size: F64) {
  require 1e-8 <= size <= 1e8,
    F64(x).abs() <= 2.1 * size,
    F64(y).abs() <= 2.1 * size,
    own.abs() <= 1.0,
    other.abs() <= 1.0

  spec turned = F64(x.mul_add(own, y * other))
  claim (turned - (F64(x) * F64(own) + F64(y) * F64(other))).abs() <= 2e-6 * size by {
    cases x >= 0.0
    cases own >= 0.0
    cases turned >= 0.0
  }

  prove x.abs() <= 3e8 and y.abs() <= 3e8
  prove (F64(x) * F64(own)).abs() <= 2.2 * size and (F64(y) * F64(other)).abs() <= 2.2 * size
  prove (F64(y * other) - F64(y) * F64(other)).abs() <= 3e-7 * size by {
    cases y >= 0.0
    cases other >= 0.0
  }

  prove F64(y * other).abs() <= 2.3 * size
}
