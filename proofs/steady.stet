// Why `fit_steady` finds the response of a channel that has no noise.

part of measuring

spec fn is_sum_of(sum: F64, count: Int, part: F64, size: F64) -> Bool {
  0 <= count <= 1_000_000
    and 1e-8 <= size <= 1e8
    and part.abs() <= size
    and sum.abs() <= 2e14
    and F64(count) * (part - 1.5e-4 * size) <= sum <= F64(count) * (part + 1.5e-4 * size)
}

spec fn is_small_square(square: F64, size: F64) -> Bool { 0.0 <= square <= 2e-7 * size * size }

spec fn is_scatter_of(scatter: F64, count: Int, size: F64) -> Bool {
  0 <= count <= 1_000_000 and 0.0 <= scatter <= F64(count) * (1e-6 * size * size)
}

// In these two, the first `done` blocks have been added up.
spec fn are_sums_of(sums: Responses, done: Int, channel: Size, burst: [Sample]) -> Bool {
  (not is_all_zero(burst) or every sum in sums { sum == 0.0 })
    and (not test_points_agree(channel, burst) or every k in 0..8 {
      is_sum_of(
        sums[k],
        done,
        first_part(channel, burst, k),
        size_of(first_response(channel, burst)),
      )
    })
}

spec fn is_little_scatter(scatter: Responses, done: Int, channel: Size, burst: [Sample]) -> Bool {
  not test_points_agree(channel, burst) or every k in 0..8 {
    is_scatter_of(scatter[k], done, size_of(first_response(channel, burst)))
  }
}

proof fn sums_grow(channel: Size, burst: [Sample], block: Size, sums: Responses) {
  require block < burst.size / 36, are_sums_of(sums, block, channel, burst)

  spec heard = responses(channel, burst, block)
  claim are_sums_of(added(sums, heard), block + 1, channel, burst)

  spec size = size_of(first_response(channel, burst))
  prove every k in 0..8 {
    if test_points_agree(channel, burst) {
      is_sum_of(sums[k] + heard[k], block + 1, first_part(channel, burst, k), size)
    }
  } by {
    adds_a_response(channel, burst, block, k, sums[k])
  }

  prove every k in 0..8 {
    if is_all_zero(burst) { heard[k] == 0.0 }
  } by {
    zero_responses(channel, burst, block, k)
  }
}

proof fn scatter_grows(
  channel: Size,
  burst: [Sample],
  block: Size,
  response: Sample,
  scatter: Responses,
) {
  require block < burst.size / 36, is_little_scatter(scatter, block, channel, burst)
  require if test_points_agree(channel, burst) {
    is_close(response, first_response(channel, burst))
  }

  spec squares = squared_errors(responses(channel, burst, block), response)
  claim is_little_scatter(added(scatter, by_point(squares)), block + 1, channel, burst)

  if test_points_agree(channel, burst) {
    spec size = size_of(first_response(channel, burst))
    prove every k in 0..8 { is_small_square(squares[k], size) } by {
      square_is_small(
        channel,
        burst,
        block,
        k,
        F64(if k % 2 == 0 { response.re } else { response.im }),
      )
    }

    prove every k in 0..8 {
      is_scatter_of(scatter[k] + (squares[k] + squares[k ^ 1]), block + 1, size)
    } by {
      adds_squares(scatter[k], squares[k], squares[k ^ 1], block, size)
    }
  }
}

proof fn adds_a_response(channel: Size, burst: [Sample], block: Int, k: Int, sum: F64) {
  require 0 <= block < burst.size / 36,
    0 <= k < 8,
    test_points_agree(channel, burst),
    is_sum_of(sum, block, first_part(channel, burst, k), size_of(first_response(channel, burst)))
  claim is_sum_of(
    sum + F64(response_part(channel, burst, block, k)),
    block + 1,
    first_part(channel, burst, k),
    size_of(first_response(channel, burst)),
  )

  response_is_steady(channel, burst, block, k)
  adds(
    sum,
    F64(response_part(channel, burst, block, k)),
    block,
    first_part(channel, burst, k),
    size_of(first_response(channel, burst)),
  )
}

proof fn adds(sum: F64, x: F64, count: Int, part: F64, size: F64) {
  require count < 1_000_000, is_sum_of(sum, count, part, size), is_near(x, part, 1.2e-4, size)
  claim is_sum_of(sum + x, count + 1, part, size)

  prove sum.abs() <= 1.1e6 * size
}

proof fn response_is_near(channel: Size, burst: [Sample], sums: Responses, blocks: Int) {
  require 1 <= blocks <= 1 << 48, burst.size > 0
  require are_sums_of(sums, blocks, channel, burst)

  spec count = F64(blocks * 4)
  claim if test_points_agree(channel, burst) {
    is_close(
      Sample { re: F32(total_of(sums, 0) / count), im: F32(total_of(sums, 1) / count) },
      first_response(channel, burst),
    )
  }

  if test_points_agree(channel, burst) {
    averages(
      sums[0],
      sums[2],
      sums[4],
      sums[6],
      blocks,
      F64(first_response(channel, burst).re),
      size_of(first_response(channel, burst)),
    )
    averages(
      sums[1],
      sums[3],
      sums[5],
      sums[7],
      blocks,
      F64(first_response(channel, burst).im),
      size_of(first_response(channel, burst)),
    )
  }
}

proof fn averages(a: F64, b: F64, c: F64, d: F64, count: Int, part: F64, size: F64) {
  require count >= 1,
    is_sum_of(a, count, part, size),
    is_sum_of(b, count, part, size),
    is_sum_of(c, count, part, size),
    is_sum_of(d, count, part, size)

  spec total = 0.0 + a + b + c + d
  claim is_near(F64(F32(total / F64(count * 4))), part, 2e-4, size)

  spec most = F64(count) * size
  prove a.abs() <= 1.1 * most
    and b.abs() <= 1.1 * most
    and c.abs() <= 1.1 * most
    and d.abs() <= 1.1 * most
  divides(total, count, part, size)
}

proof fn divides(total: F64, count: Int, part: F64, size: F64) {
  require 1 <= count <= 1_000_000, 1e-8 <= size <= 1e8, part.abs() <= size, total.abs() <= 1e15
  require (total - F64(count * 4) * part).abs() <= 6.4e-4 * (F64(count) * size)

  spec mean = total / F64(count * 4)
  claim is_near(F64(F32(mean)), part, 2e-4, size) by { cases mean >= 0.0 }

  prove (mean - part).abs() <= 1.7e-4 * size by {
    cases total >= 0.0
    cases part >= 0.0
  }
}

proof fn square_is_small(channel: Size, burst: [Sample], block: Int, k: Int, mean: F64) {
  require 0 <= block < burst.size / 36,
    0 <= k < 8,
    test_points_agree(channel, burst),
    is_near(mean, first_part(channel, burst, k), 2e-4, size_of(first_response(channel, burst)))

  spec off = F64(response_part(channel, burst, block, k)) - mean
  claim is_small_square(off * off, size_of(first_response(channel, burst)))

  response_is_steady(channel, burst, block, k)
  squares_closely(
    F64(response_part(channel, burst, block, k)),
    mean,
    first_part(channel, burst, k),
    size_of(first_response(channel, burst)),
  )
}

proof fn squares_closely(x: F64, mean: F64, part: F64, size: F64) {
  require is_near(x, part, 1.2e-4, size), is_near(mean, part, 2e-4, size)
  claim is_small_square((x - mean) * (x - mean), size)

  prove (x - mean).abs() <= 3.5e-4 * size
}

proof fn adds_squares(scatter: F64, a: F64, b: F64, count: Int, size: F64) {
  require count < 1_000_000,
    1e-8 <= size <= 1e8,
    is_scatter_of(scatter, count, size),
    is_small_square(a, size),
    is_small_square(b, size)
  claim is_scatter_of(scatter + (a + b), count + 1, size)
}

proof fn noise_is_small(
  channel: Size,
  burst: [Sample],
  response: Sample,
  scatter: Responses,
  blocks: Int,
) {
  require 1 <= blocks <= 1 << 48, burst.size > 0
  require is_little_scatter(scatter, blocks, channel, burst)
  require if test_points_agree(channel, burst) {
    is_close(response, first_response(channel, burst))
  }

  spec noise = total_of(scatter, 0) / F64(blocks * 4 - 1)
  claim if test_points_agree(channel, burst) {
    is_true_to(Estimate.of(response, noise, blocks * 4), first_response(channel, burst))
  }

  if test_points_agree(channel, burst) {
    averages_squares(
      scatter[0],
      scatter[2],
      scatter[4],
      scatter[6],
      blocks,
      size_of(first_response(channel, burst)),
    )
    power_is_near(response, first_response(channel, burst))
    ratio_is_high(response.power(), noise, size_of(first_response(channel, burst)))
  }
}

proof fn averages_squares(a: F64, b: F64, c: F64, d: F64, count: Int, size: F64) {
  require count >= 1,
    1e-8 <= size <= 1e8,
    is_scatter_of(a, count, size),
    is_scatter_of(b, count, size),
    is_scatter_of(c, count, size),
    is_scatter_of(d, count, size)
  claim 0.0 <= (0.0 + a + b + c + d) / F64(count * 4 - 1) <= 2e-6 * size * size
}

pub proof fn power_is_near(measured: Sample, response: Sample) {
  require is_ordinary(response), is_close(measured, response)

  spec size = size_of(response)
  claim 0.99 * size * size <= measured.power() <= 2.01 * size * size
  claim F64(measured.re).abs() <= 1.001 * size and F64(measured.im).abs() <= 1.001 * size

  prove F64(measured.re).abs() <= 1.001 * size and F64(measured.im).abs() <= 1.001 * size
  prove F64(measured.re).abs() >= 0.999 * size or F64(measured.im).abs() >= 0.999 * size
  sums_squares(F64(measured.re), F64(measured.im), size)
}

proof fn sums_squares(a: F64, b: F64, size: F64) {
  require 1e-8 <= size <= 1e8,
    a.abs() <= 1.001 * size,
    b.abs() <= 1.001 * size,
    a.abs() >= 0.999 * size or b.abs() >= 0.999 * size
  claim 0.99 * size * size <= a * a + b * b <= 2.01 * size * size
}

proof fn ratio_is_high(power: F64, noise: F64, size: F64) {
  require 1e-8 <= size <= 1e8,
    0.99 * size * size <= power <= 2.01 * size * size,
    0.0 <= noise <= 2e-6 * size * size
  claim power > 0.0
    and not (power < noise * 1e-6)
    and power / max(noise, max(power / 1e6, least_noise)) >= 1e4
}
