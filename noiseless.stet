// What it means for a burst to arrive without noise, and for an estimate to be true to its channel.
// The proof that every bit comes back is in these terms, and none of this is ever compiled.

import ./estimate { Estimate }
import ./grid { Sample }
import ./test_points { Pattern }

pub spec fn is_all_zero(burst: [Sample]) -> Bool {
  every sample in burst { sample.re == 0.0 and sample.im == 0.0 }
}

// The size of a sample's larger part.
pub spec fn size_of(sample: Sample) -> F64 { max(F64(sample.re).abs(), F64(sample.im).abs()) }

// Whether `heard` is `sent` times `response`, to within this fraction of the response's size.
pub spec fn is_arrival_of(heard: Sample, sent: Sample, response: Sample, fraction: F64) -> Bool {
  (re, im, along, across) = (F64(sent.re), F64(sent.im), F64(response.re), F64(response.im))
  (F64(heard.re) - (re * along - im * across)).abs() <= fraction * size_of(response)
    and (F64(heard.im) - (re * across + im * along)).abs() <= fraction * size_of(response)
}

// The response that one test point shows. It was sent as 1 with some quarter turns, which this
// undoes.
pub spec fn response_shown(heard: Sample, sent: Sample) -> Sample {
  if sent.re == 1.0 { return heard }
  if sent.im == 1.0 { return Sample { re: heard.im, im: -heard.re } }
  if sent.re == -1.0 { return Sample { re: -heard.re, im: -heard.im } }
  Sample { re: -heard.im, im: heard.re }
}

pub spec fn first_response(channel: Size, burst: [Sample]) -> Sample {
  require burst.size > 0

  response_shown(burst[0], Pattern.of(channel, 0).points()[0])
}

// Its `re` part if k is even, and its `im` part if k is odd.
pub spec fn first_part(channel: Size, burst: [Sample], k: Int) -> F64 {
  require burst.size > 0, k >= 0

  F64(
    if k % 2 == 0 { first_response(channel, burst).re } else { first_response(channel, burst).im }
  )
}

// All of the test points agree with the first.
pub spec fn test_points_agree(channel: Size, burst: [Sample]) -> Bool {
  36 <= burst.size <= 36_000_000
    and is_ordinary(first_response(channel, burst))
    and every block in 0..burst.size / 36 {
      every k in 0..4 {
        is_arrival_of(
          burst[36 * block + k],
          Pattern.of(channel, block).points()[k],
          first_response(channel, burst),
          1e-4,
        )
      }
    }
}

// The prover only follows rounding within a range.
pub spec fn is_ordinary(response: Sample) -> Bool {
  response.re.abs() <= 1e8 and response.im.abs() <= 1e8 and 1e-8 <= size_of(response) <= 1e8
}

pub spec fn is_true_to(estimate: Estimate, response: Sample) -> Bool {
  is_close(estimate.response, response) and estimate.snr() >= 1e4
}

pub spec fn is_close(measured: Sample, response: Sample) -> Bool {
  is_near(F64(measured.re), F64(response.re), 2e-4, size_of(response))
    and is_near(F64(measured.im), F64(response.im), 2e-4, size_of(response))
}

pub spec fn is_near(x: F64, target: F64, fraction: F64, size: F64) -> Bool {
  1e-8 <= size <= 1e8
    and target.abs() <= size
    and x.abs() <= 2e8
    and target - fraction * size <= x <= target + fraction * size
}
