import random
import ./helpers { sounding, zero }
import ./plain
import ./simulator { Channel }
import ./test_points { Pattern }
import ./test/support/signals { any_drift }

test "a measurement, worked by hand" {
  // The test points say that the response is 3i, 1i, 1 + 2i and -1 + 2i. They're sent as i, -i, 1
  // and 1.
  var burst = List.filled(36, Sample { re: 99.0, im: 99.0 })
  for at, (re, im) in [(-3.0, 0.0), (1.0, 0.0), (1.0, 2.0), (-1.0, 2.0)] {
    burst[at] = Sample { re: F32(re), im: F32(im) }
  }

  estimate = measure_test_points(0, burst)
  expect estimate.response == Sample { re: 0.0, im: 2.0 } and estimate.gain() == 2.0
  expect estimate.noise == 4.0 / 3.0 and estimate.test_points == 4
}

test "without noise, the gain and rotation are found, and the ratio stops at 60 dB" {
  channel = Channel { gain: each(1e-30, 0.02, 1.0, 3e38), rotation: each(-3.1, 0.0, 0.7, 2.0) }
  var rng = random.new(1)
  estimate = measure_test_points(0, sounding(channel, each(1, 7), edit rng))
  expect (estimate.gain() / channel.gain).is_near(1.0, 2e-7)
  expect estimate.rotation().is_near(channel.rotation, 2e-7)
  expect estimate.snr_db().is_near(60.0, 1e-9)
}

test "a long burst gives the ratio of signal to noise within half a decibel" {
  snr_db = each(-3.0, 10.0, 30.0, 55.0)
  var rng = random.new(2)
  estimate = measure_test_points(0, sounding(Channel.with_snr(snr_db, 0.1, 1.0), 500, edit rng))
  expect estimate.snr_db().is_near(snr_db, 0.5)
}

test "the noise is right on average, even from a single block" {
  var rng = random.new(3), total = 0.0
  for _ in 0..2000 {
    total += measure_test_points(0, sounding(Channel { noise: 0.01 }, 1, edit rng)).noise
  }

  expect (total / 2000.0).is_near(0.01, 0.0005)
}

test "silence has no signal" {
  estimate = measure_test_points(0, List.filled(72, zero))
  expect estimate.gain() == 0.0 and estimate.snr_db() == -F64.infinity()
}

test "following measures what's left when the measured drift is undone" (seed: u32) {
  var rng = random.new(seed)
  (gain, drift) = (10.0.pow(60.0 * rng.float() - 30.0), any_drift(edit rng))
  channel = Channel.with_snr(60.0 * rng.float() - 10.0, gain, 7.0 * rng.float(), drift)
  number = rng.below(9)
  burst = sounding(channel, 2 + rng.below(40), edit rng, number)

  found = measure_test_points(number, burst, follow_drift: true)
  expected = measure_test_points(
    number,
    plain.without_drift(burst, found.drift else panic("it has no drift")),
  )
  expect F64(found.response.re).is_near(F64(expected.response.re), 1e-6 * gain)
  expect F64(found.response.im).is_near(F64(expected.response.im), 1e-6 * gain)
  expect (found.noise / expected.noise).is_near(1.0, 1e-4)
  expect found.test_points == expected.test_points
  expect found.assured_snr_db() < expected.assured_snr_db()
    or found.assured_snr_db() == -F64.infinity()
}

test "silence has no drift to read, and nor has a burst of one block" {
  silence = measure_test_points(0, List.filled(each(72, 720), zero), follow_drift: true)
  expect silence.gain() == 0.0 and silence.drift is none

  var rng = random.new(1)
  burst = sounding(Channel.with_snr(30.0, drift: 0.01), 1, edit rng)
  expect measure_test_points(0, burst, follow_drift: true) == measure_test_points(0, burst)
    and measure_test_points(0, burst).drift is none
}

test "a response that's too large for an F32 once the drift is undone stays finite" {
  most = F32.max_value()
  var burst = List.filled(72, zero)
  for block, (re, im) in [(most, F32(0)), (most, most)] {
    for k, sent in Pattern.of(0, block).points() {
      burst[36 * block + k] = Sample {
        re: re * sent.re - im * sent.im,
        im: re * sent.im + im * sent.re,
      }
    }
  }

  estimate = measure_test_points(0, burst, follow_drift: true)
  expect estimate.response.re == most
  expect estimate.gain().is_finite() and estimate.noise.is_finite()
}
