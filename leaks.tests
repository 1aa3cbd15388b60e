// Channels that hear each other.

import random
import ./frame { Plan }
import ./grid { Sample }
import ./helpers { plus, wrong_scores, zero }

// Adds the burst that one channel sent, scaled and turned, to what another hears.
fn leak(edit into: [Sample], from: [Sample], size: F64, angle: F64 = 0.0) {
  for at, sample in from { into[at] = plus(into[at], sample, size, angle) }
}

test "a channel that hears its neighbor 20 dB down measures 20 dB" {
  var rng = random.new(1)
  plan = Plan { grids: [:qam4096, :qam4096], blocks: 64 }
  payload = rng.bytes(plan.capacity())
  var samples = plan.transmit(payload)
  size = plan.burst_size()
  leak(edit samples[..size], samples[size..], 0.1)

  reception = plan.receive(samples)
  expect reception.estimates[0].snr_db().is_near(19.98, 0.005)
  expect reception.estimates[0].gain().is_near(1.0, 1e-6)
  expect reception.recommend() == [:qam4, :qam4096]

  half = payload.size / 2
  expect wrong_scores(payload[..half], reception.scores[..8 * half]).all(score => score < 28)
  expect wrong_scores(payload[half..], reception.scores[8 * half..]).is_empty()
}

test "a dead channel that hears only its neighbor is silent" {
  var rng = random.new(1)
  plan = Plan { grids: [:qam256, :qam256], blocks: 64 }
  var samples = plan.transmit(rng.bytes(plan.capacity()))
  size = plan.burst_size()
  samples[..size].fill(zero)
  leak(edit samples[..size], samples[size..], 0.01)

  reception = plan.receive(samples)
  expect reception.recommend() == [:off, :qam4096]
  expect reception.estimates[0].gain() == 0.0
  expect reception.scores[..reception.scores.size / 2].all(score => score == 0)
}
