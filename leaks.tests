// Channels that hear each other.

import random
import ./frame { Plan, Reception }
import ./grid { Grid, Sample }
import ./helpers { plus, wrong_scores, zero }
import ./interference { any_blocks, any_sender, expect_seen }
import ./simulator { Channel }
import ./test/support/signals { any_drift, at_worst_spacing, late, mixed, spacings_for, turning }

// Adds the burst that one channel sent, scaled and turned, to what another hears.
fn leak(edit into: [Sample], from: [Sample], size: F64, angle: F64 = 0.0) {
  for at, sample in from { into[at] = plus(into[at], sample, size, angle) }
}

test "a channel that hears its neighbor 20 dB down measures 20 dB" {
  var rng = random.new(1)
  plan = Plan { grids: [:qam4096, :qam4096], blocks: 64 }
  payload = rng.bytes(plan.capacity())
  var samples = plan.transmit(payload)
  size = plan.burst_size()
  leak(edit samples[..size], samples[size..], 0.1)

  reception = plan.receive(samples)
  expect reception.estimates[0].snr_db().is_near(19.98, 0.005)
  expect reception.estimates[0].gain().is_near(1.0, 1e-6)
  expect reception.recommend() == [:qam4, :qam4096]

  half = payload.size / 2
  expect wrong_scores(payload[..half], reception.scores[..8 * half]).all(score => score < 28)
  expect wrong_scores(payload[half..], reception.scores[8 * half..]).is_empty()
}

test "a dead channel that hears only its neighbor is silent" {
  var rng = random.new(1)
  plan = Plan { grids: [:qam256, :qam256], blocks: 64 }
  var samples = plan.transmit(rng.bytes(plan.capacity()))
  size = plan.burst_size()
  samples[..size].fill(zero)
  leak(edit samples[..size], samples[size..], 0.01)

  reception = plan.receive(samples)
  expect reception.recommend() == [:off, :qam4096]
  expect reception.estimates[0].gain() == 0.0 and reception.estimates[0].data_ratio_db is none
  expect reception.scores[..reception.scores.size / 2].all(score => score == 0)
}

// Sounds seven channels, and returns what's received if channel 3 also hears each of `others` at a
// tenth of its size.
fn sound_with_leaks(others: [Int], blocks: Size, angle: F64) -> Reception {
  plan = Plan.sounding(7, blocks)
  (sent, size) = (plan.transmit([]), plan.burst_size())
  var samples = copy sent
  for other in others {
    leak(edit samples.chunk(3, size), sent.chunk(other, size), 0.1, angle)
  }

  plan.receive(samples)
}

test "a leak from any of three channels on either side is measured as noise" {
  other = each(0, 1, 2, 4, 5, 6)
  for (blocks, snr_db) in [(1, 18.75), (3, 19.62), (64, 19.98)] {
    for step in 0..7 {
      estimate = sound_with_leaks([other], blocks, F64(step)).estimates[3]
      expect estimate.snr_db().is_near(snr_db, 0.005)
    }
  }
}

test "leaks from both next neighbors add up" {
  reception = sound_with_leaks([2, 4], 64, each(0.0, 1.0, 4.0))
  expect reception.estimates[3].snr_db().is_near(16.97, 0.005)
  expect reception.recommend()[3] == :qam4
}

test "a nearby leak is all noise and no gain, on any channel and at any length" (seed: u32) {
  var rng = random.new(seed)
  grids = List.filled_by(7 + rng.below(4), _ => Grid.all[rng.below(Grid.all.size)])
  plan = Plan { grids, blocks: 1 + rng.below(21) }
  (sent, size) = (plan.transmit(rng.bytes(plan.capacity())), plan.burst_size())
  victim = 3 + rng.below(grids.size - 6)
  offsets: List<Int> = each([-3], [-2], [-1], [1], [2], [3], [-1, 1])

  // Each leak is from 40 dB under the channel's own signal to 20 dB over it.
  var samples = copy sent, leaked = 0.0
  for offset in offsets {
    strength = 10.0.pow(3.0 * rng.float() - 2.0)
    from = sent.chunk(victim + offset, size)
    leak(edit samples.chunk(victim, size), from, strength, 7.0 * rng.float())
    leaked += strength * strength
  }

  channel = Channel { gain: 10.0.pow(60.0 * rng.float() - 30.0), rotation: 6.0 * rng.float() - 3.0 }
  channel.carry(edit samples.chunk(victim, size), edit rng)

  reception = plan.receive(samples)
  estimate = reception.estimates[victim]
  expect (estimate.gain() / channel.gain).is_near(1.0, 1e-5)
  expect estimate.rotation().is_near(channel.rotation, 1e-5)

  // The noise is scaled up for the one test point that fitting the response uses.
  (true_db, count) = (-10.0 * leaked.log10(), F64(4 * plan.blocks))
  expect estimate.snr_db().is_near(true_db + 10.0 * (1.0 - 1.0 / count).log10(), 0.01)

  advised = reception.recommend(0.0)[victim]
  expect advised.needed_snr_db <= true_db
}

// The rest are for a receiver that follows drift.

test "a channel that hears its neighbor 20 dB down measures 20 dB, if they share a drift" {
  var rng = random.new(1)
  plan = Plan { grids: [:qam4096, :qam4096], blocks: 64 }
  payload = rng.bytes(plan.capacity())
  var samples = plan.transmit(payload)
  size = plan.burst_size()
  leak(edit samples[..size], samples[size..], 0.1)
  for at in 0..2 {
    Channel { drift: 0.03 }.carry(edit samples.chunk(at, size), edit rng)
  }

  reception = plan.receive(samples, follow_drift: true)
  expect reception.estimates[0].snr_db().is_near(19.98, 0.005)
  expect reception.estimates[0].gain().is_near(1.0, 1e-6)
  expect reception.recommend() == [:qam4, :qam4096]

  half = payload.size / 2
  expect wrong_scores(payload[..half], reception.scores[..8 * half]).all(score => score < 28)
}

test "a dead channel that hears only its drifting neighbor is turned off" {
  var rng = random.new(1)
  plan = Plan { grids: [:qam4096, :qam4096], blocks: each(2, 3, 64) }
  var samples = plan.transmit(rng.bytes(plan.capacity()))
  size = plan.burst_size()
  samples[..size].fill(zero)
  leak(edit samples[..size], samples[size..], 0.01)
  for at in 0..2 {
    Channel { drift: 0.03 }.carry(edit samples.chunk(at, size), edit rng)
  }

  reception = plan.receive(samples, follow_drift: true)
  expect reception.recommend() == [:off, :qam4096]
  expect reception.scores[..reception.scores.size / 2].all(score => score.abs() <= 4)
}

test "with a shared drift, a nearby leak is all noise and no gain, at any length" (seed: u32) {
  var rng = random.new(seed)
  plan = Plan.sounding(10, 2 + rng.below(20))
  (sent, size) = (plan.transmit([]), plan.burst_size())
  victim = 3 + rng.below(4)
  offsets: List<Int> = each([-3], [-2], [-1], [1], [2], [3], [-1, 1])

  // Each leak is from 40 dB under the channel's own signal to 20 dB over it.
  var samples = copy sent, leaked = 0.0
  for offset in offsets {
    strength = 10.0.pow(3.0 * rng.float() - 2.0)
    from = sent.chunk(victim + offset, size)
    leak(edit samples.chunk(victim, size), from, strength, 7.0 * rng.float())
    leaked += strength * strength
  }

  channel = Channel { rotation: 6.0 * rng.float() - 3.0, drift: any_drift(edit rng) }
  channel.carry(edit samples.chunk(victim, size), edit rng)

  estimate = plan.receive(samples, follow_drift: true).estimates[victim]
  expect estimate.gain().is_near(1.0, 1e-5)
  expect estimate.rotation().is_near(channel.rotation, 1e-5)
  (true_db, count) = (-10.0 * leaked.log10(), F64(4 * plan.blocks))
  expect estimate.snr_db().is_near(true_db + 10.0 * (1.0 - 1.0 / count).log10(), 0.01)
}

// Short bursts and loud leaks are where the search for the drift is slowest to settle.
test "with a shared drift, a leak that's 20 dB over the signal is no gain in the shortest bursts" {
  var rng = random.new(1)
  plan = Plan.sounding(20, each(2, 3))
  (sent, size) = (plan.transmit([]), plan.burst_size())
  for victim in 3..17 {
    for offset in [-3, -2, -1, 1, 2, 3] {
      var samples = copy sent
      leak(
        edit samples.chunk(victim, size),
        sent.chunk(victim + offset, size),
        10.0,
        7.0 * rng.float(),
      )
      Channel { drift: any_drift(edit rng) }.carry(edit samples.chunk(victim, size), edit rng)

      estimate = plan.receive(samples, follow_drift: true).estimates[victim]
      expect estimate.gain().is_near(1.0, 1e-5) and estimate.rotation().is_near(0.0, 1e-5)
    }
  }
}

test "where drifts differ, a leak wins no denser grid, at any length" (seed: u32) {
  var rng = random.new(seed)
  plan = Plan.sounding(7, 2 + rng.below(20))
  (gain, strength) = (each(1.0, 0.0), 10.0.pow(-2.0 * rng.float()))
  (size, other) = (plan.burst_size(), each(0, 1, 2, 4, 5, 6))
  var samples = plan.transmit([])
  Channel { gain, drift: any_drift(edit rng) }.carry(edit samples.chunk(3, size), edit rng)
  Channel { drift: any_drift(edit rng) }.carry(edit samples.chunk(other, size), edit rng)
  from = copy samples.chunk(other, size)
  leak(edit samples.chunk(3, size), from, strength, 7.0 * rng.float())

  reception = plan.receive(samples, follow_drift: true)
  expect reception.recommend(0.0)[3].needed_snr_db <= 20.0 * (gain / strength).log10()
}

test "a sounding sees a leak that's turning or a block late" {
  (other, follow_drift) = (each(0, 1, 2, 4, 5, 6), each(false, true))
  plan = Plan.sounding(7, 64)
  (sent, size) = (plan.transmit([]), plan.burst_size())
  for (circles, lateness) in [(0.5, 0), (0.25, 0), (-0.25, 0), (0.0, 36), (0.0, 0)] {
    var heard = copy sent
    unwanted = turning(late(sent.chunk(other, size), lateness), circles)
    heard.chunk(3, size).copy_from(mixed(sent.chunk(3, size), unwanted, 0.15))

    reception = plan.receive(heard, follow_drift)
    expect reception.recommend()
      == List.filled_by(7, at => if at == 3 { Grid.qam4 } else { :qam4096 })
    if circles == 0.0 and lateness == 0 {
      expect reception.estimates[3].gain().is_near(1.0, 1e-6)
      expect reception.estimates[3].snr_db().is_near(16.46, 0.005)
    }
  }
}

test "a dead channel that hears a turning leak is turned off" {
  var rng = random.new(1)
  plan = Plan { grids: List.filled(3, each(Grid.qam4096, Grid.off)), blocks: 64 }
  (sent, size) = (plan.transmit(rng.bytes(plan.capacity())), plan.burst_size())
  heard = mixed(List.filled(size, zero), turning(sent.chunk(2, size), 0.5), 0.01) + sent[size..]
  reception = plan.receive(heard, each(false, true))
  expect reception.recommend() == [:off, :qam4096, :qam4096]
  expect reception.scores[..reception.scores.size / 3].all(score => score.abs() < 28)
}

test "no leak from up to three away wins a grid that it's too loud for, at any spacing" (
  seed: u32,
) {
  var rng = random.new(seed)
  (first, apart, blocks) = (rng.below(2000), 1 + rng.below(3), any_blocks(edit rng))
  pair = [any_sender(first, blocks, edit rng), any_sender(first + apart, blocks, edit rng)]
  (victim, spacings) = (rng.below(2), spacings_for(36 * blocks))
  for lateness in [0, 1 + rng.below(35), 36] {
    unwanted = late(pair[1 - victim].burst, lateness)
    expect_seen(pair[victim], at_worst_spacing(pair[victim].burst, unwanted, spacings), edit rng)
  }
}
