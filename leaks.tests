// Channels that hear each other.

import random
import ./frame { Plan }
import ./grid { Grid, Sample }
import ./helpers { wrong_scores, zero }
import ./interference { any_blocks, any_sender, expect_seen }
import ./reception { Reception }
import ./simulator { Channel }
import ./test/support/signals { any_drift, at_worst_spacing, late, mixed, spacings_for, turning }

// Receives two channels that share a drift, and follows it unless it's 0.
fn receive_pair(plan: Plan, first: [Sample], second: [Sample], drift: F64) -> Reception {
  var heard = first + second, rng = random.new(1)
  for at in 0..2 {
    Channel { drift }.carry(edit heard.chunk(at, first.size), edit rng)
  }

  plan.receive(heard, follow_drift: drift != 0.0)
}

// Returns a frame in which one channel hears this burst in place of its own.
fn with_burst(frame: [Sample], victim: Size, burst: [Sample]) -> List<Sample> {
  frame[..victim * burst.size] + burst + frame[(victim + 1) * burst.size..]
}

test "a channel that hears its neighbor 20 dB down measures 20 dB, steady or sharing a drift" {
  var rng = random.new(1)
  plan = Plan { grids: [:qam4096, :qam4096], blocks: 64 }
  payload = rng.bytes(plan.capacity())
  (sent, size) = (plan.transmit(payload), plan.burst_size())
  (own, neighbor) = (sent[..size], sent[size..])

  reception = receive_pair(plan, mixed(own, neighbor, 0.1), neighbor, drift: each(0.0, 0.03))
  expect reception.estimates[0].snr_db().is_near(19.98, 0.005)
  expect reception.estimates[0].gain().is_near(1.0, 1e-6)
  expect reception.recommend() == [:qam4, :qam4096]

  half = payload.size / 2
  expect wrong_scores(payload[..half], reception.scores[..8 * half]).all(score => score < 28)
  expect wrong_scores(payload[half..], reception.scores[8 * half..]).is_empty()
}

test "a dead channel that hears only its neighbor is turned off, and is silent unless that drifts" {
  (grid, blocks, drift) = each(
    (Grid.qam256, 64, 0.0),
    (Grid.qam4096, 2, 0.03),
    (Grid.qam4096, 3, 0.03),
    (Grid.qam4096, 64, 0.03),
  )

  var rng = random.new(1)
  plan = Plan { grids: [grid, grid], blocks }
  (sent, size) = (plan.transmit(rng.bytes(plan.capacity())), plan.burst_size())
  (nothing, neighbor) = (List.filled(size, zero), sent[size..])

  reception = receive_pair(plan, mixed(nothing, neighbor, 0.01), neighbor, drift)
  (estimate, scores) = (reception.estimates[0], reception.scores[..reception.scores.size / 2])
  expect reception.recommend() == [:off, :qam4096] and scores.all(score => score.abs() <= 4)
  if drift == 0.0 {
    expect estimate.gain() == 0.0 and estimate.data_ratio_db is none
    expect scores.all(score => score == 0)
  }
}

// Sounds seven channels, and returns what's received if channel 3 also hears each of `others` at a
// tenth of its size.
fn sound_with_leaks(others: [Int], blocks: Size, angle: F64) -> Reception {
  plan = Plan.sounding(7, blocks)
  (sent, size) = (plan.transmit([]), plan.burst_size())
  var burst = copy sent.chunk(3, size)
  for other in others { burst = mixed(burst, sent.chunk(other, size), 0.1, angle) }
  plan.receive(with_burst(sent, 3, burst))
}

test "a leak from any of three channels on either side is measured as noise" {
  other = each(0, 1, 2, 4, 5, 6)
  for (blocks, snr_db) in [(1, 18.75), (3, 19.62), (64, 19.98)] {
    for step in 0..7 {
      estimate = sound_with_leaks([other], blocks, F64(step)).estimates[3]
      expect estimate.snr_db().is_near(snr_db, 0.005)
    }
  }
}

test "leaks from both next neighbors add up" {
  reception = sound_with_leaks([2, 4], 64, each(0.0, 1.0, 4.0))
  expect reception.estimates[3].snr_db().is_near(16.97, 0.005)
  expect reception.recommend()[3] == :qam4
}

test "a nearby leak is all noise and no gain at any length, steady or sharing a drift" (seed: u32) {
  var rng = random.new(seed)
  follow_drift = each(false, true)
  (shortest, drift) = if follow_drift { (2, any_drift(edit rng)) } else { (1, 0.0) }
  grids = List.filled_by(7 + rng.below(4), _ => Grid.all[rng.below(Grid.all.size)])
  plan = Plan { grids, blocks: shortest + rng.below(22 - shortest) }
  (sent, size) = (plan.transmit(rng.bytes(plan.capacity())), plan.burst_size())
  victim = 3 + rng.below(grids.size - 6)
  offsets: List<Int> = each([-3], [-2], [-1], [1], [2], [3], [-1, 1])

  // Each leak is from 40 dB under the channel's own signal to 20 dB over it.
  var burst = copy sent.chunk(victim, size), leaked = 0.0
  for offset in offsets {
    strength = 10.0.pow(3.0 * rng.float() - 2.0)
    burst = mixed(burst, sent.chunk(victim + offset, size), strength, 7.0 * rng.float())
    leaked += strength * strength
  }

  gain = 10.0.pow(60.0 * rng.float() - 30.0)
  channel = Channel { gain, rotation: 6.0 * rng.float() - 3.0, drift }
  channel.carry(edit burst, edit rng)

  reception = plan.receive(with_burst(sent, victim, burst), follow_drift)
  estimate = reception.estimates[victim]
  expect (estimate.gain() / channel.gain).is_near(1.0, 1e-5)
  expect estimate.rotation().is_near(channel.rotation, 1e-5)

  // The noise is scaled up for the one test point that fitting the response uses.
  (true_db, count) = (-10.0 * leaked.log10(), F64(4 * plan.blocks))
  expect estimate.snr_db().is_near(true_db + 10.0 * (1.0 - 1.0 / count).log10(), 0.01)

  advised = reception.recommend(0.0)[victim]
  expect advised.needed_snr_db <= true_db
}

// Short bursts and loud leaks are where the search for the drift is slowest to settle.
test "with a shared drift, a leak that's 20 dB over the signal is no gain in the shortest bursts" {
  var rng = random.new(1)
  plan = Plan.sounding(20, each(2, 3))
  (sent, size) = (plan.transmit([]), plan.burst_size())
  for victim in 3..17 {
    for offset in [-3, -2, -1, 1, 2, 3] {
      leak = sent.chunk(victim + offset, size)
      var burst = mixed(sent.chunk(victim, size), leak, 10.0, 7.0 * rng.float())
      Channel { drift: any_drift(edit rng) }.carry(edit burst, edit rng)

      heard = with_burst(sent, victim, burst)
      estimate = plan.receive(heard, follow_drift: true).estimates[victim]
      expect estimate.gain().is_near(1.0, 1e-5) and estimate.rotation().is_near(0.0, 1e-5)
    }
  }
}

test "where drifts differ, a leak wins no denser grid, at any length" (seed: u32) {
  var rng = random.new(seed)
  plan = Plan.sounding(7, 2 + rng.below(20))
  (gain, strength) = (each(1.0, 0.0), 10.0.pow(-2.0 * rng.float()))
  (size, other) = (plan.burst_size(), each(0, 1, 2, 4, 5, 6))
  var samples = plan.transmit([])
  Channel { gain, drift: any_drift(edit rng) }.carry(edit samples.chunk(3, size), edit rng)
  Channel { drift: any_drift(edit rng) }.carry(edit samples.chunk(other, size), edit rng)
  burst = mixed(samples.chunk(3, size), samples.chunk(other, size), strength, 7.0 * rng.float())

  reception = plan.receive(with_burst(samples, 3, burst), follow_drift: true)
  expect reception.recommend(0.0)[3].needed_snr_db <= 20.0 * (gain / strength).log10()
}

test "a sounding sees a leak that's turning or a block late" {
  (other, follow_drift) = (each(0, 1, 2, 4, 5, 6), each(false, true))
  plan = Plan.sounding(7, 64)
  (sent, size) = (plan.transmit([]), plan.burst_size())
  for (circles, lateness) in [(0.5, 0), (0.25, 0), (-0.25, 0), (0.0, 36), (0.0, 0)] {
    leak = turning(late(sent.chunk(other, size), lateness), circles)
    heard = with_burst(sent, 3, mixed(sent.chunk(3, size), leak, 0.15))

    reception = plan.receive(heard, follow_drift)
    expect reception.recommend()
      == List.filled_by(7, at => if at == 3 { Grid.qam4 } else { :qam4096 })
    if circles == 0.0 and lateness == 0 {
      expect reception.estimates[3].gain().is_near(1.0, 1e-6)
      expect reception.estimates[3].snr_db().is_near(16.46, 0.005)
    }
  }
}

test "a dead channel that hears a turning leak is turned off" {
  var rng = random.new(1)
  plan = Plan { grids: List.filled(3, each(Grid.qam4096, Grid.off)), blocks: 64 }
  (sent, size) = (plan.transmit(rng.bytes(plan.capacity())), plan.burst_size())
  heard = mixed(List.filled(size, zero), turning(sent.chunk(2, size), 0.5), 0.01) + sent[size..]
  reception = plan.receive(heard, each(false, true))
  expect reception.recommend() == [:off, :qam4096, :qam4096]
  expect reception.scores[..reception.scores.size / 3].all(score => score.abs() < 28)
}

test "no leak from up to three away wins a grid that it's too loud for, at any spacing" (
  seed: u32,
) {
  var rng = random.new(seed)
  (first, apart, blocks) = (rng.below(2000), 1 + rng.below(3), any_blocks(edit rng))
  pair = [any_sender(first, blocks, edit rng), any_sender(first + apart, blocks, edit rng)]
  (victim, spacings) = (rng.below(2), spacings_for(36 * blocks))
  for lateness in [0, 1 + rng.below(35), 36] {
    leak = late(pair[1 - victim].burst, lateness)
    expect_seen(pair[victim], at_worst_spacing(pair[victim].burst, leak, spacings), edit rng)
  }
}
