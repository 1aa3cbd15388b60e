// Channels that damage the data points and spare the test points.

import math { tau }
import random
import ./deciding { decide }
import ./frame { Plan }
import ./grid { Grid, Sample }
import ./helpers { data_grids, sparing_test_points, with_offset, wrong_scores, zero }
import ./layout { bytes_per_block }
import ./loading { densest_grid }
import ./plain
import ./reception { Reception }
import ./simulator { Channel }
import ./test/support/signals { mixed, tone }
import ./untuned

data Trial { heard: List<Sample>, reception: Reception, wrong_bits: Int }

// Sends 64 blocks of random bytes on one channel, which does this damage to them. If it drifts too,
// the receiver follows it.
fn send(grid: Grid, damage: fn([Sample]) -> List<Sample>, drift: F64 = 0.0) -> Trial {
  var rng = random.new(1)
  plan = Plan { grids: [grid], blocks: 64 }
  payload = rng.bytes(plan.capacity())
  var heard = damage(plan.transmit(payload))
  Channel { drift }.carry(edit heard, edit rng)
  reception = plan.receive(heard, follow_drift: drift != 0.0)
  Trial { heard, reception, wrong_bits: wrong_scores(payload, reception.scores).size }
}

fn Trial.data_ratio_db(self) -> F64 {
  @reception.estimates[0].data_ratio_db else panic("it has no data ratio")
}

fn limited(samples: [Sample], most: F64) -> List<Sample> {
  samples.map(sample => {
    scale = min(most / sample.power().sqrt(), 1.0)
    Sample { re: F32(F64(sample.re) * scale), im: F32(F64(sample.im) * scale) }
  })
}

fn rounded(samples: [Sample], step: F32) -> List<Sample> {
  samples.map(sample => {
    Sample { re: (sample.re / step).round() * step, im: (sample.im / step).round() * step }
  })
}

test "an amplifier that clips a grid's outer points moves the channel down" {
  dense = send(:qam256, sent => limited(sent, 1.2))
  expect dense.wrong_bits > 0
  expect dense.reception.scores
    == untuned.scores(:qam256, untuned.measure(0, dense.heard), dense.heard)
  expect 29.0 < dense.data_ratio_db() < 31.4
  expect dense.reception.recommend() == [:qam64]

  sparse = send(:qam16, sent => limited(sent, 1.2))
  expect sparse.wrong_bits == 0
  expect sparse.data_ratio_db().is_near(23.0, 0.3)
  expect sparse.reception.recommend() == [:qam16]
}

test "a short payload doesn't send two clipped channels back to the top" {
  var rng = random.new(1)
  plan = Plan { grids: [:qam16, :qam16], blocks: 64 }
  payload = each(rng.bytes(plan.capacity()), copy "rain at noon".bytes, List<u8>())
  sent = plan.transmit(payload)
  expect plan.transmit(payload) == sent

  reception = plan.receive(limited(sent, 1.2), each(false, true))
  expect reception.recommend() == [:qam16, :qam16]
  expect decide(reception.scores)[..payload.size] == payload
  for estimate in reception.estimates {
    expect estimate.data_ratio_db is some(ratio_db) and 22.0 <= ratio_db <= 24.0
  }
}

fn clipped_ratios_db(plan: Plan, payload: [u8], most: F64) -> List<F64> {
  reception = plan.receive(limited(plan.transmit(payload), most))
  reception.estimates.filter_map(estimate => estimate.data_ratio_db)
}

test "whatever a payload's length, each channel shows the clipping of its whole grid" (seed: u32) {
  var rng = random.new(seed)
  (grid, most) = (data_grids[rng.below(data_grids.size)], 1.0 + 0.2 * rng.float())
  every_point = plain.bytes_for_every_point(grid)
  whole_grid = Plan { grids: [grid], blocks: every_point.size / bytes_per_block(grid) }
  expected_db = clipped_ratios_db(whole_grid, every_point, most)[0]

  plan = Plan { grids: List.filled(1 + rng.below(3), grid), blocks: 32 + rng.below(20) }
  payload = rng.bytes(rng.below(plan.capacity() + 1))

  // A thousand random points are right to about a third of a decibel.
  for ratio_db in clipped_ratios_db(plan, payload, most) {
    expect ratio_db.is_near(expected_db, 2.0)
  }
}

test "coarsely rounded samples move the channel down" {
  trial = send(:qam4096, sent => rounded(sent, 0.125))
  expect trial.data_ratio_db().is_near(34.0, 0.5)
  expect trial.reception.recommend() == [:qam256]
}

test "an offset on the data points limits the grid, though the test points measure 60 dB" {
  (offset, ratio_db, advised) =
    each((0.0, 60.0, Grid.qam4096), (0.1, 20.0, Grid.qam16), (0.11, 19.17, Grid.qam4))
  drift = each(0.0, 0.02)
  trial = send(:qam4, sent => with_offset(sent, offset), drift)
  found = trial.reception.estimates[0]
  clean = send(:qam4, sent => copy sent, drift).reception.estimates[0]
  expect found.response == clean.response and found.drift == clean.drift
  expect (found.drift is none) == (drift == 0.0)

  expect trial.wrong_bits == 0
  expect found.snr_db().is_near(60.0, 1e-9)
  expect trial.data_ratio_db().is_near(ratio_db, 0.005)
  expect trial.reception.recommend() == [advised]
}

test "one wild data point turns a channel off, though every bit comes back" {
  var rng = random.new(1)
  plan = Plan { grids: [:qam4], blocks: 64 }
  payload = rng.bytes(plan.capacity())
  var heard = plan.transmit(payload)
  heard[20] = Sample { re: 33.0 * heard[20].re, im: 33.0 * heard[20].im }

  reception = plan.receive(heard, follow_drift: each(false, true))
  expect decide(reception.scores) == payload
  expect reception.estimates[0].snr_db().is_near(60.0, 0.01)
  expect reception.estimates[0].data_ratio_db is some(ratio_db) and ratio_db.is_near(3.01, 0.01)
  expect reception.recommend() == [:off]
}

type Damage = clipping | rounding | offset | hiss | crackle

// `size` is about how far a point is moved.
fn damaged(sent: [Sample], damage: Damage, size: F64, edit rng: random.Rng) -> List<Sample> {
  match damage {
    :clipping => limited(sent, 1.4 / (1.0 + 3.0 * size))
    :rounding => rounded(sent, F32(2.0 * size))
    :offset => mixed(sent, tone(sent.size), size, 1.0)
    :hiss => {
      hiss = sent.map(_ => {
        (length, angle) = (rng.normal(), 7.0 * rng.float())
        Sample { re: F32(length * angle.cos()), im: F32(length * angle.sin()) }
      })

      mixed(sent, hiss, size)
    }
    :crackle => {
      crackles = tone(sent.size).map(one => if rng.chance(0.02) { one } else { zero })
      mixed(sent, crackles, 7.0 * size, 2.0)
    }
  }
}

test "whatever happens to the data points, the advice is the densest grid that both ratios allow" (
  damage: Damage,
  seed: u32,
) {
  var rng = random.new(seed)
  grid = each(data_grids)
  plan = Plan { grids: [grid], blocks: 1 + rng.below(8) }
  sent = plan.transmit(rng.bytes(plan.capacity()))
  size = 10.0.pow(4.0 * rng.float() - 3.5)
  var heard = sparing_test_points(sent, damaged(sent, damage, size, edit rng))

  gain = 10.0.pow(60.0 * rng.float() - 30.0)
  Channel.with_snr(20.0 + 60.0 * rng.float(), gain, 7.0 * rng.float()).carry(edit heard, edit rng)
  reception = plan.receive(heard)
  margin_db = 20.0 * rng.float() - 10.0
  advised = reception.recommend(margin_db)[0]

  // The data ratio only has to be right to 0.05 dB.
  estimate = reception.estimates[0]
  data_db = plain.data_ratio_db(grid, estimate.response, heard)
  least = densest_grid(min(estimate.assured_snr_db(), data_db - 0.05), margin_db)
  most = densest_grid(min(estimate.assured_snr_db(), data_db + 0.05), margin_db)
  expect advised == least or advised == most
}

// This one goes by what was sent, which the receiver never sees.
test "damage that's too slight to lose a bit doesn't win a grid that it's too much for" (
  seed: u32,
) {
  var rng = random.new(seed)
  grid = each(data_grids)
  size = 0.99 * rng.float() * plain.position(grid, 1 << (grid.bits_per_axis - 1))
  circles = 7.0 * rng.float() / tau
  trial = send(grid, sent => sparing_test_points(sent, mixed(sent, tone(sent.size, circles), size)))
  expect trial.wrong_bits == 0
  expect trial.reception.recommend(0.0)[0].needed_snr_db <= -20.0 * size.log10() + 0.05
}
