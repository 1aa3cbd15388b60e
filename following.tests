// Whole frames that drift, and a receiver that follows them.

import random
import ./burst { Burst }
import ./deciding { decide }
import ./estimate { Estimate }
import ./frame { Plan, Reception, WrongFrameSize }
import ./grid { Grid, Sample }
import ./helpers { arrivals, data_grids, wrong_scores, zero }
import ./loading { recommend }
import ./simulator { Channel }
import ./test/support/signals { any_drift }

type Grids = List<Grid> where it.size <= 8

fn drift_of(estimate: Estimate) -> F64 { estimate.drift else panic("it has no drift") }

test "a slow drift ruins qam256, unless it's followed" {
  var rng = random.new(each(1..=5))
  plan = Plan { grids: [:qam256], blocks: 64 }
  payload = rng.bytes(plan.capacity())
  heard = arrivals(plan, payload, [Channel.with_snr(35.0, drift: 0.0005)], edit rng)

  followed = plan.receive(heard, follow_drift: true)
  expect 33.5 < followed.estimates[0].snr_db() < 36.5
  expect drift_of(followed.estimates[0]).is_near(0.0005, 0.000007)
  expect decide(followed.scores) == payload and followed.recommend() == [:qam256]

  unfollowed = plan.receive(heard)
  expect unfollowed.estimates[0].snr_db().is_near(9.2, 0.1) and unfollowed.recommend() == [:off]
  expect wrong_scores(payload, unfollowed.scores).size > unfollowed.scores.size / 5
}

test "README.md's example of following" {
  var rng = random.new(1)
  plan = Plan { grids: [:qam256], blocks: 64 }
  var samples = plan.transmit("rain at noon")
  Channel.with_snr(35.0, drift: 0.0005).carry(edit samples, edit rng)

  reception = plan.receive(samples, follow_drift: true)
  expect reception.recommend() == [:qam256] and plan.receive(samples).recommend() == [:off]
  expect drift_of(reception.estimates[0]).to_fixed(4) == "0.0005"
}

fn expect_same_by_channel(plan: Plan, heard: [Sample], reception: Reception) {
  var at = 0
  for channel, grid in plan.grids {
    burst = Burst.new(channel, heard.chunk(channel, plan.burst_size()))
    estimate = burst.measure(grid, follow_drift: true)
    expect estimate == reception.estimates[channel]
    expect recommend(estimate) == reception.recommend()[channel]

    var scores = List.filled(burst.bit_count(grid), i8(0))
    burst.score(grid, estimate, edit scores)
    expect scores == reception.scores[at..at + scores.size]
    at += scores.size
  }
}

test "without noise, each channel's own drift is found, and every bit comes back" {
  plan = Plan { grids: data_grids, blocks: each(2, 3, 64) }
  gain = each(1e-30, 1.0, 1e30)
  var rng = random.new(plan.blocks)
  channels = [0.04, -0.013, 0.0, 1e-9, 0.027, -0.04].map(drift => {
    Channel { gain, rotation: 6.2 * rng.float() - 3.1, drift }
  })

  payload = rng.bytes(plan.capacity())
  heard = arrivals(plan, payload, channels, edit rng)
  reception = plan.receive(heard, follow_drift: true)
  expect decide(reception.scores) == payload
  for at, estimate in reception.estimates {
    expect estimate.snr_db().is_near(60.0, 1e-9) and estimate.data_ratio_db == 60.0
    expect drift_of(estimate).is_near(channels[at].drift, 1e-7)
    expect estimate.rotation().is_near(channels[at].rotation, 1e-5)
  }

  expect_same_by_channel(plan, heard, reception)
}

test "when following without noise, a payload comes back under any plan" (grids: Grids, seed: u32) {
  var rng = random.new(seed)
  plan = Plan { grids, blocks: 2 + rng.below(9) }
  channels = grids.map(_ => {
    gain = 10.0.pow(73.0 * rng.float() - 35.0)
    Channel { gain, rotation: 7.0 * rng.float(), drift: any_drift(edit rng) }
  })

  payload = rng.bytes(plan.capacity())
  reception = plan.receive(arrivals(plan, payload, channels, edit rng), follow_drift: true)
  expect decide(reception.scores) == payload

  // Channels that are off have their drift measured too.
  for at, estimate in reception.estimates {
    expect drift_of(estimate).is_near(channels[at].drift, 1e-7)
  }
}

test "when following, the calls for one channel agree with a frame's" (grids: Grids, seed: u32) {
  var rng = random.new(seed)
  plan = Plan { grids, blocks: 1 + rng.below(9) }

  // Some channels are silent, and so have no drift, and others are too fast to follow.
  channels = grids.map(_ => {
    gain = if rng.chance(0.2) { 0.0 } else { 0.3 }
    Channel.with_snr(60.0 * rng.float(), gain, 7.0 * rng.float(), 1.5 * any_drift(edit rng))
  })

  heard = arrivals(plan, rng.bytes(plan.capacity()), channels, edit rng)
  expect_same_by_channel(plan, heard, plan.receive(heard, follow_drift: true))
}

test "bursts of one block get the same answers as without following" (grids: Grids, seed: u32) {
  var rng = random.new(seed)
  plan = Plan { grids, blocks: 1 }
  channels = grids.map(_ => Channel.with_snr(60.0 * rng.float(), drift: any_drift(edit rng)))
  heard = arrivals(plan, rng.bytes(plan.capacity()), channels, edit rng)
  reception = plan.receive(heard, follow_drift: true)
  expect reception == plan.receive(heard)
  expect reception.recommend() == plan.receive(heard).recommend()
  expect reception.estimates.all(estimate => estimate.drift is none)
}

test "when following, zeros are silent and bad frames are refused" {
  plan = Plan { grids: [:qam256], blocks: 64 }
  var samples = List.filled(plan.frame_size(), zero)
  reception = plan.receive(samples, follow_drift: true)
  expect reception.estimates[0].gain() == 0.0 and reception.estimates[0].drift is none
  expect reception.recommend() == [:off] and reception.scores.all(score => score == 0)

  expect plan.receive(samples[1..], follow_drift: true) fails WrongFrameSize { expected: 2304, .. }
  samples[50].re = each(F32.nan(), F32.infinity())
  expect plan.receive(samples, follow_drift: true) fails :not_finite(50)
}

test "a drift that's out of the range is either followed, or turned off without a sure wrong bit" {
  plan = Plan { grids: [:qam256], blocks: each(2, 16, 64) }
  var rng = random.new(1)
  for drift in [0.041, -0.05, 0.055, 0.07, -0.087, 0.1, -0.1, 0.12, -0.12] {
    payload = rng.bytes(plan.capacity())
    snr_db = if plan.blocks == 64 { 35.0 } else { 45.0 }
    heard = arrivals(plan, payload, [Channel.with_snr(snr_db, drift: drift)], edit rng)
    reception = plan.receive(heard, follow_drift: true)
    wrong = wrong_scores(payload, reception.scores)
    if drift.abs() < 0.053 {
      expect wrong.is_empty()
    } else {
      expect reception.recommend() == [:off] and wrong.all(score => score < 28)
    }
  }
}

fn expect_no_sure_wrong_bit(grid: Grid, blocks: Size, seed: u32) {
  var rng = random.new(seed)

  // Most gains are among the smallest F32s, where a slow drift rounds a block's test points alike.
  decades = if rng.chance(0.8) { 4.0 } else { 84.0 }
  channel = Channel {
    gain: 10.0.pow(decades * rng.float() - 46.0),
    rotation: 7.0 * rng.float(),
    drift: any_drift(edit rng) * 10.0.pow(-3.0 * rng.float()),
  }

  plan = Plan { grids: [grid], blocks }
  payload = rng.bytes(plan.capacity())
  reception = plan.receive(arrivals(plan, payload, [channel], edit rng), follow_drift: true)
  expect wrong_scores(payload, reception.scores).all(score => score <= 4)
}

test "when following at any gain without noise, no wrong bit is sure" (seed: u32) {
  expect_no_sure_wrong_bit(each(data_grids), each(2, 3, 16), seed)
}

test "rounding that passes for a drift doesn't make a wrong bit sure" {
  expect_no_sure_wrong_bit(:qam64, 2, 239933417)
}
