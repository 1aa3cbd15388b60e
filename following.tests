// Whole frames that drift, and a receiver that follows them.

import random
import ./deciding { decide }
import ./estimate { Estimate }
import ./frame { Plan }
import ./helpers { Grids, arrivals, data_grids, expect_same_by_channel, wrong_scores, zero }
import ./simulator { Channel }
import ./test/support/signals { any_drift }

fn drift_of(estimate: Estimate) -> F64 { estimate.drift else panic("it has no drift") }

test "a slow drift ruins qam256, unless it's followed" {
  var rng = random.new(each(1..=5))
  plan = Plan { grids: [:qam256], blocks: 64 }
  payload = rng.bytes(plan.capacity())
  heard = arrivals(plan, payload, [Channel.with_snr(35.0, drift: 0.0005)], edit rng)

  followed = plan.receive(heard, follow_drift: true)
  expect 33.5 < followed.estimates[0].snr_db() < 36.5
  expect drift_of(followed.estimates[0]).is_near(0.0005, 0.000007)
  expect decide(followed.scores) == payload and followed.recommend() == [:qam256]

  unfollowed = plan.receive(heard)
  expect unfollowed.estimates[0].snr_db().is_near(9.2, 0.1) and unfollowed.recommend() == [:off]
  expect wrong_scores(payload, unfollowed.scores).size > unfollowed.scores.size / 5
}

test "a short payload on a drifting channel keeps its grid only if it's followed" {
  var rng = random.new(1)
  plan = Plan { grids: [:qam256], blocks: 64 }
  var samples = plan.transmit("rain at noon")
  Channel.with_snr(35.0, drift: 0.0005).carry(edit samples, edit rng)

  reception = plan.receive(samples, follow_drift: true)
  expect reception.recommend() == [:qam256] and plan.receive(samples).recommend() == [:off]
  expect drift_of(reception.estimates[0]).to_fixed(4) == "0.0005"
}

test "without noise, each channel's own drift is found, and every bit comes back" {
  plan = Plan { grids: data_grids, blocks: each(2, 3, 64) }
  gain = each(1e-30, 1.0, 1e30)
  var rng = random.new(plan.blocks)
  channels = [0.04, -0.013, 0.0, 1e-9, 0.027, -0.04].map(drift => {
    Channel { gain, rotation: 6.2 * rng.float() - 3.1, drift }
  })

  payload = rng.bytes(plan.capacity())
  heard = arrivals(plan, payload, channels, edit rng)
  reception = plan.receive(heard, follow_drift: true)
  expect decide(reception.scores) == payload
  for at, estimate in reception.estimates {
    expect estimate.snr_db().is_near(60.0, 1e-9) and estimate.data_ratio_db == 60.0
    expect drift_of(estimate).is_near(channels[at].drift, 1e-7)
    expect estimate.rotation().is_near(channels[at].rotation, 1e-5)
  }

  expect_same_by_channel(plan, heard, follow_drift: true)
}

test "bursts of one block get the same answers as without following" (grids: Grids, seed: u32) {
  var rng = random.new(seed)
  plan = Plan { grids, blocks: 1 }
  channels = grids.map(_ => Channel.with_snr(60.0 * rng.float(), drift: any_drift(edit rng)))
  heard = arrivals(plan, rng.bytes(plan.capacity()), channels, edit rng)
  reception = plan.receive(heard, follow_drift: true)
  expect reception == plan.receive(heard)
  expect reception.recommend() == plan.receive(heard).recommend()
  expect reception.estimates.all(estimate => estimate.drift is none)
}

test "when following, zeros are silent" {
  plan = Plan { grids: [:qam256], blocks: 64 }
  reception = plan.receive(List.filled(plan.frame_size(), zero), follow_drift: true)
  expect reception.estimates[0].gain() == 0.0 and reception.estimates[0].drift is none
  expect reception.recommend() == [:off] and reception.scores.all(score => score == 0)
}

test "a drift that's out of the range is either followed, or turned off without a sure wrong bit" {
  plan = Plan { grids: [:qam256], blocks: each(2, 16, 64) }
  var rng = random.new(1)
  for drift in [0.041, -0.05, 0.055, 0.07, -0.087, 0.1, -0.1, 0.12, -0.12] {
    payload = rng.bytes(plan.capacity())
    snr_db = if plan.blocks == 64 { 35.0 } else { 45.0 }
    heard = arrivals(plan, payload, [Channel.with_snr(snr_db, drift: drift)], edit rng)
    reception = plan.receive(heard, follow_drift: true)
    wrong = wrong_scores(payload, reception.scores)
    if drift.abs() < 0.053 {
      expect wrong.is_empty()
    } else {
      expect reception.recommend() == [:off] and wrong.all(score => score < 28)
    }
  }
}
