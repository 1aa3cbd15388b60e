// Joins a frame's channels into one signal by a DFT, as a modem does, and looks at its peaks.

import random
import softbits { Grid, Plan, Sample }
import ./support/broken { Broken }
import ./support/fourier { Fourier }

fn scaled(value: Sample, by: F64) -> Sample {
  Sample { re: value.re * F32(by), im: value.im * F32(by) }
}

// Joins every channel's sample `at`. Random data has a mean power of 1.
fn joined(plan: Plan, samples: [Sample], at: Size, fourier: Fourier) -> List<Sample> {
  scale = 1.0 / F64(plan.grids.size).sqrt()
  fourier.sums(List.filled_by(plan.grids.size, channel => {
    scaled(samples[channel * plan.burst_size() + at], scale)
  }))
}

fn peak(plan: Plan, samples: [Sample]) -> F64 {
  fourier = Fourier.new(plan.grids.size)
  var most = 0.0
  for at in 0..plan.burst_size() {
    for value in joined(plan, samples, at, fourier) { most = max(most, value.power()) }
  }

  most.sqrt()
}

// Joins the band, scales each value whose size is over 4 back to 4, and splits it again.
fn amplified(plan: Plan, samples: [Sample]) -> List<Sample> {
  channels = plan.grids.size
  fourier = Fourier.new(channels)
  var heard = copy samples
  for at in 0..plan.burst_size() {
    values = joined(plan, samples, at, fourier)
    sums = fourier.sums(values.map(value => scaled(value, min(4.0 / value.power().sqrt(), 1.0))))
    for channel in 0..channels {
      sum = sums[(channels - channel) % channels]
      heard[channel * plan.burst_size() + at] = scaled(sum, 1.0 / F64(channels).sqrt())
    }
  }

  heard
}

fn check_amplifier(follow_drift: Bool) {
  sounding = Plan.sounding(64, 64)
  sounded = sounding.receive(amplified(sounding, sounding.transmit([])), follow_drift)
  if sounded.estimates.first_where(each => (each.gain() - 1.0).abs() > 0.001) is some(estimate) {
    fail Broken { rule: "through the amplifier, a channel measured a gain of {estimate.gain()}" }
  }

  plan = Plan { grids: sounded.recommend(), blocks: 64 }
  if plan.grids.any(grid => grid != :qam4096) {
    fail Broken { rule: "through the amplifier, the advice was {plan.grids}" }
  }

  var rng = random.new(1)
  for payload in [copy "rain at noon".bytes, rng.bytes(plan.capacity())] {
    scores = plan.receive(amplified(plan, plan.transmit(payload)), follow_drift).scores
    if softbits.decide(scores)[..payload.size] != payload {
      fail Broken { rule: "through the amplifier, {payload.size} bytes didn't come back" }
    }
  }
}

// A value of random data has a size of 5 or more about once in 70 billion.
fn check_peak(plan: Plan, payload: [u8] = []) {
  size = peak(plan, plan.transmit(payload))
  if size >= 5.0 {
    band = "{plan.grids.size} channels of {plan.blocks} blocks, the first on {plan.grids[0].name},"
    fail Broken { rule: "{band} peak at {size.to_fixed(2)}" }
  }
}

// A band of any size has a few grids among its channels, and a payload of any length.
fn check_any_band(edit rng: random.Rng) {
  in_use = List.filled_by(1 + rng.below(3), _ => Grid.all[rng.below(Grid.all.size)])
  grids = List.filled_by(1 + rng.below(1024), _ => in_use[rng.below(in_use.size)])
  plan = Plan { grids, blocks: 1 + rng.below(6) }
  check_peak(plan, rng.bytes(if rng.chance(0.5) { 0 } else { rng.below(plan.capacity() + 1) }))
}

fn main() {
  var rng = random.new(1)
  for _ in 0..100 { check_any_band(edit rng) }
  check_peak(Plan.sounding(1024, 1024))

  for follow_drift in [false, true] { check_amplifier(follow_drift) }
  for channels in [48, 64, 256, 1024] {
    for grid in Grid.all {
      check_peak(Plan { grids: List.filled(channels, grid), blocks: 64 })
    }
  }
}
