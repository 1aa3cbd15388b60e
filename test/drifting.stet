// Follows drift with the built package, in the longest bursts and in many thousands of noisy ones.

import random
import softbits { Grid, Plan, Reception }
import softbits/simulator { Channel }
import ./support/broken { Broken }

const lot_size = 5000

data Trial { reception: Reception, wrong_bits: Int }

// Sends one burst of random bytes over each channel.
fn send(
  grid: Grid,
  blocks: Size,
  band: [Channel],
  follow_drift: Bool,
  edit rng: random.Rng,
) -> Trial {
  require blocks >= 1

  plan = Plan { grids: List.filled(band.size, grid), blocks }
  payload = rng.bytes(plan.capacity())
  var samples = plan.transmit(payload)
  for at, channel in band {
    channel.carry(edit samples.chunk(at, plan.burst_size()), edit rng)
  }

  reception = plan.receive(samples, follow_drift)
  var wrong_bits = 0
  for at, byte in softbits.decide(reception.scores) {
    wrong_bits += (byte ^ payload[at]).count_ones()
  }

  Trial { reception, wrong_bits }
}

// Returns channels with any rotation, and any drift up to `fastest` either way.
fn lot(snr_db: F64, fastest: F64, edit rng: random.Rng) -> List<Channel> {
  List.filled_by(lot_size, _ => {
    Channel.with_snr(snr_db, 1.0, 7.0 * rng.float(), fastest * (2.0 * rng.float() - 1.0))
  })
}

fn check_long_bursts(edit rng: random.Rng) {
  for (blocks, drift) in [(100_000, 0.04), (1_000_000, -0.0399)] {
    trial = send(:qam4096, blocks, [Channel { rotation: 2.0, drift }], true, edit rng)
    if trial.wrong_bits > 0 or trial.reception.estimates[0].data_ratio_db != 60.0 {
      fail Broken { rule: "without noise, {blocks} blocks didn't come back exactly" }
    }
  }

  // At 0 dB, qam4 loses 15.9 bits in 100 on a channel that's known exactly.
  weak = send(:qam4, 100_000, [Channel.with_snr(0.0, drift: 0.031)], true, edit rng)
  if F64(weak.wrong_bits) > 0.16 * F64(weak.reception.scores.size) {
    fail Broken { rule: "a long, weak burst lost {weak.wrong_bits} bits" }
  }
}

fn check_cost_in_bits(edit rng: random.Rng) {
  for (grid, snr_db, blocks, most) in [
    (Grid.qam4, 3.0, 64, 1.05),
    (Grid.qam4, 3.0, 16, 1.1),
    (Grid.qam64, 22.6, 64, 1.1),
    (Grid.qam64, 22.6, 16, 1.2),
  ] {
    steady = send(grid, blocks, lot(snr_db, 0.0, edit rng), false, edit rng)
    for fastest in [0.0, 0.04] {
      followed = send(grid, blocks, lot(snr_db, fastest, edit rng), true, edit rng)
      times = F64(followed.wrong_bits) / F64(steady.wrong_bits)
      figure = "{grid.name}, {blocks} blocks, drifts to {fastest}: {times.to_fixed(3)} times the wrong bits"
      Console.print(figure)
      if times > most { fail Broken { rule: figure } }
    }
  }
}

fn check_advice(edit rng: random.Rng) {
  for blocks in [2, 4, 16, 64, 256] {
    // This is just under qam64's margin.
    sounded = send(:off, blocks, lot(25.5, 0.04, edit rng), true, edit rng).reception
    if sounded.recommend().any(grid => grid.bits_per_point() >= 6) {
      fail Broken { rule: "a sounding of {blocks} blocks won qam64 by luck" }
    }

    assured_db = sounded.estimates.sum(estimate => estimate.assured_snr_db()) / F64(lot_size)
    Console.print("{blocks} blocks at 25.5 dB: {assured_db.to_fixed(2)} dB assured")
    if blocks == 64 and assured_db < 23.3 {
      fail Broken { rule: "soundings of 64 blocks assured only {assured_db} dB" }
    }

    noise = List.filled(lot_size, Channel { gain: 0.0, noise: 1.0 })
    if send(:off, blocks, noise, true, edit rng).reception
        .recommend(-100.0)
        .any(grid => grid != :off) {
      fail Broken { rule: "{blocks} blocks of noise alone were turned on" }
    }
  }
}

fn main() {
  var rng = random.new(1)
  check_long_bursts(edit rng)
  check_cost_in_bits(edit rng)
  check_advice(edit rng)
}
