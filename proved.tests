// The proofs have conditions. These tests show that real links meet them.

import random
import ./helpers { data_grids, random_burst }
import ./simulator { Channel }

// Returns a burst as it was sent, and as it arrives with any rotation and a gain from 1e-7 to 1e7.
fn clean_link(on: Grid, seed: u32) -> (List<Sample>, List<Sample>) {
  require on is not :off
  tested claim is_noiseless(result.0, result.1)

  var rng = random.new(seed)
  number = rng.below(100)
  sent = random_burst(on, 5, Channel {}, edit rng, number)
  channel = Channel { gain: 10.0.pow(14.0 * rng.float() - 7.0), rotation: 7.0 * rng.float() }
  var heard = copy sent
  channel.carry(edit heard, edit rng)
  (sent, heard)
}

spec fn is_all_covered(measured: Estimate, heard: [Sample]) -> Bool {
  every sample in heard { is_covered(measured, sample) }
}

// Returns a burst that has arrived with a ratio of signal to noise from 0 dB to 70 dB.
fn noisy_link(on: Grid, seed: u32) -> List<Sample> {
  require on is not :off
  tested claim is_all_covered(measure_burst(0, on, result), result)

  var rng = random.new(seed)
  gain = 10.0.pow(16.0 * rng.float() - 8.0)
  random_burst(on, 5, Channel.with_snr(70.0 * rng.float(), gain, 7.0 * rng.float()), edit rng)
}

test "a simulated link without noise is one that the round trip's proof covers" (seed: u32) {
  (sent, heard) = clean_link(each(data_grids), seed)
  expect heard.size == sent.size
}

test "a noisy link's samples are ones that the proof of the scores covers" (seed: u32) {
  expect noisy_link(each(data_grids), seed).size == 5 * 36
}
