// The proofs have conditions. These tests show that real links meet them.

import random
import ./helpers { data_grids, zero }
import ./layout { bytes_per_block }
import ./mapping { map_bits }
import ./simulator { Channel }

fn carried(sent: [Sample], channel: Channel, seed: u32) -> List<Sample> {
  var heard = copy sent, rng = random.new(seed)
  channel.carry(edit heard, edit rng)
  heard
}

fn random_burst(channel: Size, on: Grid, edit rng: random.Rng) -> List<Sample> {
  var burst = List.filled(5 * 36, zero)
  map_bits(channel, on, rng.bytes(5 * bytes_per_block(on)), edit burst)
  burst
}

// Returns a burst as it was sent, and as it arrives with any rotation and a gain from 1e-7 to 1e7.
fn clean_link(on: Grid, seed: u32) -> (List<Sample>, List<Sample>) {
  require on is not :off
  tested claim is_noiseless(result.0, result.1)

  var rng = random.new(seed)
  sent = random_burst(rng.below(100), on, edit rng)
  channel = Channel { gain: 10.0.pow(14.0 * rng.float() - 7.0), rotation: 7.0 * rng.float() }
  (sent, carried(sent, channel, seed))
}

spec fn is_all_covered(measured: Estimate, heard: [Sample]) -> Bool {
  every sample in heard { is_covered(measured, sample) }
}

// Returns a burst that has arrived with a ratio of signal to noise from 0 dB to 70 dB.
fn noisy_link(on: Grid, seed: u32) -> List<Sample> {
  require on is not :off
  tested claim is_all_covered(measure_all(0, on, result), result)

  var rng = random.new(seed)
  sent = random_burst(0, on, edit rng)
  gain = 10.0.pow(16.0 * rng.float() - 8.0)
  carried(sent, Channel.with_snr(70.0 * rng.float(), gain, 7.0 * rng.float()), seed)
}

test "a simulated link without noise is one that the round trip's proof covers" (seed: u32) {
  (sent, heard) = clean_link(each(data_grids), seed)
  expect heard.size == sent.size
}

test "a noisy link's samples are ones that the proof of the scores covers" (seed: u32) {
  expect noisy_link(each(data_grids), seed).size == 5 * 36
}
