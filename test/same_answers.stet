// Runs noisy frames of many shapes through the built package, with its vectors and threads, and
// checks that every answer is the one that the package gave before it was tuned.

import random
import softbits { Grid, Plan, Sample }
import softbits/simulator { Channel }
import ./support/broken { Broken }

// Each shape's channels and blocks, and the digest of its answers from the untuned package, with
// today's test points and the data ratio of plain.tests.
const shapes: List<(Size, Size, u64)> = [
  (0, 1, 1),
  (1, 1, 463757868883130766),
  (7, 3, 5247335999509671226),
  (256, 64, 18140518144281769503),
  (1024, 16, 9538167016137951062),
  (9001, 1, 1693912089364567705),
  (333, 7, 9261691519845622399),
  (5, 3001, 14142547400499986245),
]

fn mix(edit digest: u64, number: u64) {
  digest = (digest.rotate_left(23) ^ number) *% 0x9e37_79b9_7f4a_7c15
}

fn mix_sample(edit digest: u64, sample: Sample) {
  mix(edit digest, (u64(sample.re.bits()) << 32) | u64(sample.im.bits()))
}

fn digest_of(channels: Size, blocks: Size) -> u64 {
  var rng = random.new(channels), digest = u64(1)
  plan = Plan { grids: List.filled_by(channels, _ => Grid.all[rng.below(Grid.all.size)]), blocks }
  var samples = plan.transmit(rng.bytes(plan.capacity() - plan.capacity() / 9))
  for sample in samples { mix_sample(edit digest, sample) }

  for at, grid in plan.grids {
    snr_db = max(grid.needed_snr_db, 0.0) + 20.0 * rng.float() - 6.0
    channel = Channel.with_snr(snr_db, 10.0.pow(20.0 * rng.float() - 15.0), 7.0 * rng.float())
    channel.carry(edit samples.chunk(at, plan.burst_size()), edit rng)
  }

  // A few samples are crackles, of any size.
  for _ in 0..samples.size / 5000 {
    samples[rng.below(samples.size)].im = F32(10.0.pow(76.0 * rng.float() - 38.0))
  }

  reception = plan.receive(samples)
  for score in reception.scores { mix(edit digest, u64.wrap(score)) }
  for byte in softbits.decide(reception.scores) { mix(edit digest, byte) }
  for grid in reception.recommend() { mix(edit digest, u64(grid.bits_per_point())) }
  for estimate in reception.estimates {
    mix_sample(edit digest, estimate.response)
    mix(edit digest, estimate.noise.bits())
    mix(edit digest, estimate.assured_snr_db().bits())
  }

  digest
}

fn main() {
  var changed = List<Text>()
  for (channels, blocks, expected) in shapes {
    digest = digest_of(channels, blocks)
    if digest != expected {
      changed.push("{channels} channels of {blocks} blocks have the digest {digest}")
    }
  }

  if not changed.is_empty() { fail Broken { rule: changed.join("; ") } }
}
