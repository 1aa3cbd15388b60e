// Runs noisy frames of many shapes through the built package, with its vectors and threads, and
// checks that no answer has changed, to the last bit.

import random
import softbits { Grid, Plan, Reception, Sample }
import softbits/simulator { Channel }
import ./support/broken { Broken }
import ./support/signals { any_drift }

// Each shape's channels and blocks, and two digests. The first is of the answers that untuned.tests
// gives, with the data ratio of plain.tests. No model gives the last bits of a data ratio, or of
// what's measured when following, so the second is just a record of the package's own.
const shapes: List<(Size, Size, u64, u64)> = [
  (0, 1, 1, 1),
  (1, 1, 463757868883130766, 11530498720568860386),
  (7, 3, 5247335999509671226, 4996634993898962156),
  (256, 64, 18140518144281769503, 17013116964864879679),
  (1024, 16, 9538167016137951062, 11727273350949307486),
  (9001, 1, 1693912089364567705, 15120669990865204795),
  (333, 7, 9261691519845622399, 6699021865405330964),
  (5, 3001, 14142547400499986245, 15962797568419010465),
]

fn mix(edit digest: u64, number: u64) {
  digest = (digest.rotate_left(23) ^ number) *% 0x9e37_79b9_7f4a_7c15
}

fn mix_sample(edit digest: u64, sample: Sample) {
  mix(edit digest, (u64(sample.re.bits()) << 32) | u64(sample.im.bits()))
}

// Mixes in the answers that have a model when the receiver doesn't follow drift.
fn mix_answers(edit digest: u64, reception: Reception) {
  for score in reception.scores { mix(edit digest, u64.wrap(score)) }
  for byte in softbits.decide(reception.scores) { mix(edit digest, byte) }
  for grid in reception.recommend() { mix(edit digest, u64(grid.bits_per_point())) }
  for estimate in reception.estimates {
    mix_sample(edit digest, estimate.response)
    mix(edit digest, estimate.noise.bits())
    mix(edit digest, estimate.assured_snr_db().bits())
  }
}

fn mix_other_answers(edit digest: u64, plan: Plan, reception: Reception) {
  for grid in reception.recommend(present: plan.grids) {
    mix(edit digest, u64(grid.bits_per_point()))
  }

  for estimate in reception.estimates {
    mix(edit digest, (estimate.data_ratio_db else F64.nan()).bits())
    mix(edit digest, (estimate.drift else F64.nan()).bits())
  }
}

fn digests_of(channels: Size, blocks: Size) -> (u64, u64) {
  var rng = random.new(channels), digest = u64(1)
  plan = Plan { grids: List.filled_by(channels, _ => Grid.all[rng.below(Grid.all.size)]), blocks }
  var samples = plan.transmit(rng.bytes(plan.capacity() - plan.capacity() / 9))
  for sample in samples { mix_sample(edit digest, sample) }

  for at, grid in plan.grids {
    snr_db = max(grid.needed_snr_db, 0.0) + 20.0 * rng.float() - 6.0
    channel = Channel.with_snr(snr_db, 10.0.pow(20.0 * rng.float() - 15.0), 7.0 * rng.float())
    channel.carry(edit samples.chunk(at, plan.burst_size()), edit rng)
  }

  // A few samples are crackles, of any size.
  for _ in 0..samples.size / 5000 {
    samples[rng.below(samples.size)].im = F32(10.0.pow(76.0 * rng.float() - 38.0))
  }

  steady = plan.receive(samples)
  mix_answers(edit digest, steady)
  modeled = digest
  mix_other_answers(edit digest, plan, steady)

  for at in 0..channels {
    Channel { drift: any_drift(edit rng) }.carry(
      edit samples.chunk(at, plan.burst_size()),
      edit rng,
    )
  }

  followed = plan.receive(samples, follow_drift: true)
  mix_answers(edit digest, followed)
  mix_other_answers(edit digest, plan, followed)
  (modeled, digest)
}

fn main() {
  var changed = List<Text>()
  for (channels, blocks, modeled, recorded) in shapes {
    digests = digests_of(channels, blocks)
    if digests != (modeled, recorded) {
      changed.push("{channels} channels of {blocks} blocks have the digests {digests}")
    }
  }

  if not changed.is_empty() { fail Broken { rule: changed.join("; ") } }
}
