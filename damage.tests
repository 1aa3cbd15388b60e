// Channels that damage the data points and spare the test points.

import random
import ./frame { Plan, Reception }
import ./grid { Grid, Sample }
import ./helpers { wrong_scores }
import ./untuned

data Trial { heard: List<Sample>, reception: Reception, wrong_bits: Int }

// Sends 64 blocks of random bytes on one channel, which makes each sample what `damage` returns for
// it and its index.
fn send(grid: Grid, damage: fn(Sample, Int) -> Sample) -> Trial {
  var rng = random.new(1)
  plan = Plan { grids: [grid], blocks: 64 }
  payload = rng.bytes(plan.capacity())
  sent = plan.transmit(payload)
  heard = List.filled_by(sent.size, at => damage(sent[at], at))
  reception = plan.receive(heard)
  Trial { heard, reception, wrong_bits: wrong_scores(payload, reception.scores).size }
}

fn limited(sample: Sample, most: F64) -> Sample {
  scale = min(most / sample.power().sqrt(), 1.0)
  Sample { re: F32(F64(sample.re) * scale), im: F32(F64(sample.im) * scale) }
}

fn rounded(sample: Sample, step: F32) -> Sample {
  Sample { re: (sample.re / step).round() * step, im: (sample.im / step).round() * step }
}

test "an amplifier that clips a grid's outer points moves the channel down" {
  dense = send(:qam256, (sample, _) => limited(sample, 1.2))
  expect dense.wrong_bits > 0
  expect dense.reception.scores
    == untuned.scores(:qam256, untuned.measure(0, dense.heard), dense.heard)
  expect dense.reception.recommend() == [:qam64]

  sparse = send(:qam16, (sample, _) => limited(sample, 1.2))
  expect sparse.wrong_bits == 0
  expect sparse.reception.recommend() == [:qam16]
}

test "coarsely rounded samples move the channel down" {
  trial = send(:qam4096, (sample, _) => rounded(sample, 0.125))
  expect trial.reception.recommend() == [:qam256]
}

test "an offset on the data points limits the grid, though the test points measure 60 dB" {
  (offset, advised) = each((0.0, Grid.qam4096), (0.1, Grid.qam16), (0.11, Grid.qam4))
  trial = send(:qam4, (sample, at) => {
    if at % 36 < 4 { sample } else { Sample { ..sample, re: sample.re + F32(offset) } }
  })

  expect trial.wrong_bits == 0
  expect trial.reception.estimates[0].snr_db().is_near(60.0, 1e-9)
  expect trial.reception.recommend() == [advised]
}
