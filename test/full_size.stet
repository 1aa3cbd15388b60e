// Runs a frame of 2.4 million samples through the built package, with every grid in its plan.

import random
import softbits { BadBurst, Grid, Plan }
import softbits/simulator { Channel }
import ./support/broken { Broken }

fn main() {
  var rng = random.new(1)
  plan = Plan { grids: List.filled_by(256, at => Grid.all[at % Grid.all.size]), blocks: 256 }
  payload = rng.bytes(plan.capacity())

  var samples = plan.transmit(payload)
  size = plan.burst_size()
  for at in 0..plan.grids.size {
    channel = Channel { gain: 10.0.pow(20.0 * rng.float() - 10.0), rotation: 7.0 * rng.float() }
    channel.carry(edit samples[at * size..(at + 1) * size], edit rng)
  }

  reception = plan.receive(samples)
  scores = reception.scores
  if softbits.decide(scores) != payload or scores.any(score => score != 127 and score != -127) {
    fail Broken { rule: "without noise, the payload didn't come back with full confidence" }
  }

  for at, estimate in reception.estimates {
    expected: F64? = if plan.grids[at] is :off { none } else { 60.0 }
    if estimate.data_ratio_db != expected {
      fail Broken { rule: "without noise, channel {at} has the wrong data ratio" }
    }
  }

  // Every channel is assured about 59 dB, which is less than 20 dB above qam1024's range alone.
  settled = plan.grids.map(grid => if grid is :qam1024 { grid } else { :qam4096 })
  if reception.recommend(present: plan.grids, slack_db: 20.0) != settled {
    fail Broken { rule: "with a slack of 20 dB, the wrong channels kept their grids" }
  }

  // Whichever core finds a bad sample first, the earliest in the frame is the one that's reported.
  for at in reverse 0..200 {
    bad = at * (samples.size / 200) + rng.below(10_000)
    samples[bad].re = F32.nan()
    _ = plan.receive(samples) catch BadBurst.not_finite(found) {
      if found == bad { continue }
      fail Broken { rule: "sample {found} was reported, though {bad} comes first" }
    }

    fail Broken { rule: "a frame was accepted, though sample {bad} isn't finite" }
  }
}
