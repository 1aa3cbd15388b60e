// Tries every channel of a wide band against its neighbors' leaks, each at its worst spacing and
// angle. The test points are fixed, so one unlucky pair would fail in every frame, and drawing
// pairs at random would seldom find it.

import softbits { Burst, Plan, Sample }
import ./support/broken { Broken }
import ./support/signals { at_worst_spacing, late, mixed, spacings_for, worst_angle }

// Whether the channel is assured more than its true ratio. The loudest leak is at qam4's margin,
// when that's -10 dB.
fn wins(channel: Size, own: [Sample], leak: [Sample]) -> Bool {
  angle = worst_angle(own, leak)
  for true_db in [-0.2, 12.8, 43.2] {
    heard = mixed(own, leak, 10.0.pow(-true_db / 20.0), angle)
    for follow_drift in [false, true] {
      if Burst.new(channel, heard).measure(:off, follow_drift).assured_snr_db() > true_db {
        return true
      }
    }
  }

  false
}

fn sweep(channels: Size, blocks: Size, latenesses: [Size]) {
  plan = Plan.sounding(channels, blocks)
  (sent, size) = (plan.transmit([]), plan.burst_size())
  spacings = spacings_for(size)
  for channel in 0..channels {
    own = sent.chunk(channel, size)
    for other in max(channel - 3, 0)..min(channel + 4, channels) {
      if other == channel { continue }
      for lateness in latenesses {
        leak = at_worst_spacing(own, late(sent.chunk(other, size), lateness), spacings)
        if wins(channel, own, leak) {
          culprit = "a leak of {other} that's {lateness} late"
          fail Broken { rule: "in {blocks} blocks, channel {channel} gains from {culprit}" }
        }
      }
    }
  }
}

fn main() {
  // A leak hides best where most of its test points land on the channel's.
  sweep(1024, 32, [0, 1, 35, 36])
  sweep(128, 64, [0, 1, 35, 36])
  sweep(32, 256, [0, 1, 35, 36])
  sweep(16, 32, List.filled_by(33, at => 2 + at))
}
