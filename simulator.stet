// A simulated radio channel, for trying the package without a radio.

pub module

import random
import ./grid

pub type Sample = grid.Sample

// A channel scales each sample by `gain`, turns it by `rotation` radians, and adds Gaussian noise
// whose mean power is `noise`. Each sample is turned `drift` radians more than the one before.
pub data Channel { gain: F64 = 1.0, rotation: F64 = 0.0, noise: F64 = 0.0, drift: F64 = 0.0 }
  where noise >= 0.0

// Returns a channel with this ratio of signal to noise, in decibels. With no gain it has no noise,
// whatever the ratio.
pub fn Channel.with_snr(
  snr_db: F64,
  gain: F64 = 1.0,
  rotation: F64 = 0.0,
  drift: F64 = 0.0,
) -> Channel {
  power = gain * gain
  Channel {
    gain,
    rotation,
    noise: if power == 0.0 { 0.0 } else { power / 10.0.pow(snr_db / 10.0) },
    drift,
  }
}

// Changes the samples that were sent into those that arrive. The drift counts from the first.
pub fn Channel.carry(self, edit samples: [Sample], edit rng: random.Rng) {
  steady = @response(@rotation)
  spread = (@noise / 2.0).sqrt()
  for at, edit sample in samples {
    (re, im) = if @drift == 0.0 { steady } else { @response(@rotation + F64(at) * @drift) }
    (nudge_re, nudge_im) = rng.normal32_pair()
    sample = Sample {
      re: F32(F64(sample.re) * re - F64(sample.im) * im + spread * F64(nudge_re)),
      im: F32(F64(sample.re) * im + F64(sample.im) * re + spread * F64(nudge_im)),
    }
  }
}

fn Channel.response(self, angle: F64) -> (F64, F64) { (@gain * angle.cos(), @gain * angle.sin()) }
