// The trouble that tests put on a burst, and where each kind is hardest to see.

import random
import softbits { Sample }
import ./fourier { Fourier, add_turned, turn_of }

const zero = Sample { re: 0.0, im: 0.0 }

// Returns any drift that has to be followed.
pub fn any_drift(edit rng: random.Rng) -> F64 { 0.08 * rng.float() - 0.04 }

// Returns a burst as it arrives this many samples late, with nothing before it.
pub fn late(burst: [Sample], lateness: Size) -> List<Sample> {
  List.filled(lateness, zero) + burst[..burst.size - lateness]
}

pub fn mirrored(burst: [Sample]) -> List<Sample> { burst.map(conjugate) }

// A leak turns by the difference of the two carriers' frequencies, which is this many circles a
// sample.
pub fn turning(burst: [Sample], circles: F64) -> List<Sample> {
  List.filled_by(burst.size, at => times(burst[at], turn_of(circles * F64(at))))
}

// Returns a signal of size 1 that turns by this many circles a sample.
pub fn tone(samples: Size, circles: F64 = 0.0) -> List<Sample> {
  List.filled_by(samples, at => turn_of(circles * F64(at)))
}

// Returns a channel's own signal, plus an unwanted one that's scaled and turned.
pub fn mixed(own: [Sample], unwanted: [Sample], size: F64, angle: F64 = 0.0) -> List<Sample> {
  by = Sample { re: F32(size * angle.cos()), im: F32(size * angle.sin()) }
  var heard = copy own
  for at, edit sample in heard { add_turned(edit sample, unwanted[at], by) }
  heard
}

// Returns the angle at which an unwanted signal adds most to the measured gain.
pub fn worst_angle(own: [Sample], unwanted: [Sample]) -> F64 {
  parts = likeness(own, unwanted)
  -parts.sum(part => F64(part.im)).atan2(parts.sum(part => F64(part.re)))
}

// Returns a leak at the spacing of the carriers where it looks most like the channel's own signal.
pub fn at_worst_spacing(own: [Sample], leak: [Sample], spacings: Fourier) -> List<Sample> {
  var parts = likeness(own, leak)
  parts.grow_to(spacings.size(), zero)
  worst = spacings.sums(parts).find_max_by(sum => sum.power()) else panic("it has no spacings")
  turning(leak, F64(worst) / F64(spacings.size()))
}

// Returns spacings that are under half a circle apart by the end of a burst of this size.
pub fn spacings_for(burst_size: Size) -> Fourier { Fourier.new(2 << burst_size.bit_width()) }

// Returns what each test point hears of an unwanted signal, divided by what was sent. The data
// points are zeros.
fn likeness(own: [Sample], unwanted: [Sample]) -> List<Sample> {
  List.filled_by(own.size, at => if at % 36 < 4 {
    times(unwanted[at], conjugate(own[at]))
  } else {
    zero
  })
}

fn conjugate(sample: Sample) -> Sample { Sample { ..sample, im: -sample.im } }

fn times(a: Sample, b: Sample) -> Sample {
  var product = zero
  add_turned(edit product, a, b)
  product
}
