// A discrete Fourier transform for the tests. It takes any size, and is fast if the size has only
// small factors.

import math { tau }
import softbits { Sample }

pub type Fourier { turns: List<Sample> }

pub fn Fourier.new(size: Size) -> Fourier {
  Fourier { turns: List.filled_by(size, at => turn_of(F64(at) / F64(size))) }
}

pub fn Fourier.size(self) -> Size { @turns.size }

// Returns, for each k, the sum of each value i turned counterclockwise by i k / size of a circle.
pub fn Fourier.sums(self, values: [Sample]) -> List<Sample> {
  require values.size == @turns.size

  // Each pass joins `factor` transforms of `done` values, which are interleaved, into a longer one.
  size = values.size
  var from = copy values, to = copy values, done = 1
  while done < size {
    var factor = 2
    while size / done % factor != 0 { factor += 1 }
    rest = size / done / factor
    to.fill(Sample { re: 0.0, im: 0.0 })
    for k in 0..done * factor {
      for part in 0..factor {
        (turn, start) = (@turns[k * part * rest % size], (k % done * factor + part) * rest)
        for i in 0..rest { add_turned(edit to[k * rest + i], from[start + i], turn) }
      }
    }

    swap(edit from, edit to)
    done *= factor
  }

  from
}

pub fn turn_of(circles: F64) -> Sample {
  Sample { re: F32((tau * circles).cos()), im: F32((tau * circles).sin()) }
}

pub inline fn add_turned(edit sum: Sample, value: Sample, turn: Sample) {
  sum.re += value.re * turn.re - value.im * turn.im
  sum.im += value.re * turn.im + value.im * turn.re
}

test "the transform gives the plain sums" {
  size = each(1, 2, 7, 12, 48, 64)
  values = List.filled_by(size, at => Sample { re: F32(at * at % 5), im: F32(at % 3) })
  for k, found in Fourier.new(size).sums(values) {
    var sum = Sample { re: 0.0, im: 0.0 }
    for i, value in values { add_turned(edit sum, value, turn_of(F64(i * k) / F64(size))) }
    expect found.re.is_near(sum.re, 1e-4) and found.im.is_near(sum.im, 1e-4)
  }
}
