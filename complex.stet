// Complex numbers in F64, for following drift. Turning a sample in F32 could move its score by more
// than a step, or overflow.

import ./grid { Sample }

pub data Complex { re: F64 = 0.0, im: F64 = 0.0 }

pub inline fn Complex.of(sample: Sample) -> Complex {
  Complex { re: F64(sample.re), im: F64(sample.im) }
}

// Turning the largest samples can take one of their parts beyond what an F32 holds.
pub inline fn Complex.nearest_sample(self) -> Sample {
  most = F64(F32.max_value())
  Sample { re: F32(@re.clamp(-most, most)), im: F32(@im.clamp(-most, most)) }
}

// Multiplying by this turns a number counterclockwise by `angle` radians.
pub inline fn Complex.turn(angle: F64) -> Complex { Complex { re: angle.cos(), im: angle.sin() } }

pub inline fn Complex.plus(self, other: Complex) -> Complex {
  Complex { re: @re + other.re, im: @im + other.im }
}

pub inline fn Complex.scaled(self, by: F64) -> Complex { Complex { re: @re * by, im: @im * by } }

pub inline fn Complex.times(self, other: Complex) -> Complex {
  Complex { re: @re.mul_add(other.re, @im * -other.im), im: @re.mul_add(other.im, @im * other.re) }
}

// Multiplies by the conjugate of `other`, which undoes its angle.
pub inline fn Complex.turned_back(self, other: Complex) -> Complex {
  Complex { re: @re.mul_add(other.re, @im * other.im), im: @im.mul_add(other.re, @re * -other.im) }
}

pub inline fn Complex.power(self) -> F64 { @re * @re + @im * @im }

pub inline fn Complex.angle(self) -> F64 { @im.atan2(@re) }
