// The square grids that bits are sent on, and the complex samples that carry their points.

// One complex baseband sample: `re` is the in-phase part, and `im` the quadrature part.
pub data Sample { re: F32, im: F32 }

pub fn Sample.power(self) -> F64 { F64(@re) * F64(@re) + F64(@im) * F64(@im) }

pub spec fn Sample.is_usable(self) -> Bool { @re.is_finite() and @im.is_finite() }

// A grid is named for its number of points. Along each axis they lie at ±1, ±3, ±5 and so on, in
// what this package calls grid units. A channel that's `off` carries none of the payload.
//
// `needed_snr_db` is the ratio of signal to noise at which at most 1 bit in 1,000 comes back wrong,
// before any error correction. It's rounded up to a tenth of a decibel.
pub table Grid | bits_per_axis: Int | needed_snr_db: F64 {
  off          | 0                  | -F64.infinity()
  qam4         | 1                  | 9.8
  qam16        | 2                  | 16.6
  qam64        | 3                  | 22.6
  qam256       | 4                  | 28.5
  qam1024      | 5                  | 34.3
  qam4096      | 6                  | 40.2
}

pub fn Grid.bits_per_point(self) -> Size { 2 * @bits_per_axis }

// The mean power of the grid's points, in grid units. Dividing by it gives every grid the same
// power on the air as the test points have.
internal fn Grid.mean_power(self) -> F64 { 2.0 * F64((1 << @bits_per_point()) - 1) / 3.0 }

// The points along an axis are numbered from the lowest, and this is where one lies in grid units.
pub spec fn position_of(bits: Int, point: Int) -> Int {
  require 0 <= bits

  2 * point + 1 - (1 << bits)
}

// Whether the label of a point along an axis has a 1 at this depth, where 0 is the coarsest. Labels
// are the textbook Gray code, inverted.
pub spec fn label_has_one(bits: Int, point: Int, depth: Int) -> Bool {
  0 <= depth < bits <= 6
    and 0 <= point < 64
    and not has_bit(u64(point ^ (point >> 1)), bits - 1 - depth)
}
