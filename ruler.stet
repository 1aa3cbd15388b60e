// A quick, rough measure of where a block's samples are, which can tell that all of them are well
// clear of the boundaries between the grid's points.
//
// Each axis is marked in ticks, from the grid's lower edge. The cell around a point is 2 grid units
// wide, and has 256 ticks. So a reading's high byte is its cell, and its low byte is where it is in
// that cell.

part proofs/ruler

import masks
import ./grid { Grid, Sample, position_of }
import ./layout { coordinates, data_points_per_block }

const ticks_per_unit = 128

// Readings are in F32. If both of a sample's are on the grid, rounding has moved them by under a
// hundredth of a tick, and this allows for much more. If a product overflows, or a sample isn't
// finite, the reading is at one end of the ruler, which is never clear. That case is only tested,
// and proofs/ruler.stet proves that the slack is enough for samples up to 50 times the gain.
const slack_ticks = 0.25

pub type Ruler {
  // These turn a sample into ticks from the center.
  along: F32,
  across: F32,
  center: F32,
  last_cell: u8,

  // How many ticks at each end of a cell are too near its boundary.
  border: u8,
}

// `scale` times the conjugate of `response` turns a sample into grid units, and `clearance` is how
// many of those it has to be from every boundary.
pub inline fn Ruler.new(grid: Grid, response: Sample, scale: F64, clearance: F32) -> Ruler {
  cells = 1 << grid.bits_per_axis
  Ruler {
    along: F32(ticks_per_unit * scale * F64(response.re)),
    across: F32(ticks_per_unit * scale * F64(response.im)),
    center: F32(ticks_per_unit * cells),
    last_cell: u8(cells - 1),
    border: u8((ticks_per_unit * clearance + slack_ticks).ceil().to_int_clamped(1, ticks_per_unit)),
  }
}

// Returns the Gray code of each coordinate's cell, with all of the `re` parts first. It's none if
// any of them is off the grid, or might be too near a boundary.
pub inline fn Ruler.labels_if_clear(self, points: [Sample]) -> [u8; coordinates]? {
  require points.size == data_points_per_block
  claim if result is some(labels) {
    every k in 0..64 { @is_clear(@reading(points[k % 32], k < 32), labels[k]) }
  }

  var readings = [F32(0); coordinates]
  for k in 0..data_points_per_block {
    invariant every j in 0..64 {
      if j % 32 < k { identical(readings[j], @reading(points[j % 32], j < 32)) }
    }

    (re, im) = (points[k].re, points[k].im)
    readings[k] = re.mul_add(@along, im.mul_add(@across, @center))
    readings[data_points_per_block + k] = im.mul_add(@along, re.mul_add(-@across, @center))
  }

  var ticks = [u16(0); coordinates], cells = [u8(0); coordinates], within = [u8(0); coordinates]
  for k in 0..coordinates { ticks[k] = u16(readings[k].to_int_clamped(0, 0xffff)) }
  for k in 0..coordinates { cells[k] = u8(ticks[k] >> 8) }
  for k in 0..coordinates { within[k] = u8(ticks[k] & 0xff) }

  unclear = masks.bitmask_x64(k => (min(within[k], ~within[k]) < @border) | (cells[k] > @last_cell))
  if unclear != 0 { return none }

  var labels = [u8(0); coordinates]
  for k in 0..coordinates { labels[k] = cells[k] ^ (cells[k] >> 1) }
  labels
}

pub spec fn Ruler.reading(self, sample: Sample, is_re: Bool) -> F32 {
  if is_re {
    return sample.re.mul_add(@along, sample.im.mul_add(@across, @center))
  }

  sample.im.mul_add(@along, sample.re.mul_add(-@across, @center))
}

pub spec fn cell_at(reading: F32) -> Int { reading.to_int_clamped(0, 0xffff) / 256 }

// A reading is on the grid and outside the borders, in the cell that has this Gray code.
pub spec fn Ruler.is_clear(self, reading: F32, label: u8) -> Bool {
  spec cell = cell_at(reading)
  spec within = reading.to_int_clamped(0, 0xffff) % 256
  cell <= @last_cell and @border <= within <= 255 - @border and label == cell ^ (cell >> 1)
}
