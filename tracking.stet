// Works out where a drifting burst's data points are on their grid.

import ./complex { Complex }
import ./grid { Grid, Sample }
import ./layout { block_size, coordinates, data_points_per_block, test_points_per_block }
import ./nearest { block_response }

// Where a block's data points are, in grid units: all of their `re` parts, and then their `im`. No
// finite samples can overflow them.
pub type Places = [F64; coordinates]

// It starts at a burst's first block.
pub type Tracker {
  // Turning the block's first sample back by this would put it in grid units.
  start: Complex,
  per_block: Complex,

  // How much further each data point is turned than the first sample of its block.
  along: [F64; data_points_per_block],
  across: [F64; data_points_per_block],
}

pub inline fn Tracker.new(grid: Grid, response: Sample, drift: F64) -> Tracker {
  claim result.is_at(grid, response, drift, 0)

  var along = [0.0; data_points_per_block], across = [0.0; data_points_per_block]
  for k in 0..data_points_per_block {
    invariant are_turns(along, across, drift, k)

    turn = Complex.turn(F64(test_points_per_block + k) * drift)
    (along[k], across[k]) = (turn.re, turn.im)
  }

  start = Complex.of(response).scaled(grid.mean_power().sqrt() / response.power())
  Tracker { start, per_block: Complex.turn(F64(block_size) * drift), along, across }
}

// Undoes the gain, rotation and drift of a block's data points, and moves on to the next block.
// Over a million blocks, rounding turns them by less than a billionth of a radian.
pub inline fn Tracker.place_next(edit self, points: [Sample]) -> Places {
  require points.size == data_points_per_block
  claim identical(self, Tracker { ..old self, start: (old @start).times(@per_block) })
  claim every k in 0..64 { identical(result[k], (old self).place(points, k)) }

  var places: Places = [0.0; coordinates]
  for k in 0..data_points_per_block {
    place =
      Complex.of(points[k]).turned_back(@start.times(Complex { re: @along[k], im: @across[k] }))
    (places[k], places[data_points_per_block + k]) = (place.re, place.im)
  }

  @start = @start.times(@per_block)
  places
}

// One of a block's coordinates, as `place_next` works it out.
pub spec fn Tracker.place(self, points: [Sample], k: Int) -> F64 {
  require points.size == 32, 0 <= k < 64

  spec turn = Complex { re: @along[k % 32], im: @across[k % 32] }
  spec place = Complex.of(points[k % 32]).turned_back(@start.times(turn))
  if k < 32 { place.re } else { place.im }
}

// It follows this channel, and has come to this block.
pub spec fn Tracker.is_at(self, grid: Grid, response: Sample, drift: F64, block: Int) -> Bool {
  identical(@start, block_response(grid, response, drift, block))
    and identical(@per_block, Complex.turn(36.0 * drift))
    and are_turns(@along, @across, drift, 32)
}

spec fn are_turns(along: [F64; 32], across: [F64; 32], drift: F64, done: Int) -> Bool {
  done <= 32 and every k in 0..done {
    identical(Complex { re: along[k], im: across[k] }, Complex.turn(F64(4 + k) * drift))
  }
}
