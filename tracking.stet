// Works out where a drifting burst's data points are on their grid.

import ./complex { Complex }
import ./grid { Grid, Sample }
import ./layout { block_size, coordinates, data_points_per_block, test_points_per_block }

// Where a block's data points are, in grid units: all of their `re` parts, and then their `im`. No
// finite samples can overflow them.
pub type Places = [F64; coordinates]

pub type Tracker {
  drift: F64,

  // What turns the first sample into grid units, when it's turned back by this.
  first: Complex,

  // How much further each data point is turned than the first sample of its block.
  along: [F64; data_points_per_block],
  across: [F64; data_points_per_block],
}

pub inline fn Tracker.new(grid: Grid, response: Sample, drift: F64) -> Tracker {
  var along = [0.0; data_points_per_block], across = [0.0; data_points_per_block]
  for k in 0..data_points_per_block {
    turn = Complex.turn(F64(test_points_per_block + k) * drift)
    (along[k], across[k]) = (turn.re, turn.im)
  }

  first = Complex.of(response).scaled(grid.mean_power().sqrt() / response.power())
  Tracker { drift, first, along, across }
}

// Undoes the gain, rotation and drift of one block's data points.
pub inline fn Tracker.places(self, burst: [Sample], block: Size) -> Places {
  proved require (block + 1) * block_size <= burst.size

  points = burst[block * block_size + test_points_per_block..(block + 1) * block_size]
  start = @first.times(Complex.turn(F64(block * block_size) * @drift))
  var places: Places = [0.0; coordinates]
  for k in 0..data_points_per_block {
    place =
      Complex.of(points[k]).turned_back(start.times(Complex { re: @along[k], im: @across[k] }))
    (places[k], places[data_points_per_block + k]) = (place.re, place.im)
  }

  places
}
