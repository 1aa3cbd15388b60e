// Where things are in a burst, which is the run of samples that one channel sends in one frame.
//
// A burst is a series of blocks, each of 4 test points and then 32 data points. A block's bits come
// in words of 32, lowest bit of each byte first, and bit k of every word belongs to data point k.
// Even words steer `re` and odd words `im`, from the coarsest choice to the finest. So a word is a
// whole vector's work, and no bit has to move between lanes.

import ./filler { quarter_turns }
import ./grid { Grid, Sample }

pub const test_points_per_block = 4
pub const data_points_per_block = 32
pub const block_size = test_points_per_block + data_points_per_block
pub const bytes_per_word = data_points_per_block / 8

// A block's data points have this many coordinates, and a pair of words has a bit for each.
pub const coordinates = 2 * data_points_per_block

pub fn bits_per_block(grid: Grid) -> Size { data_points_per_block * grid.bits_per_point() }

pub fn bytes_per_block(grid: Grid) -> Size { bytes_per_word * grid.bits_per_point() }

// Whether a payload's bit is 1, counting from the lowest bit of its first byte.
pub spec fn is_one(bytes: [u8], at: Int) -> Bool {
  0 <= at < 8 * bytes.size and has_bit(bytes[at / 8], at % 8)
}

// One of a block's coordinates: the `re` parts of its data points come first, and then their `im`.
pub spec fn coordinate(block: [Sample], k: Int) -> F32 {
  require block.size == 36, 0 <= k < 64

  if k < 32 { block[4 + k].re } else { block[4 + k - 32].im }
}

// A test point is one of these, each a quarter turn counterclockwise from the last.
const compass = [
  Sample { re: 1.0, im: 0.0 },
  Sample { re: 0.0, im: 1.0 },
  Sample { re: -1.0, im: 0.0 },
  Sample { re: 0.0, im: -1.0 },
]

// A block's test points are one of these rows, given as places on the compass.
//
// Whatever resembles the test points is measured as gain and not as noise. A burst may be just one
// block, so each row is a chirp, which matches at most half of the power of a steady tone or an
// offset. Each row also has two points on each axis, so it doesn't match its mirror image at all.
// Nor does any row match another, so channels that send different ones can't pass for each other.
// Turning a whole row changes none of that.
const rows = [[0, 2, 3, 3], [0, 3, 1, 2], [0, 0, 3, 1], [0, 1, 1, 0]]

// Each row, with each of its four turns.
const patterns = List.filled_by(4 * rows.size, pattern => {
  var points = [compass[0]; test_points_per_block]
  for k, place in rows[pattern / 4] { points[k] = compass[(place + pattern) % 4] }
  points
})

pub const pattern_count = patterns.size

// Which row each of four channels in a run sends, for each of a cycle of blocks.
//
// A leak that turns at the right rate looks like another row, which always differs from its own in
// one of three ways. So any two channels send each pair of different rows once in a cycle, and a
// leak matches in at most a third of the blocks. In this order, so does one that's a block late.
const deals = [
  [0, 1, 2, 3],
  [1, 2, 0, 3],
  [3, 1, 0, 2],
  [3, 2, 1, 0],
  [3, 0, 2, 1],
  [2, 0, 1, 3],
  [2, 3, 0, 1],
  [2, 1, 3, 0],
  [0, 2, 3, 1],
  [1, 0, 3, 2],
  [0, 3, 1, 2],
  [1, 3, 2, 0],
]

// A channel's row is never that of a channel up to three away. Its turn is random, so the blocks
// in which it matches another's don't add up, and a band's test points peak as random data would.
pub inline fn pattern_of(channel: Size, block: Size) -> Size {
  claim result < 16

  4 * deals[block % deals.size][channel % 4] + quarter_turns(channel, block)
}

pub inline fn test_points(pattern: Size) -> [Sample; test_points_per_block] { patterns[pattern] }
