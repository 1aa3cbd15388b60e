// Where things are in a burst, which is the run of samples that one channel sends in one frame.
//
// A burst is a series of blocks, each of 4 test points and then 32 data points. A block's bits come
// in words of 32, lowest bit of each byte first, and bit k of every word belongs to data point k.
// Even words steer `re` and odd words `im`, from the coarsest choice to the finest. So a word is a
// whole vector's work, and no bit has to move between lanes.

import ./grid { Grid, Sample }

pub const test_points_per_block = 4
pub const data_points_per_block = 32
pub const block_size = test_points_per_block + data_points_per_block
pub const bytes_per_word = data_points_per_block / 8

// A block's data points have this many coordinates, and a pair of words has a bit for each.
pub const coordinates = 2 * data_points_per_block

pub fn bits_per_block(grid: Grid) -> Size { data_points_per_block * grid.bits_per_point() }

pub fn bytes_per_block(grid: Grid) -> Size { bytes_per_word * grid.bits_per_point() }

// Whether a payload's bit is 1, counting from the lowest bit of its first byte.
pub spec fn is_one(bytes: [u8], at: Int) -> Bool {
  0 <= at < 8 * bytes.size and has_bit(bytes[at / 8], at % 8)
}

// One of a block's coordinates: the `re` parts of its data points come first, and then their `im`.
pub spec fn coordinate(block: [Sample], k: Int) -> F32 {
  require block.size == 36, 0 <= k < 64

  if k < 32 { block[4 + k].re } else { block[4 + k - 32].im }
}

pub inline fn data_points(burst: [Sample], block: Size) -> [Sample] {
  proved require (block + 1) * block_size <= burst.size

  burst[block * block_size + test_points_per_block..(block + 1) * block_size]
}
