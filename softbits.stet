// Sends bits as points on square grids, and turns the noisy samples that arrive back into bits with
// confidence scores.

pub module

import ./grid
import ./layout

pub type Grid = grid.Grid
pub type Sample = grid.Sample

// A burst is a whole number of blocks, each of this many samples.
pub const block_size = layout.block_size
