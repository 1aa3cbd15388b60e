// A whole band at once. A frame has one burst for each channel, one after another, and a payload
// fills the channels in the same order.

part frame/batches, frame/receiving, frame/sending

import parallel
import ./burst { BadBurst, Burst, all_usable, is_first_unusable }
import ./estimate { Estimate }
import ./filler { padded }
import ./grid { Grid, Sample }
import ./layout { block_size, bytes_per_block }
import ./mapping { carries, map_bits }
import ./measuring { measure_burst }
import ./reception { Reception }
import ./scoring { in_range, is_scored }

// What both ends of a link have to agree on: each channel's grid, and how many blocks make a burst.
pub data Plan { grids: List<Grid>, blocks: Size } where blocks >= 1

// A plan with every channel off, for measuring a band that nothing is known about yet.
pub fn Plan.sounding(channels: Size, blocks: Size) -> Plan {
  require blocks >= 1

  Plan { grids: List.filled(channels, Grid.off), blocks }
}

// How many samples each channel has in a frame.
pub fn Plan.burst_size(self) -> Int { @blocks * block_size }

pub fn Plan.frame_size(self) -> Size { @grids.size * @burst_size() }

// How many bytes a frame carries.
pub fn Plan.capacity(self) -> Size {
  claim result == @bytes_before(@grids.size)

  @blocks * @grids.sum(grid => bytes_per_block(grid))
}

// How many bytes of a frame come before a channel's.
pub spec fn Plan.bytes_before(self, channel: Int) -> Int {
  require 0 <= channel <= @grids.size

  @blocks * @grids[..channel].sum(grid => 8 * grid.bits_per_axis)
}

pub spec fn Plan.fits(self, samples: [Sample]) -> Bool {
  samples.size == @grids.size * (36 * @blocks)
}
