// A whole band at once. A frame has one burst for each channel, one after another, and a payload
// fills the channels in the same order.

import hint
import ./burst { BadBurst, Burst }
import ./estimate { Discount, Estimate }
import ./grid { Grid, Sample }
import ./layout { block_size, bytes_per_block }
import ./loading { Margin, default_margin_db }
import ./mapping { map_bits, put_test_points }

// What both ends of a link have to agree on: each channel's grid, and how many blocks make a burst.
pub data Plan { grids: List<Grid>, blocks: Size } where blocks >= 1

pub data Reception {
  // One for each bit of the plan's capacity, in the order that the bits were sent.
  scores: List<i8>,

  // One for each channel, including those that are off.
  estimates: List<Estimate>,
}

pub data PayloadTooLarge { size: Size, capacity: Size }

PayloadTooLarge is Shown {
  fn text(self) -> Text { "{@size} bytes don't fit in a frame that holds {@capacity}" }
}

pub data WrongFrameSize { size: Size, expected: Size }

WrongFrameSize is Shown {
  fn text(self) -> Text {
    "a frame has {@size} samples, but its plan calls for {@expected}"
  }
}

// A plan with every channel off, for measuring a band that nothing is known about yet.
pub fn Plan.sounding(channels: Size, blocks: Size) -> Plan {
  require blocks >= 1

  Plan { grids: List.filled(channels, Grid.off), blocks }
}

// How many samples each channel has in a frame.
pub fn Plan.burst_size(self) -> Size { @blocks * block_size }

pub fn Plan.frame_size(self) -> Size { @grids.size * @burst_size() }

// How many bytes a frame carries.
pub fn Plan.capacity(self) -> Size { @blocks * @grids.sum(grid => bytes_per_block(grid)) }

// Returns a frame's samples. A payload that's shorter than the capacity is followed by zeros.
pub fn Plan.transmit(self, payload: [u8]) -> List<Sample> fails PayloadTooLarge {
  claim fails == (payload.size > @capacity())

  capacity = @capacity()
  if payload.size > capacity { fail PayloadTooLarge { size: payload.size, capacity } }
  if payload.size == capacity { return @map_payload(payload) }

  var padded = List.filled(capacity, u8(0))
  padded[..payload.size].copy_from(payload)
  @map_payload(padded)
}

// The payload has to fill the frame exactly.
fn Plan.map_payload(self, payload: [u8]) -> List<Sample> {
  var samples = List.filled(@frame_size(), Sample { re: 0.0, im: 0.0 }), at = 0
  for channel, grid in @grids {
    edit burst = samples.chunk(channel, @burst_size())
    end = at + @blocks * bytes_per_block(grid)
    if grid is :off {
      put_test_points(edit burst)
    } else {
      map_bits(grid, payload[at..end], edit burst)
    }

    at = end
  }

  samples
}

// Measures each channel of a frame, and scores its bits.
pub fn Plan.receive(self, samples: [Sample]) -> Reception fails WrongFrameSize | BadBurst {
  expected = @frame_size()
  if samples.size != expected { fail WrongFrameSize { size: samples.size, expected } }

  size = @burst_size()
  var scores = List.filled(8 * @capacity(), i8(0)), estimates = List<Estimate>(), at = 0
  for channel, grid in @grids {
    start = channel * size
    burst = Burst.new(samples[start..start + size]) catch :not_finite(offset) {
      fail BadBurst.not_finite(start + offset)
    }

    estimate = burst.measure()
    end = at + burst.bit_count(grid)
    burst.score(grid, estimate, edit scores[at..end])
    estimates.push(estimate)
    at = end
  }

  Reception { scores, estimates }
}

// Returns a grid for each channel, for the next plan.
pub fn Reception.recommend(self, margin_db: Margin = default_margin_db) -> List<Grid> {
  claim result.size == @estimates.size
  claim every channel, grid in result {
    loading.is_densest_allowed(grid, @estimates[channel].assured_snr_db(), margin_db)
  }

  var discount = Discount.new((@estimates.first() else return []).test_points), grids = List<Grid>()
  grids.reserve_exact(@estimates.size)
  for estimate in @estimates {
    // A caller may have put together estimates from bursts of different lengths.
    if estimate.test_points != discount.test_points {
      hint.cold_path()
      discount = Discount.new(estimate.test_points)
    }

    grids.push(loading.densest_grid(discount.assured_snr_db(estimate), margin_db))
  }

  grids
}
