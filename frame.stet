// A whole band at once. A frame has one burst for each channel, one after another, and a payload
// fills the channels in the same order.

import parallel
import ./burst { BadBurst, Burst }
import ./estimate { Discount, Estimate }
import ./grid { Grid, Sample }
import ./layout { block_size, bytes_per_block }
import ./loading { Margin, default_margin_db }
import ./mapping { map_bits, put_test_points }

// What both ends of a link have to agree on: each channel's grid, and how many blocks make a burst.
pub data Plan { grids: List<Grid>, blocks: Size } where blocks >= 1

pub data Reception {
  // One for each bit of the plan's capacity, in the order that the bits were sent.
  scores: List<i8>,

  // One for each channel, including those that are off.
  estimates: List<Estimate>,
}

pub data PayloadTooLarge { size: Size, capacity: Size }

PayloadTooLarge is Shown {
  fn text(self) -> Text { "{@size} bytes don't fit in a frame that holds {@capacity}" }
}

pub data WrongFrameSize { size: Size, expected: Size }

WrongFrameSize is Shown {
  fn text(self) -> Text {
    "a frame has {@size} samples, but its plan calls for {@expected}"
  }
}

// A plan with every channel off, for measuring a band that nothing is known about yet.
pub fn Plan.sounding(channels: Size, blocks: Size) -> Plan {
  require blocks >= 1

  Plan { grids: List.filled(channels, Grid.off), blocks }
}

// How many samples each channel has in a frame.
pub fn Plan.burst_size(self) -> Size { @blocks * block_size }

pub fn Plan.frame_size(self) -> Size { @grids.size * @burst_size() }

// How many bytes a frame carries.
pub fn Plan.capacity(self) -> Size { @blocks * @grids.sum(grid => bytes_per_block(grid)) }

// A core takes about this many blocks at a time, which is some tens of microseconds of work. A
// frame that's no larger stays on the caller's thread.
const blocks_per_batch = 1024

// A frame's channels, in runs that different cores can work on.
type Batches {
  // How many each batch has, though the last may have fewer.
  channels: Size,

  // Where in the payload each batch starts, and then where the last one ends.
  bounds: List<Int>,
}

fn Batches.count(self) -> Size { @bounds.size - 1 }

fn Plan.is_one_batch(self, batch_blocks: Size) -> Bool {
  @frame_size() <= batch_blocks * block_size
}

fn Plan.batches(self, batch_blocks: Size) -> Batches {
  channels = max(1, batch_blocks / @blocks)
  var bounds: List<Int> = [0], at = 0
  for grids in @grids.chunks(channels) {
    at += @blocks * grids.sum(grid => bytes_per_block(grid))
    bounds.push(at)
  }

  Batches { channels, bounds }
}

// Returns a frame's samples. A payload that's shorter than the capacity is followed by zeros.
pub fn Plan.transmit(self, payload: [u8]) -> List<Sample> fails PayloadTooLarge {
  claim fails == (payload.size > @capacity())

  capacity = @capacity()
  if payload.size > capacity { fail PayloadTooLarge { size: payload.size, capacity } }
  if payload.size == capacity { return @transmit_in_batches(payload, blocks_per_batch) }

  var padded = List.filled(capacity, u8(0))
  padded[..payload.size].copy_from(payload)
  @transmit_in_batches(padded, blocks_per_batch)
}

// The payload has to fill the frame exactly.
fn Plan.transmit_in_batches(self, payload: [u8], batch_blocks: Size) -> List<Sample> {
  var samples = List.filled(@frame_size(), Sample { re: 0.0, im: 0.0 })
  if @is_one_batch(batch_blocks) {
    @transmit_channels(@grids, payload, edit samples)
    return samples
  }

  batches = @batches(batch_blocks)
  size = batches.channels * @burst_size()
  parallel.each_index(batches.count(), number => {
    grids = @grids.chunk_up_to(number, batches.channels)
    @transmit_channels(
      grids,
      payload[batches.bounds[number]..],
      edit samples.chunk_up_to(number, size),
    )
  })

  samples
}

// Writes some channels' bursts over zeros, from the first of the bytes.
fn Plan.transmit_channels(self, grids: [Grid], bytes: [u8], edit samples: [Sample]) {
  var at = 0
  for channel, grid in grids {
    edit burst = samples.chunk(channel, @burst_size())
    end = at + @blocks * bytes_per_block(grid)
    if grid is :off {
      put_test_points(edit burst)
    } else {
      map_bits(grid, bytes[at..end], edit burst)
    }

    at = end
  }
}

// Measures each channel of a frame, and scores its bits.
pub fn Plan.receive(self, samples: [Sample]) -> Reception fails WrongFrameSize | BadBurst {
  @receive_in_batches(samples, blocks_per_batch)
}

fn Plan.receive_in_batches(self, samples: [Sample], batch_blocks: Size) -> Reception
    fails WrongFrameSize | BadBurst {
  expected = @frame_size()
  if samples.size != expected { fail WrongFrameSize { size: samples.size, expected } }

  if @is_one_batch(batch_blocks) {
    var scores = List.filled(8 * @capacity(), i8(0))
    estimates = @receive_channels(0, @grids.size, samples, edit scores)
    return Reception { scores, estimates }
  }

  // If several batches fail, this fails as the first of them did.
  batches = @batches(batch_blocks)
  bounds = batches.bounds.map(bytes => 8 * bytes)
  var scores = List.filled(bounds[batches.count()], i8(0))
  estimates = parallel.map_parts(edit scores, bounds, (number, edit part) => {
    first = number * batches.channels
    @receive_channels(first, min(first + batches.channels, @grids.size), samples, edit part)
  })

  Reception { scores, estimates: estimates.flatten() }
}

// Receives the channels in `first..end` of a whole frame. `scores` is just theirs.
fn Plan.receive_channels(
  self,
  first: Size,
  end: Size,
  samples: [Sample],
  edit scores: [i8],
) -> List<Estimate> fails BadBurst {
  size = @burst_size()
  var estimates = List<Estimate>(), at = 0
  estimates.reserve_exact(end - first)
  for channel in first..end {
    burst = Burst.new(samples.chunk(channel, size)) catch :not_finite(offset) {
      fail BadBurst.not_finite(channel * size + offset)
    }

    estimate = burst.measure()
    count = burst.bit_count(@grids[channel])
    burst.score(@grids[channel], estimate, edit scores[at..at + count])
    estimates.push(estimate)
    at += count
  }

  estimates
}

// Returns a grid for each channel, for the next plan.
pub fn Reception.recommend(self, margin_db: Margin = default_margin_db) -> List<Grid> {
  claim result.size == @estimates.size
  claim every channel, grid in result {
    loading.is_densest_allowed(grid, @estimates[channel].assured_snr_db(), margin_db)
  }

  claim every channel, grid in result {
    if @estimates[channel].is_silent() { grid is :off }
  } by {
    loading.silence_is_off(@estimates[channel], grid, margin_db)
  }

  first = @estimates.first() else return []

  // A caller may have put together estimates from bursts of different lengths.
  if @estimates.any(estimate => estimate.test_points != first.test_points) {
    return @estimates.map(estimate => loading.recommend(estimate, margin_db))
  }

  discount = Discount.new(first.test_points)
  @estimates.map(estimate => loading.densest_grid(discount.assured_snr_db(estimate), margin_db))
}
