// A whole band at once. A frame has one burst for each channel, one after another, and a payload
// fills the channels in the same order.

import parallel
import ./burst { BadBurst, Burst, all_usable, is_first_unusable }
import ./discount { Discount }
import ./estimate { Estimate }
import ./filler { padded }
import ./grid { Grid, Sample }
import ./layout { block_size, bytes_per_block }
import ./loading { Margin, Slack, default_margin_db, default_slack_db }
import ./mapping { carries, map_bits }
import ./measuring { measure_burst }
import ./scoring { in_range, is_scored }

// What both ends of a link have to agree on: each channel's grid, and how many blocks make a burst.
pub data Plan { grids: List<Grid>, blocks: Size } where blocks >= 1

pub data Reception {
  // One for each bit of the plan's capacity, in the order that the bits were sent.
  scores: List<i8>,

  // One for each channel, including those that are off.
  estimates: List<Estimate>,
}

pub data PayloadTooLarge { size: Size, capacity: Size }

PayloadTooLarge is Shown {
  fn text(self) -> Text { "{@size} bytes don't fit in a frame that holds {@capacity}" }
}

// A plan that was damaged on its way may call for more samples than a Size can count.
pub data WrongFrameSize { size: Size, expected: i128 }

WrongFrameSize is Shown {
  fn text(self) -> Text {
    "a frame has {@size} samples, but its plan calls for {@expected}"
  }
}

// A plan with every channel off, for measuring a band that nothing is known about yet.
pub fn Plan.sounding(channels: Size, blocks: Size) -> Plan {
  require blocks >= 1

  Plan { grids: List.filled(channels, Grid.off), blocks }
}

// How many samples each channel has in a frame.
pub fn Plan.burst_size(self) -> Int { @blocks * block_size }

pub fn Plan.frame_size(self) -> Size { @grids.size * @burst_size() }

// How many bytes a frame carries.
pub fn Plan.capacity(self) -> Size {
  claim result == @bytes_before(@grids.size)

  @blocks * @grids.sum(grid => bytes_per_block(grid))
}

// A core takes about this many blocks at a time, which is some tens of microseconds of work. A
// frame that's no larger stays on the caller's thread.
const blocks_per_batch = 1024

// A frame's channels, in runs that different cores can work on.
type Batches {
  // How many each batch has, though the last may have fewer.
  channels: Size,

  // Where in the payload each batch starts, and then where the last one ends.
  bounds: List<Int>,
}

fn Batches.count(self) -> Size { @bounds.size - 1 }

fn Plan.is_one_batch(self, batch_blocks: Size) -> Bool {
  @frame_size() <= batch_blocks * block_size
}

fn Plan.batches(self, batch_blocks: Size) -> Batches {
  claim result.channels >= 1 and result.bounds.size == @grids.size.ceil_div(result.channels) + 1
  claim every number, bound in result.bounds {
    bound == @bytes_before(min(number * result.channels, @grids.size))
  }

  channels = max(1, batch_blocks / @blocks)
  var bounds: List<Int> = [0], at = 0
  for number in 0..@grids.size.ceil_div(channels) {
    invariant bounds.size == number + 1 and at == bounds[number]
    invariant every done, bound in bounds {
      bound == @bytes_before(min(done * channels, @grids.size))
    }

    grids = @grids.chunk_up_to(number, channels)
    at += @blocks * grids.sum(grid => bytes_per_block(grid))
    bounds.push(at)
  }

  Batches { channels, bounds }
}

// Returns a frame's samples. A payload that's shorter than the capacity is followed by padding,
// which looks random and is the same each time.
pub fn Plan.transmit(self, payload: [u8]) -> List<Sample> fails PayloadTooLarge {
  claim fails == (payload.size > @capacity())
  claim if succeeds {
    @fits(result) and @has_sent(0, @grids.size, padded(payload, @capacity()), result)
  }

  capacity = @capacity()
  if payload.size > capacity { fail PayloadTooLarge { size: payload.size, capacity } }
  if payload.size == capacity { return @transmit_in_batches(payload, blocks_per_batch) }
  @transmit_in_batches(padded(payload, capacity), blocks_per_batch)
}

fn Plan.transmit_in_batches(self, payload: [u8], batch_blocks: Size) -> List<Sample> {
  proved require payload.size == @bytes_before(@grids.size)
  claim @fits(result) and @has_sent(0, @grids.size, payload, result)

  var samples = List.filled(@frame_size(), Sample { re: 0.0, im: 0.0 })
  if @is_one_batch(batch_blocks) {
    @transmit_channels(0, @grids.size, payload, edit samples)
    return samples
  }

  batches = @batches(batch_blocks)
  size = batches.channels * @burst_size()
  parallel.each_index(batches.count(), number => {
    invariant @has_sent(0, min(number * batches.channels, @grids.size), payload, samples)

    first = number * batches.channels
    @transmit_channels(
      first,
      min(first + batches.channels, @grids.size),
      payload[batches.bounds[number]..],
      edit samples.chunk_up_to(number, size),
    )
  })

  samples
}

// Writes the bursts of the channels in `first..end`. `bytes` and `samples` start with theirs.
fn Plan.transmit_channels(self, first: Size, end: Size, bytes: [u8], edit samples: [Sample]) {
  proved require first <= end <= @grids.size,
    @bytes_before(end) - @bytes_before(first) <= bytes.size
  claim @has_sent(first, end, bytes, samples)

  var at = 0
  for number, grid in @grids[first..end] {
    invariant at == @bytes_before(first + number) - @bytes_before(first)
    invariant @has_sent(first, first + number, bytes, samples)

    edit burst = samples.chunk(number, @burst_size())
    next = at + @blocks * bytes_per_block(grid)
    map_bits(first + number, grid, bytes[at..next], edit burst)
    at = next
  }
}

// Measures each channel of a frame, and scores its bits. With `follow_drift`, each channel's drift
// is measured too, and undone.
pub fn Plan.receive(self, samples: [Sample], follow_drift: Bool = false) -> Reception
    fails WrongFrameSize | BadBurst {
  // It refuses just what can't be used, and says why.
  claim succeeds == (@fits(samples) and all_usable(samples))
  claim if not @fits(samples) { fails WrongFrameSize }
  claim if @fits(samples) and fails { fails :not_finite(at) and is_first_unusable(samples, at) }

  // There's a score for each bit and an estimate for each channel, and no score is out of range.
  claim if succeeds {
    result.scores.size == 8 * @capacity() and result.estimates.size == @grids.size
  }

  claim if succeeds { in_range(result.scores) }
  claim if succeeds { @has_received(samples, follow_drift, result) }

  @receive_in_batches(samples, follow_drift, blocks_per_batch)
}

fn Plan.receive_in_batches(
  self,
  samples: [Sample],
  follow_drift: Bool,
  batch_blocks: Size,
) -> Reception fails WrongFrameSize | BadBurst {
  claim if not @fits(samples) { fails WrongFrameSize }
  claim if @fits(samples) and fails { fails :not_finite(at) and is_first_unusable(samples, at) }
  claim if succeeds {
    all_usable(samples) and @has_received(samples, follow_drift, result)
  }

  expected = i128(@grids.size) * @burst_size()
  if samples.size != expected { fail WrongFrameSize { size: samples.size, expected } }

  if @is_one_batch(batch_blocks) {
    var scores = List.filled(8 * @capacity(), i8(0))
    estimates = @receive_channels(0, @grids.size, samples, follow_drift, edit scores).estimates()
    return Reception { scores, estimates }
  }

  batches = @batches(batch_blocks)
  bounds = batches.bounds.map(bytes => 8 * bytes)
  var scores = List.filled(bounds[batches.count()], i8(0))
  outcomes = parallel.map_parts(edit scores, bounds, (number, edit part) => {
    invariant if all_usable(samples) {
      in_range(scores[..bounds[number]])
        and @has_scored(
          0,
          min(number * batches.channels, @grids.size),
          samples,
          follow_drift,
          scores[..bounds[number]],
        )
    }

    first = number * batches.channels
    @receive_channels(
      first,
      min(first + batches.channels, @grids.size),
      samples,
      follow_drift,
      edit part,
    )
  })

  prove every number, outcome in outcomes {
    @is_outcome(
      number * batches.channels,
      min((number + 1) * batches.channels, @grids.size),
      samples,
      follow_drift,
      outcome,
    )
  }

  // If several batches have a bad sample, the first is the one that's reported.
  var estimates = List<Estimate>()
  estimates.reserve_exact(@grids.size)
  for number, outcome in take outcomes {
    invariant estimates.size == min(number * batches.channels, @grids.size)
    invariant every i in 0..estimates.size * (36 * @blocks) { samples[i].is_usable() }
    invariant @has_measured(0, estimates.size, samples, follow_drift, estimates)

    estimates.append(outcome.estimates())
  }

  Reception { scores, estimates }
}

// What became of some channels. It's a value and not a failure, since nothing can be proved of a
// parallel loop whose passes fail.
type Outcome = measured(List<Estimate>) | not_finite(Size)

fn Outcome.estimates(take self) -> List<Estimate> fails BadBurst {
  match take self {
    :measured(estimates) => estimates
    :not_finite(at) => fail BadBurst.not_finite(at)
  }
}

spec fn Plan.is_outcome(
  self,
  first: Int,
  end: Int,
  samples: [Sample],
  follow_drift: Bool,
  outcome: Outcome,
) -> Bool {
  spec from = first * (36 * @blocks)
  spec to = end * (36 * @blocks)
  0 <= from <= to <= samples.size and match outcome {
    :measured(estimates) => @has_measured(first, end, samples, follow_drift, estimates)
      and every i in from..to { samples[i].is_usable() }
    :not_finite(at) => from <= at < to
      and not samples[at].is_usable()
      and every i in from..at { samples[i].is_usable() }
  }
}

// Receives the channels in `first..end` of a whole frame. `scores` is just theirs.
fn Plan.receive_channels(
  self,
  first: Size,
  end: Size,
  samples: [Sample],
  follow_drift: Bool,
  edit scores: [i8],
) -> Outcome {
  proved require first <= end <= @grids.size, @fits(samples)
  proved require scores.size == 8 * (@bytes_before(end) - @bytes_before(first))
  claim @is_outcome(first, end, samples, follow_drift, result)
  claim if result is :measured(_) {
    in_range(scores) and @has_scored(first, end, samples, follow_drift, scores)
  }

  size = @burst_size()
  var estimates = List<Estimate>(), at = 0
  estimates.reserve_exact(end - first)
  for channel in first..end {
    invariant at == 8 * (@bytes_before(channel) - @bytes_before(first))
    invariant every i in first * size..channel * size { samples[i].is_usable() }
    invariant at <= scores.size and in_range(scores[..at])
    invariant @has_scored(first, channel, samples, follow_drift, scores[..at])

    burst = Burst.new(channel, samples.chunk(channel, size)) catch problem {
      :not_finite(offset) = problem else never
      return :not_finite(channel * size + offset)
    }

    estimate = burst.measure(@grids[channel], follow_drift)
    count = burst.bit_count(@grids[channel])
    burst.score(@grids[channel], estimate, edit scores[at..at + count])
    estimates.push(estimate)
    at += count
  }

  :measured(estimates)
}

// Returns a grid for each channel, for the next plan. Given the present grids, a channel keeps its
// own while it's above that grid's range by less than the slack. A move down never waits.
pub fn Reception.recommend(
  self,
  margin_db: Margin = default_margin_db,
  present: [Grid]? = none,
  slack_db: Slack = default_slack_db,
) -> List<Grid> {
  require if present is some(grids) { grids.size == @estimates.size }
  claim never panics
  claim result.size == @estimates.size
  claim if present is none or slack_db == 0.0 {
    every channel, grid in result { loading.is_densest_met(grid, @estimates[channel], margin_db) }
  }

  claim if present is some(grids) {
    every channel, grid in result {
      loading.is_advice(grid, @estimates[channel], margin_db, grids[channel], slack_db)
    }
  }

  // The slack never eats into the margin.
  claim every channel, grid in result {
    grid is :off or loading.meets_margin(@estimates[channel], grid, margin_db)
  }

  claim every channel, grid in result {
    if @estimates[channel].is_silent() { grid is :off }
  } by {
    loading.silence_is_off(@estimates[channel], grid, margin_db)
  }

  ratios = @lower_ratios_db()
  grids = present else return ratios.map(ratio_db => loading.densest_grid(ratio_db, margin_db))
  List.filled_by(ratios.size, channel => {
    loading.settled_grid(ratios[channel], margin_db, grids[channel], slack_db)
  })
}

// Returns the ratio that each channel's advice goes by.
fn Reception.lower_ratios_db(self) -> List<F64> {
  claim result.size == @estimates.size
  claim every channel, estimate in @estimates {
    identical(
      result[channel],
      loading.lower_ratio_db(estimate.assured_snr_db(), estimate.data_ratio_db),
    )
  }

  first = @estimates.first() else return []

  // A caller may have put together estimates from bursts of different lengths.
  if @estimates.any(estimate => estimate.test_points != first.test_points) {
    return @estimates.map(
      estimate => loading.lower_ratio_db(estimate.assured_snr_db(), estimate.data_ratio_db)
    )
  }

  // Even in a frame that was followed, a silent channel has no drift.
  steady = Discount.new(first.test_points, with_drift: false)
  has_drift = @estimates.any(estimate => estimate.drift is not none)
  followed = if has_drift { Discount.new(first.test_points, with_drift: true) } else { steady }

  // As one loop, these two steps and the choice of grids take five times as long.
  var ratios = @estimates.map(estimate => {
    estimate.assured_snr_db_by(if estimate.drift is none { steady } else { followed })
  })

  for channel, estimate in @estimates {
    ratios[channel] = loading.lower_ratio_db(ratios[channel], estimate.data_ratio_db)
  }

  ratios
}

// How many bytes of a frame come before a channel's.
pub spec fn Plan.bytes_before(self, channel: Int) -> Int {
  require 0 <= channel <= @grids.size

  @blocks * @grids[..channel].sum(grid => 8 * grid.bits_per_axis)
}

pub spec fn Plan.fits(self, samples: [Sample]) -> Bool {
  samples.size == @grids.size * (36 * @blocks)
}

// Each channel in `first..end` has a burst that carries its share of the bytes. Both lists start
// with those of the channel `first`.
pub spec fn Plan.has_sent(self, first: Int, end: Int, bytes: [u8], samples: [Sample]) -> Bool {
  0 <= first <= end <= @grids.size
    and (end - first) * (36 * @blocks) <= samples.size
    and every channel in first..end {
      spec from = @bytes_before(channel) - @bytes_before(first)
      spec to = @bytes_before(channel + 1) - @bytes_before(first)
      0 <= from <= to <= bytes.size
        and carries(
          channel,
          @grids[channel],
          samples.chunk(channel - first, 36 * @blocks),
          bytes[from..to],
        )
    }
}

// Each channel was measured from its own burst, and its bits were scored by that measurement.
pub spec fn Plan.has_received(
  self,
  samples: [Sample],
  follow_drift: Bool,
  reception: Reception,
) -> Bool {
  @fits(samples)
    and reception.scores.size == 8 * @bytes_before(@grids.size)
    and in_range(reception.scores)
    and @has_measured(0, @grids.size, samples, follow_drift, reception.estimates)
    and @has_scored(0, @grids.size, samples, follow_drift, reception.scores)
}

// In these two, `estimates` and `scores` start with those of the channel `first`.
pub spec fn Plan.has_measured(
  self,
  first: Int,
  end: Int,
  samples: [Sample],
  follow_drift: Bool,
  estimates: [Estimate],
) -> Bool {
  0 <= first <= end <= @grids.size
    and @fits(samples)
    and estimates.size == end - first
    and every channel in first..end {
      spec burst = samples.chunk(channel, 36 * @blocks)
      identical(
        estimates[channel - first],
        measure_burst(channel, @grids[channel], burst, follow_drift),
      )
    }
}

pub spec fn Plan.has_scored(
  self,
  first: Int,
  end: Int,
  samples: [Sample],
  follow_drift: Bool,
  scores: [i8],
) -> Bool {
  0 <= first <= end <= @grids.size and @fits(samples) and every channel in first..end {
    spec grid = @grids[channel]
    spec burst = samples.chunk(channel, 36 * @blocks)
    spec from = 8 * (@bytes_before(channel) - @bytes_before(first))
    spec to = 8 * (@bytes_before(channel + 1) - @bytes_before(first))
    0 <= from <= to <= scores.size
      and is_scored(
        grid,
        measure_burst(channel, grid, burst, follow_drift),
        burst,
        scores[from..to],
      )
  }
}
