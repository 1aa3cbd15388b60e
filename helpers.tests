import random
import ./filler { padded }
import ./frame { Plan }
import ./grid { Grid, Sample }
import ./layout { block_size, bytes_per_block }
import ./mapping { map_bits }
import ./simulator { Channel }
import ./softbits { Burst, recommend }
import ./test/support/signals { any_drift, mixed, tone }

pub type Grids = List<Grid> where it.size <= 12

pub const zero = Sample { re: 0.0, im: 0.0 }
pub const data_grids: List<Grid> = [:qam4, :qam16, :qam64, :qam256, :qam1024, :qam4096]

// Returns a burst for channel 0.
pub fn burst_of(grid: Grid, bytes: [u8]) -> List<Sample> {
  var burst = List.filled(bytes.size / bytes_per_block(grid) * block_size, zero)
  map_bits(0, grid, bytes, edit burst)
  burst
}

// Returns a channel without noise that has any rotation, and a gain in this range of decades.
pub fn any_channel(
  lowest_decade: F64,
  decades: F64,
  drifts: Bool,
  edit rng: random.Rng,
) -> Channel {
  Channel {
    gain: 10.0.pow(lowest_decade + decades * rng.float()),
    rotation: 7.0 * rng.float(),
    drift: if drifts { any_drift(edit rng) } else { 0.0 },
  }
}

// Returns a burst of random bytes, as it arrives over the channel that has this number. A payload
// that doesn't fill it is padded.
pub fn random_burst(
  grid: Grid,
  blocks: Size,
  channel: Channel,
  edit rng: random.Rng,
  number: Size = 0,
  payload_size: Size? = none,
) -> List<Sample> {
  capacity = blocks * bytes_per_block(grid)
  var burst = List.filled(blocks * block_size, zero)
  map_bits(number, grid, padded(rng.bytes(payload_size else capacity), capacity), edit burst)
  channel.carry(edit burst, edit rng)
  burst
}

// The same for a channel that's off.
pub fn sounding(
  channel: Channel,
  blocks: Size,
  edit rng: random.Rng,
  number: Size = 0,
) -> List<Sample> {
  random_burst(:off, blocks, channel, edit rng, number)
}

// Returns a frame as it arrives, with each burst carried by its own channel.
pub fn arrivals(
  plan: Plan,
  payload: [u8],
  channels: [Channel],
  edit rng: random.Rng,
) -> List<Sample> {
  var samples = plan.transmit(payload)
  size = plan.burst_size()
  for at, channel in channels {
    channel.carry(edit samples[at * size..(at + 1) * size], edit rng)
  }

  samples
}

// Returns what was sent at each test point, and the damaged sample at each data point.
pub fn sparing_test_points(sent: [Sample], damaged: [Sample]) -> List<Sample> {
  List.filled_by(sent.size, at => if at % 36 < 4 { sent[at] } else { damaged[at] })
}

// Returns a burst with an offset added to the `re` of its data points.
pub fn with_offset(burst: [Sample], offset: F64) -> List<Sample> {
  sparing_test_points(burst, mixed(burst, tone(burst.size), offset))
}

// Returns how sure the receiver is of each bit that it got wrong.
pub fn wrong_scores(payload: [u8], scores: [i8]) -> List<u8> {
  var wrong = List<u8>()
  for at, score in scores {
    if (score < 0) != ((payload[at / 8] >> (at % 8)) & 1 == 1) { wrong.push(score.abs()) }
  }

  wrong
}

// Given each channel's number and grid, the calls for one channel receive what a frame's do.
pub fn expect_same_by_channel(plan: Plan, heard: [Sample], follow_drift: Bool) {
  reception = plan.receive(heard, follow_drift)
  var at = 0
  for channel, grid in plan.grids {
    burst = Burst.new(channel, heard.chunk(channel, plan.burst_size()))
    estimate = burst.measure(grid, follow_drift)
    expect estimate == reception.estimates[channel]
    expect recommend(estimate) == reception.recommend()[channel]

    var scores = List.filled(burst.bit_count(grid), i8(0))
    burst.score(grid, estimate, edit scores)
    expect scores == reception.scores[at..at + scores.size]
    at += scores.size
  }

  expect at == reception.scores.size
}
