import random
import ./deciding { decide }
import ./helpers { Grids, any_channel, arrivals, data_grids, zero }
import ./loading { Margin, default_margin_db }
import ./simulator { Channel }
import ./untuned

type Blocks = Int where 1 <= it <= 6

test "without noise, a payload comes back under any plan" (grids: Grids, seed: u32) {
  var rng = random.new(seed)
  follow_drift = each(false, true)
  plan = Plan { grids, blocks: (if follow_drift { 2 } else { 1 }) + rng.below(9) }
  channels = grids.map(_ => any_channel(-35.0, 73.0, follow_drift, edit rng))

  payload = rng.bytes(plan.capacity())
  reception = plan.receive(arrivals(plan, payload, channels, edit rng), follow_drift)
  expect decide(reception.scores) == payload
  expect reception.estimates.size == grids.size

  // Channels that are off have their drift measured too.
  for at, estimate in reception.estimates {
    expect (estimate.drift is not none) == follow_drift
    expect (estimate.drift else 0.0).is_near(channels[at].drift, 1e-7)
  }
}

test "a short payload is followed by padding, and a long one is refused" {
  plan = Plan { grids: [:qam4, :off, :qam16], blocks: 1 }
  expect plan.capacity() == 24 and plan.frame_size() == 108

  // These are SplitMix64's first three words from a seed of 0.
  var expected = List<u8>()
  for word in [u64(0xe220_a839_7b1d_cdaf), 0x6e78_9e6a_a1b9_65f4, 0x06c4_5d18_8009_454f] {
    expected.put_le64(word)
  }

  expect decide(plan.receive(plan.transmit([7, 8])).scores) == [7, 8] + expected[2..]
  expect plan.transmit(List.filled(25, u8(0))) fails PayloadTooLarge { size: 25, capacity: 24 }
}

test "a frame of the wrong size, or with a bad sample, is refused" {
  (plan, follow_drift) = (Plan { grids: [:qam4, :off], blocks: each(1, 64) }, each(false, true))
  var samples = plan.transmit([])
  for size in [0, 36, samples.size - 1, samples.size + 1] {
    expect plan.receive(List.filled(size, zero), follow_drift) fails WrongFrameSize(e)
      and e.expected == 72 * plan.blocks
  }

  bad = each(F32.nan(), F32.infinity())
  samples[50] = each(Sample { re: bad, im: 0.0 }, Sample { re: 0.0, im: bad })
  expect plan.receive(samples, follow_drift) fails :not_finite(50)
}

fn refusal<E: Shown>(call: fn() fails E) -> Text {
  call() catch problem { return "{problem}" }
  "it wasn't refused"
}

test "a refusal says what was wrong" {
  plan = Plan { grids: [:qam4], blocks: 1 }
  expect refusal(() => { _ = plan.transmit("nine byte") })
    == "9 bytes don't fit in a frame that holds 8"

  var samples = plan.transmit("8 bytes.")
  expect refusal(() => { _ = plan.receive(samples[..35]) })
    == "a frame has 35 samples, but its plan calls for 36"
  expect refusal(() => { _ = Burst.new(0, samples[..35]) })
    == "a burst is one or more blocks of 36 samples, not 35"

  samples[20].re = F32.nan()
  expect refusal(() => { _ = plan.receive(samples) }) == "sample 20 isn't finite"
}

test "what a channel sends when it's off doesn't depend on the plan or the payload" {
  sounding = Plan.sounding(2, 3).transmit([])
  loaded = Plan { grids: [:qam64, :off, :qam4], blocks: 5 }.transmit("rain at noon")
  expect sounding.size == 2 * 108 and sounding[108..] == loaded[180..180 + 108]
}

test "a plan that calls for more samples than any frame can have refuses a frame" {
  plan = Plan { grids: List.filled(256, Grid.qam4), blocks: 1 << 44 }
  expect plan.receive(List.filled(36, zero)) fails WrongFrameSize { size: 36, .. }
}

test "under any plan, a frame is received or refused by its size" (grids: Grids, seed: u32) {
  var rng = random.new(seed)
  for width in 0..=56 {
    plan = Plan { grids, blocks: 1 + rng.below(1 << width) }
    needed = i128(grids.size) * 36 * plan.blocks
    for size in [0, 36, 36 * grids.size] {
      samples = List.filled(size, zero)
      if size == needed {
        expect plan.receive(samples).estimates.size == grids.size
      } else {
        expect plan.receive(samples) fails WrongFrameSize(e) and e.expected == needed
      }
    }
  }
}

test "any finite samples give scores in range" (grid: Grid, parts: List<F32>) {
  finite = parts.filter(part => part.is_finite()) + [0.0]
  samples = List.filled_by(72, at => {
    Sample { re: finite[2 * at % finite.size], im: finite[(2 * at + 1) % finite.size] }
  })

  reception = Plan { grids: [grid], blocks: 2 }.receive(samples, follow_drift: each(false, true))
  expect reception.scores.all(score => score >= -127)
  expect not reception.estimates[0].assured_snr_db().is_nan()
}

test "at the ratio that a grid needs, about 1 bit in 1,000 is wrong, and the scores know it" {
  set_time_limit(120s)
  grid = each(data_grids)
  plan = Plan { grids: [grid], blocks: 3000 / grid.bits_per_axis }
  var rng = random.new(grid.bits_per_axis)
  payload = rng.bytes(plan.capacity())
  channel = Channel.with_snr(grid.needed_snr_db, 0.05, -2.0)
  scores = plan.receive(arrivals(plan, payload, [channel], edit rng)).scores

  // There are 192,000 bits, and the count of wrong ones has a standard deviation of 14.
  var wrong = 0, foreseen = 0.0
  for at, byte in decide(scores) { wrong += (byte ^ payload[at]).count_ones() }
  for score in scores { foreseen += 1.0 / (1.0 + (F64(score).abs() / 4.0).exp()) }
  expect 140 <= wrong <= 240
  expect 140.0 <= foreseen <= 240.0
}

test "README.md's example" {
  var rng = random.new(1)
  channels = [8.0, 23.0, 38.0].map(snr_db => Channel.with_snr(snr_db, gain: 0.1, rotation: 2.0))
  sounding = Plan.sounding(channels: 3, blocks: 64)
  grids = sounding.receive(arrivals(sounding, [], channels, edit rng)).recommend()
  plan = Plan { grids, blocks: 64 }
  expect grids == [:off, :qam16, :qam256] and plan.capacity() == 3072

  scores = plan.receive(arrivals(plan, "rain at noon", channels, edit rng)).scores
  expect decide(scores)[..12] == "rain at noon".bytes
}

test "a channel that turns during a burst is measured as noisy" {
  plan = Plan.sounding(1, 64)
  var samples = plan.transmit([]), rng = random.new(1)
  for at in 0..samples.size {
    Channel { rotation: 0.2 * F64(at) / F64(samples.size) }.carry(
      edit samples[at..at + 1],
      edit rng,
    )
  }

  expect plan.receive(samples).recommend() == [:qam16]
}

// Checks every answer about a frame that has arrived.
fn expect_untuned_reception(plan: Plan, samples: [Sample], margin_db: Margin) {
  reception = plan.receive(samples)
  recommended = reception.recommend(margin_db)
  var scores = List<i8>()
  for at, grid in plan.grids {
    burst = samples.chunk(at, plan.burst_size())
    (found, expected) = (reception.estimates[at], untuned.measure(at, burst))
    expect found.response.re.bits() == expected.response.re.bits()
    expect found.response.im.bits() == expected.response.im.bits()
    expect found.noise == expected.noise and found.test_points == expected.test_points
    expect found.assured_snr_db() == untuned.assured_snr_db(expected)
    lower_db = min(untuned.assured_snr_db(expected), found.data_ratio_db else F64.infinity())
    expect recommended[at] == loading.densest_grid(lower_db, margin_db)
    scores.extend(untuned.scores(grid, expected, burst))
  }

  expect reception.scores == scores
}

test "a frame is sent as the untuned code sends it" (grids: Grids, blocks: Blocks, seed: u32) {
  var rng = random.new(seed)
  plan = Plan { grids, blocks }
  payload =
    rng.bytes(if rng.chance(0.5) { plan.capacity() } else { rng.below(plan.capacity() + 1) })

  bytes = payload + untuned.random_bytes(0, plan.capacity())[payload.size..]
  var expected = List<Sample>(), at = 0
  for channel, grid in grids {
    expected.extend(untuned.burst(channel, grid, bytes[at..], blocks))
    at += blocks * bytes_per_block(grid)
  }

  expect plan.transmit(payload).map(s => (s.re.bits(), s.im.bits()))
    == expected.map(s => (s.re.bits(), s.im.bits()))
}

test "a noisy frame gets the untuned code's answers" (grids: Grids, blocks: Blocks, seed: u32) {
  var rng = random.new(seed)
  plan = Plan { grids, blocks }

  // Most channels are near the ratio that their grid needs, where scores are the most varied.
  channels = grids.map(grid => {
    near = grid is not :off and rng.chance(0.7)
    snr_db = if near {
      grid.needed_snr_db + 15.0 * rng.float() - 5.0
    } else {
      140.0 * rng.float() - 70.0
    }

    Channel.with_snr(snr_db, 10.0.pow(78.0 * rng.float() - 45.0), 7.0 * rng.float())
  })

  samples = arrivals(plan, rng.bytes(plan.capacity()), channels, edit rng)
  expect_untuned_reception(plan, samples, 20.0 * rng.float() - 10.0)
}

test "wild samples get the untuned code's answers" (grid: Grid, parts: List<F32>, seed: u32) {
  var rng = random.new(seed)
  plan = Plan { grids: [grid], blocks: 5 }
  channel = Channel.with_snr(70.0 * rng.float(), 10.0.pow(60.0 * rng.float() - 40.0), rng.float())
  var samples = arrivals(plan, rng.bytes(plan.capacity()), [channel], edit rng)
  for part in parts.filter(part => part.is_finite()) {
    edit sample = samples[rng.below(samples.size)]
    if rng.chance(0.5) { sample.re = part } else { sample.im = part }
  }

  expect_untuned_reception(plan, samples, default_margin_db)
}

test "batches of any size give the answers of one batch" (grids: Grids, blocks: Blocks, seed: u32) {
  var rng = random.new(seed)
  plan = Plan { grids, blocks }
  batch_blocks = rng.below(20) + 1
  payload = rng.bytes(plan.capacity())
  expect plan.transmit_in_batches(payload, batch_blocks) == plan.transmit(payload)

  samples = arrivals(plan, payload, grids.map(_ => Channel.with_snr(50.0 * rng.float())), edit rng)
  for follow_drift in [false, true] {
    expect plan.receive_in_batches(samples, follow_drift, batch_blocks)
      == plan.receive(samples, follow_drift)
  }
}

test "of bad samples in several batches, the first is reported" {
  plan = Plan { grids: [:qam4, :off, :off, :qam64, :qam16], blocks: 2 }
  first = each(0, 71, 72, 150, 287, 358)
  var samples = plan.transmit([])
  for at in first..samples.size by 50 { samples[at].im = F32.infinity() }
  expect plan.receive_in_batches(samples, each(false, true), each(1, 4, 6)) fails :not_finite(found)
    and found == first
}
