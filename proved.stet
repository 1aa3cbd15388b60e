// Without noise, every bit comes back. This joins the claims of the transmitter and the receiver.
// And on the air, channels that are near each other can be told apart.

part proofs/leaks, proofs/round_trip

import ./deciding { are_signs_of, decide }
import ./estimate { Estimate }
import ./filler { padded }
import ./frame { Plan }
import ./grid { Grid, Sample, label_has_one, position_of }
import ./layout { coordinate, is_one }
import ./mapping { block_carries, carries, has_test_points, is_labeled, on_air }
import ./measuring { measure_burst, power_is_near }
import ./nearest {
  has_plain_scores, in_grid_units, is_covered, is_nearest_with, is_plain_score, is_within_a_step,
  sharpness_of, squares_apart,
}
import ./noiseless {
  is_arrival_of, is_close, is_near, is_ordinary, is_true_to, response_shown, size_of,
  test_points_agree,
}
import ./reception { Reception }
import ./scoring { is_scored }
import ./test_points { Pattern }

// A burst has arrived with a steady gain and rotation, and no noise. The first test point shows
// what they are. Each part may be off by 1e-4 of that, which is far more than rounding.
pub spec fn is_noiseless(sent: [Sample], heard: [Sample]) -> Bool {
  36 <= heard.size <= 36_000_000
    and sent.size == heard.size
    and is_ordinary(response_shown(heard[0], sent[0]))
    and every i in 0..heard.size {
      is_arrival_of(heard[i], sent[i], response_shown(heard[0], sent[0]), 1e-4)
    }
}

// Each channel has its own gain and rotation, and one that's off may hear anything.
pub spec fn is_noiseless_frame(plan: Plan, sent: [Sample], heard: [Sample]) -> Bool {
  spec size = 36 * plan.blocks
  plan.fits(sent) and plan.fits(heard) and every channel, on in plan.grids {
    on is :off
      or is_noiseless(
        sent[channel * size..(channel + 1) * size],
        heard[channel * size..(channel + 1) * size],
      )
  }
}

// Under any plan, a payload comes back exactly, followed by its padding.
pub proof fn payload_comes_back(plan: Plan, payload: [u8], heard: [Sample]) {
  claim if plan.transmit(payload) returns sent
      and is_noiseless_frame(plan, sent, heard)
      and plan.receive(heard) returns reception
      and decide(reception.scores) returns bytes {
    bytes[..payload.size] == payload and bytes == padded(payload, plan.capacity())
  }

  if plan.transmit(payload) returns sent
      and is_noiseless_frame(plan, sent, heard)
      and plan.receive(heard) returns reception
      and decide(reception.scores) returns bytes {
    spec carried = padded(payload, plan.capacity())
    channels_come_back(plan, carried, sent, heard, reception, plan.grids.size)
    same_bytes(bytes, carried)
  }
}

// `carries` is what `map_bits` claims, and `is_scored` what `Burst.score` does.
pub proof fn burst_comes_back(
  channel: Size,
  on: Grid,
  bytes: [u8],
  sent: [Sample],
  heard: [Sample],
  scores: [i8],
) {
  require is_noiseless(sent, heard),
    carries(channel, on, sent, bytes),
    is_scored(on, measure_burst(channel, on, heard), heard, scores)
  claim scores.size == 8 * bytes.size
    and every at in 0..scores.size { (scores[at] < 0) == is_one(bytes, at) }

  spec measured = measure_burst(channel, on, heard)

  // The test points agree, so the measurement finds the channel.
  prove test_points_agree(channel, heard)
    and is_true_to(measured, response_shown(heard[0], sent[0]))

  spec bits = on.bits_per_axis
  prove every at in 0..scores.size { (scores[at] < 0) == is_one(bytes, at) } by {
    bit_comes_back(
      channel,
      on,
      measured,
      bytes,
      sent,
      heard,
      scores,
      at / (64 * bits),
      at % (64 * bits) / 64,
      at % 64,
    )
  }
}

// The gain that's measured is the mean of what's heard times the conjugate of what was sent. If
// those products add up to 0 for two sets of test points, neither adds to the other's gain.
pub spec fn are_orthogonal(a: [Sample], b: [Sample]) -> Bool {
  require a.size == 4, b.size == 4

  along(a[0], b[0]) + along(a[1], b[1]) + along(a[2], b[2]) + along(a[3], b[3]) == 0.0
    and across(a[0], b[0]) + across(a[1], b[1]) + across(a[2], b[2]) + across(a[3], b[3]) == 0.0
}

pub spec fn along(a: Sample, b: Sample) -> F32 { a.re * b.re + a.im * b.im }

pub spec fn across(a: Sample, b: Sample) -> F32 { a.im * b.re - a.re * b.im }

// In every block of a frame, channels up to three apart send orthogonal test points.
pub proof fn near_channels_are_told_apart(
  plan: Plan,
  payload: [u8],
  channel: Size,
  other: Size,
  block: Size,
) {
  require channel < plan.grids.size, other < plan.grids.size, block < plan.blocks
  require 1 <= (channel - other).abs() <= 3

  spec here = channel * (36 * plan.blocks) + 36 * block
  spec there = other * (36 * plan.blocks) + 36 * block
  claim if plan.transmit(payload) returns sent {
    are_orthogonal(sent[here..here + 4], sent[there..there + 4])
  }

  if plan.transmit(payload) returns sent {
    spec carried = padded(payload, plan.capacity())
    sends_its_pattern(plan, carried, sent, channel, block)
    sends_its_pattern(plan, carried, sent, other, block)

    // The two send different chirps, and any two chirps are orthogonal.
    chirps_differ(channel, other, block)
    chirps_are_orthogonal(Pattern.of(channel, block), Pattern.of(other, block))
  }
}
