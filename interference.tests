// Trouble that's made of the package's own signals, and so might pass for a channel's test points.

import random
import ./estimate { measure_all }
import ./frame { Plan }
import ./grid { Grid, Sample }
import ./helpers { data_grids, random_burst, zero }
import ./layout { bytes_per_block }
import ./loading { recommend }
import ./simulator { Channel }
import ./test/support/signals {
  any_drift, at_worst_spacing, late, mirrored, mixed, spacings_for, turning, worst_angle,
}

fn advice_with_echo(plan: Plan, size: F64, lateness: Size, follow_drift: Bool) -> List<Grid> {
  var rng = random.new(1)
  sent = plan.transmit(rng.bytes(plan.capacity()))
  plan.receive(mixed(sent, late(sent, lateness), size), follow_drift).recommend()
}

test "a channel whose echo is too loud for any grid stays off" {
  (size, lateness) = each((0.3, 4), (0.25, 2))
  follow_drift = each(false, true)
  var plan = Plan.sounding(1, 64)
  for _ in 0..10 {
    plan = Plan { ..plan, grids: advice_with_echo(plan, size, lateness, follow_drift) }
    expect plan.grids == [:off]
  }
}

test "a sounding sees an echo that's up to a block late" {
  follow_drift = each(false, true)
  expect advice_with_echo(Plan.sounding(1, 256), 0.108, 1, follow_drift) == [:qam4]
  for lateness in 1..=36 {
    expect advice_with_echo(Plan.sounding(1, 64), 0.15, lateness, follow_drift) == [:qam4]
  }
}

test "a sounding sees the mirror image of the channel at the other end of the band" {
  (channels, size, advised) =
    each((2, 0.028, Grid.qam64), (2, 0.25, Grid.off), (16, 0.028, Grid.qam64))
  plan = Plan.sounding(channels, 256)
  (sent, burst_size) = (plan.transmit([]), plan.burst_size())
  var heard = List<Sample>()
  for at in 0..channels {
    image = mirrored(sent.chunk(channels - 1 - at, burst_size))
    heard.extend(mixed(sent.chunk(at, burst_size), image, size))
  }

  expect plan.receive(heard, each(false, true)).recommend() == List.filled(channels, advised)
}

test "a sounding sees a leak that's turning or a block late" {
  (other, follow_drift) = (each(0, 1, 2, 4, 5, 6), each(false, true))
  plan = Plan.sounding(7, 64)
  (sent, size) = (plan.transmit([]), plan.burst_size())
  for (circles, lateness) in [(0.5, 0), (0.25, 0), (-0.25, 0), (0.0, 36), (0.0, 0)] {
    var heard = copy sent
    leak = turning(late(sent.chunk(other, size), lateness), circles)
    heard.chunk(3, size).copy_from(mixed(sent.chunk(3, size), leak, 0.15))

    reception = plan.receive(heard, follow_drift)
    expect reception.recommend()
      == List.filled_by(7, at => if at == 3 { Grid.qam4 } else { :qam4096 })
    if circles == 0.0 and lateness == 0 {
      expect reception.estimates[3].gain().is_near(1.0, 1e-6)
      expect reception.estimates[3].snr_db().is_near(16.46, 0.005)
    }
  }
}

test "a dead channel that hears a turning leak is turned off" {
  var rng = random.new(1)
  plan = Plan { grids: List.filled(3, each(Grid.qam4096, Grid.off)), blocks: 64 }
  (sent, size) = (plan.transmit(rng.bytes(plan.capacity())), plan.burst_size())
  heard = mixed(List.filled(size, zero), turning(sent.chunk(2, size), 0.5), 0.01) + sent[size..]
  reception = plan.receive(heard, each(false, true))
  expect reception.recommend() == [:off, :qam4096, :qam4096]
  expect reception.scores[..reception.scores.size / 3].all(score => score.abs() < 28)
}

// The rest draw their cases, and put the trouble where it looks most like the signal.

data Sender { number: Size, grid: Grid, burst: List<Sample> }

// Most are short, since those have the fewest test points to tell signals apart by.
fn any_blocks(edit rng: random.Rng) -> Size {
  32 + rng.below(if rng.chance(0.7) { 8 } else { 225 })
}

// The channel is off half of the time, and otherwise has a payload of any length.
fn any_sender(number: Size, blocks: Size, edit rng: random.Rng) -> Sender {
  grid = if rng.chance(0.5) { Grid.off } else { data_grids[rng.below(data_grids.size)] }
  payload_size = rng.below(blocks * bytes_per_block(grid) + 1)
  burst = random_burst(grid, blocks, Channel {}, edit rng, number, payload_size)
  Sender { number, grid, burst }
}

// Adds the unwanted signal at the angle where it adds most to the gain, and just loud enough to put
// the channel below some grid's margin. Following or not, the channel mustn't get that grid.
fn expect_seen(own: Sender, unwanted: [Sample], edit rng: random.Rng) {
  (too_dense, margin_db) = (data_grids[rng.below(data_grids.size)], 20.0 * rng.float() - 10.0)
  size = 10.0.pow(-(too_dense.needed_snr_db + margin_db - 0.01) / 20.0)

  follow_drift = rng.chance(0.5)
  drift = if follow_drift { any_drift(edit rng) } else { 0.0 }
  var heard = mixed(own.burst, unwanted, size, worst_angle(own.burst, unwanted))
  Channel { gain: 0.3, rotation: 7.0 * rng.float(), drift }.carry(edit heard, edit rng)

  advised = recommend(measure_all(own.number, own.grid, heard, follow_drift), margin_db)
  expect advised.bits_per_axis < too_dense.bits_per_axis
}

test "no echo that's up to a block late wins a grid that it's too loud for" (seed: u32) {
  var rng = random.new(seed)
  own = any_sender(rng.below(2000), any_blocks(edit rng), edit rng)
  for lateness in [1 + rng.below(3), 4 + rng.below(29), 33 + rng.below(4)] {
    expect_seen(own, late(own.burst, lateness), edit rng)
  }
}

test "no channel's mirror image wins a grid that it's too loud for" (seed: u32) {
  var rng = random.new(seed)
  blocks = each(any_blocks(edit rng), 256)
  own = any_sender(rng.below(2000), blocks, edit rng)
  expect_seen(own, mirrored(own.burst), edit rng)
  for other in [own.number + 1 + rng.below(4), rng.below(2000)] {
    expect_seen(own, mirrored(any_sender(other, blocks, edit rng).burst), edit rng)
  }
}

test "no leak from up to three away wins a grid that it's too loud for, at any spacing" (
  seed: u32,
) {
  var rng = random.new(seed)
  (first, apart, blocks) = (rng.below(2000), 1 + rng.below(3), any_blocks(edit rng))
  pair = [any_sender(first, blocks, edit rng), any_sender(first + apart, blocks, edit rng)]
  (victim, spacings) = (rng.below(2), spacings_for(36 * blocks))
  for lateness in [0, 1 + rng.below(35), 36] {
    leak = late(pair[1 - victim].burst, lateness)
    expect_seen(pair[victim], at_worst_spacing(pair[victim].burst, leak, spacings), edit rng)
  }
}

test "in very long bursts, no tone, echo, leak or mirror image wins a grid either" {
  set_time_limit(120s)
  var rng = random.new(each(1, 2, 3))
  (own, other) = (any_sender(7, 2048, edit rng), any_sender(8, 2048, edit rng).burst)
  (tone, spacings) = (other.map(_ => Sample { re: 1.0, im: 0.0 }), spacings_for(other.size))
  for unwanted in [tone, other] {
    expect_seen(own, at_worst_spacing(own.burst, unwanted, spacings), edit rng)
  }

  for unwanted in [late(own.burst, 1), late(own.burst, 36), mirrored(other)] {
    expect_seen(own, unwanted, edit rng)
  }
}
