// Advice for a caller who gives the grids now in use.

import random
import sim
import tasks
import ./frame { Plan }
import ./grid { Grid, Sample }
import ./helpers { Grids, arrivals, with_offset, zero }
import ./plain
import ./reception { Reception }
import ./simulator { Channel }
import ./softbits { Estimate, recommend }
import ./test/support/signals { mixed }

// Returns a full frame without noise, with each channel's offset added to the `re` of its data
// points.
fn with_offsets(plan: Plan, offsets: [F64]) -> List<Sample> {
  var rng = random.new(1)
  var heard = List<Sample>()
  sent = plan.transmit(rng.bytes(plan.capacity()))
  for at, offset in offsets {
    heard.extend(with_offset(sent.chunk(at, plan.burst_size()), offset))
  }

  heard
}

fn measured_with(grid: Grid, offset: F64, follow_drift: Bool = false) -> Estimate {
  plan = Plan { grids: [grid], blocks: 64 }
  plan.receive(with_offsets(plan, [offset]), follow_drift).estimates[0]
}

test "a channel that's just above its grid's range keeps it, unless the slack is less" {
  measured = measured_with(:qam16, 0.05)
  expect measured.data_ratio_db is some(ratio_db) and ratio_db.is_near(26.0, 0.05)
  expect recommend(measured) == :qam64
  expect recommend(measured, present: :qam16) == :qam16
  expect recommend(measured, present: :qam16, slack_db: each(0.3, 0.0)) == :qam64
}

test "the present grid is taken at the caller's word" {
  measured = measured_with(:qam16, 0.05)
  expect measured.data_ratio_db is some(ratio_db) and ratio_db.is_near(26.02, 0.01)
  expect recommend(measured, present: each(Grid.qam256, Grid.qam4)) == :qam64
  expect recommend(measured, present: :qam4, slack_db: 6.0) == :qam64
  expect recommend(measured, present: :qam4, slack_db: 7.0) == :qam4
}

test "a channel that has outgrown its grid by the slack moves up, however many grids" {
  (offset, advised) = each((0.07, Grid.qam16), (0.04, Grid.qam64), (0.025, Grid.qam256))
  measured = measured_with(:qam16, offset)
  expect recommend(measured, present: :qam16) == advised
  expect recommend(measured, present: :qam16, slack_db: 8.0) == :qam16
}

test "a grid's range is the one at the caller's margin" {
  measured = measured_with(:qam16, 0.07)
  expect recommend(measured, 0.0) == :qam64
  expect recommend(measured, 0.0, present: :qam16) == :qam16
}

test "a channel that's far below its grid's range moves down, and one on the densest stays" {
  expect recommend(measured_with(:qam64, 0.1), present: :qam64) == :qam16
  expect recommend(measured_with(:qam4096, 0.0), present: :qam4096) == :qam4096
}

// The slack never delays a move down.
test "a channel that's just below its grid's margin moves down, whatever the slack" {
  measured = measured_with(:qam64, 0.056, each(false, true))
  expect measured.data_ratio_db is some(ratio_db) and ratio_db.is_near(25.0, 0.05)
  expect recommend(measured, present: :qam64, slack_db: each(1.5, 100.0)) == :qam16
}

test "a silent channel is turned off, whatever the slack" {
  plan = Plan { grids: [:qam4096], blocks: 64 }
  measured = plan.receive(List.filled(plan.frame_size(), zero)).estimates[0]
  expect recommend(measured, present: :qam4096, slack_db: each(1.5, 100.0)) == :off
}

test "a channel that's off stays off until it's the slack over the sparsest grid's margin" {
  (leak, assured_db, advised) = each((0.17, 13.4, Grid.off), (0.1, 18.2, Grid.qam4))
  plan = Plan.sounding(2, 64)
  (sent, size) = (plan.transmit([]), plan.burst_size())
  reception = plan.receive(mixed(sent[..size], sent[size..], leak) + sent[size..])
  expect reception.estimates[0].assured_snr_db().is_near(assured_db, 0.05)
  expect reception.recommend() == [:qam4, :qam4096]
  expect reception.recommend(present: plan.grids) == [advised, :qam4096]
}

test "a frame's channels each get their own advice, whether or not they drift" {
  drift = each(0.0, 0.02)
  plan = Plan { grids: [:qam16, :qam16, :qam16, :qam16, :qam64, :qam4096, :qam4096], blocks: 64 }
  var samples = with_offsets(plan, [0.05, 0.07, 0.04, 0.025, 0.1, 0.0, 0.0]), rng = random.new(1)
  for at, gain in [1.0, 1.0, 1.0, 1.0, 1.0, 1.0, 0.0] {
    Channel { gain, drift }.carry(edit samples.chunk(at, plan.burst_size()), edit rng)
  }

  follow_drift = drift != 0.0
  advised = plan.receive(samples, follow_drift).recommend(present: plan.grids)
  expect advised == [:qam16, :qam16, :qam64, :qam256, :qam16, :qam4096, :off]

  for at, present in plan.grids {
    burst = softbits.Burst.new(at, samples.chunk(at, plan.burst_size()))
    expect recommend(burst.measure(present, follow_drift), present: present) == advised[at]
  }
}

test "a noisy channel that's just above its grid's range keeps it, unless the slack is less" {
  var rng = random.new(1)
  plan = Plan { grids: [:qam16], blocks: 64 }
  reception = plan.receive(arrivals(plan, "rain at noon", [Channel.with_snr(28.0)], edit rng))
  expect reception.recommend() == [:qam64]
  expect reception.recommend(present: plan.grids) == [:qam16]
  expect reception.recommend(present: plan.grids, slack_db: 0.3) == [:qam64]
}

// Sends 1,000 frames over a steady 27.3 dB channel, each on the grid that the last one advised.
fn changes_of_grid(settles: Bool) -> Int {
  var rng = random.new(1), plan = Plan { grids: [:qam16], blocks: 64 }, changes = 0
  for _ in 0..1000 {
    heard = arrivals(plan, rng.bytes(plan.capacity()), [Channel.with_snr(27.3)], edit rng)
    reception = plan.receive(heard)
    grids = if settles { reception.recommend(present: plan.grids) } else { reception.recommend() }
    changes += Int(grids != plan.grids)
    plan = Plan { ..plan, grids }
  }

  changes
}

test "a steady channel at the edge of two grids settles on one" {
  set_time_limit(120s)
  expect changes_of_grid(settles: true) == 0
  expect changes_of_grid(settles: false) > 400
}

fn panics(reception: Reception, present: [Grid]?, slack_db: F64) -> Bool {
  _ = tasks.isolated(() => reception.recommend(3.0, present, slack_db)) catch _ { return true }
  false
}

test "a slack that's negative or isn't finite panics" {
  sim.allow_panics(3)
  (slack_db, is_bad) =
    each((-0.1, true), (F64.nan(), true), (F64.infinity(), true), (-0.0, false), (1e308, false))
  plan = Plan.sounding(1, 1)
  reception = plan.receive(plan.transmit([]))
  expect panics(reception, plan.grids, slack_db) == is_bad
  expect panics(reception, none, slack_db) == is_bad

  advised: Grid? = tasks.isolated(
    () => recommend(reception.estimates[0], 3.0, :off, slack_db)
  ) catch _ {
    none
  }

  expect (advised is none) == is_bad
}

test "a list that hasn't one grid for each channel panics" {
  sim.allow_panics(1)
  (channels, given) = (each(0, 2), each(0..4))
  plan = Plan.sounding(channels, 1)
  present = List.filled(given, Grid.off)
  expect panics(plan.receive(plan.transmit([])), present, 1.5) == (given != channels)
}

// Receives a channel that's often near the top or bottom of its grid's range. It may have a
// crackle, so that its data ratio decides, or be dead.
fn any_estimate(grid: Grid, blocks: Size, edit rng: random.Rng) -> Estimate {
  plan = Plan { grids: [grid], blocks }
  snr_db = max(grid.needed_snr_db, 3.0) + 25.0 * rng.float()
  channel = Channel.with_snr(snr_db, gain: if rng.chance(0.1) { 0.0 } else { 1.0 })
  var heard = arrivals(plan, rng.bytes(plan.capacity()), [channel], edit rng)
  if rng.chance(0.3) { heard[20].re += 3.0 }
  plan.receive(heard, follow_drift: rng.chance(0.5)).estimates[0]
}

test "any frame's advice is the plain version's, and is each channel's own" (
  grids: Grids,
  seed: u32,
) {
  var rng = random.new(seed)
  has_one_length = each(true, false)
  estimates = grids.map(
    grid => any_estimate(grid, if has_one_length { 8 } else { 1 + rng.below(8) }, edit rng)
  )
  reception = Reception { scores: [], estimates }
  (margin_db, slack_db) = (12.0 * rng.float() - 6.0, 8.0 * rng.float())
  usual = reception.recommend(margin_db)
  expect reception.recommend(margin_db, grids, 0.0) == usual
  expect reception.recommend(margin_db, none, slack_db) == usual

  advised = reception.recommend(margin_db, grids, slack_db)
  for at, measured in estimates {
    ratio_db = min(measured.assured_snr_db(), measured.data_ratio_db else F64.infinity())
    expect advised[at] == plain.advice(ratio_db, margin_db, grids[at], slack_db)
    expect advised[at] == recommend(measured, margin_db, grids[at], slack_db)
    expect advised[at] == grids[at] or advised[at] == usual[at]
    expect advised[at].bits_per_axis <= usual[at].bits_per_axis
  }
}
