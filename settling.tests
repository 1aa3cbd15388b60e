// Advice for a caller who gives the grids now in use.

import random
import ./frame { Plan }
import ./grid { Grid, Sample }
import ./helpers { zero }
import ./softbits { Estimate, recommend }

// Returns a full frame without noise, with each channel's offset added to the `re` of its data
// points.
fn with_offsets(plan: Plan, offsets: [F64]) -> List<Sample> {
  var rng = random.new(1)
  var samples = plan.transmit(rng.bytes(plan.capacity()))
  for at, edit sample in samples {
    if at % 36 >= 4 { sample.re += F32(offsets[at / plan.burst_size()]) }
  }

  samples
}

fn measured_with(grid: Grid, offset: F64) -> Estimate {
  plan = Plan { grids: [grid], blocks: 64 }
  plan.receive(with_offsets(plan, [offset])).estimates[0]
}

test "a channel that's just above its grid's range keeps it, unless the slack is less" {
  measured = measured_with(:qam16, 0.05)
  expect measured.data_ratio_db is some(ratio_db) and ratio_db.is_near(26.0, 0.05)
  expect recommend(measured) == :qam64
  expect recommend(measured, present: :qam16) == :qam16
  expect recommend(measured, present: :qam16, slack_db: each(0.3, 0.0)) == :qam64
}

test "a channel that has outgrown its grid by the slack moves up, however many grids" {
  (offset, advised) = each((0.07, Grid.qam16), (0.04, Grid.qam64), (0.025, Grid.qam256))
  measured = measured_with(:qam16, offset)
  expect recommend(measured, present: :qam16) == advised
  expect recommend(measured, present: :qam16, slack_db: 8.0) == :qam16
}

test "a grid's range is the one at the caller's margin" {
  measured = measured_with(:qam16, 0.07)
  expect recommend(measured, 0.0) == :qam64
  expect recommend(measured, 0.0, present: :qam16) == :qam16
}

test "a channel that's far below its grid's range moves down, and one on the densest stays" {
  expect recommend(measured_with(:qam64, 0.1), present: :qam64) == :qam16
  expect recommend(measured_with(:qam4096, 0.0), present: :qam4096) == :qam4096
}

// This is where the margin outranks the slack. See the open question in NOTES.md.
test "a channel that's just below its grid's margin moves down, whatever the slack" {
  measured = measured_with(:qam64, 0.056)
  expect measured.data_ratio_db is some(ratio_db) and ratio_db.is_near(25.0, 0.05)
  expect recommend(measured, present: :qam64, slack_db: each(1.5, 100.0)) == :qam16
}

test "a silent channel is turned off, whatever the slack" {
  plan = Plan { grids: [:qam4096], blocks: 64 }
  measured = plan.receive(List.filled(plan.frame_size(), zero)).estimates[0]
  expect recommend(measured, present: :qam4096, slack_db: each(1.5, 100.0)) == :off
}
