// Channels that hear themselves again, a little late.

import random
import ./frame { Plan }
import ./grid { Grid }
import ./interference { any_blocks, any_sender, expect_seen }
import ./test/support/signals { late, mixed }

fn advice_with_echo(plan: Plan, size: F64, lateness: Size, follow_drift: Bool) -> List<Grid> {
  var rng = random.new(1)
  sent = plan.transmit(rng.bytes(plan.capacity()))
  plan.receive(mixed(sent, late(sent, lateness), size), follow_drift).recommend()
}

test "a channel whose echo is too loud for any grid stays off" {
  (size, lateness) = each((0.3, 4), (0.25, 2))
  follow_drift = each(false, true)
  var plan = Plan.sounding(1, 64)
  for _ in 0..10 {
    plan = Plan { ..plan, grids: advice_with_echo(plan, size, lateness, follow_drift) }
    expect plan.grids == [:off]
  }
}

test "a sounding sees an echo that's up to a block late" {
  follow_drift = each(false, true)
  expect advice_with_echo(Plan.sounding(1, 256), 0.108, 1, follow_drift) == [:qam4]
  for lateness in 1..=36 {
    expect advice_with_echo(Plan.sounding(1, 64), 0.15, lateness, follow_drift) == [:qam4]
  }
}

test "no echo that's up to a block late wins a grid that it's too loud for" (seed: u32) {
  var rng = random.new(seed)
  own = any_sender(rng.below(2000), any_blocks(edit rng), edit rng)
  for lateness in [1 + rng.below(3), 4 + rng.below(29), 33 + rng.below(4)] {
    expect_seen(own, late(own.burst, lateness), edit rng)
  }
}
