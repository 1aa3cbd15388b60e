// Trouble that's made of the package's own signals, and so might pass for a channel's test points.

import random
import ./frame { Plan, Reception }
import ./grid { Grid, Sample }
import ./helpers { plus, zero }

// Returns a burst as it arrives this many samples late, with nothing before it.
fn late(burst: [Sample], lateness: Size) -> List<Sample> {
  List.filled(lateness, zero) + burst[..burst.size - lateness]
}

fn mixed(own: [Sample], unwanted: [Sample], size: F64, angle: F64 = 0.0) -> List<Sample> {
  List.filled_by(own.size, at => plus(own[at], unwanted[at], size, angle))
}

fn advice_with_echo(plan: Plan, size: F64, lateness: Size, follow_drift: Bool) -> List<Grid> {
  var rng = random.new(1)
  sent = plan.transmit(rng.bytes(plan.capacity()))
  plan.receive(mixed(sent, late(sent, lateness), size), follow_drift).recommend()
}

test "a channel whose echo is too loud for any grid stays off" {
  (size, lateness) = each((0.3, 4), (0.25, 2))
  follow_drift = each(false, true)
  var plan = Plan.sounding(1, 64)
  for _ in 0..10 {
    plan = Plan { ..plan, grids: advice_with_echo(plan, size, lateness, follow_drift) }
    expect plan.grids == [:off]
  }
}

test "a sounding sees an echo that's up to a block late" {
  follow_drift = each(false, true)
  expect advice_with_echo(Plan.sounding(1, 256), 0.108, 1, follow_drift) == [:qam4]
  for lateness in 1..=36 {
    expect advice_with_echo(Plan.sounding(1, 64), 0.15, lateness, follow_drift) == [:qam4]
  }
}
