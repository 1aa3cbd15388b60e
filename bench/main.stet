// Times each stage with a frame of 256 channels and 256 blocks: 2.4 million samples, without noise.
// Set STET_CORES=1 to time one core.

import random
import softbits { Burst, Grid, Plan }
import softbits/simulator { Channel }

// Returns the best of several runs, in millions of samples a second.
fn rate<E>(samples: Size, work: fn() fails E) -> Text fails E {
  var best = F64.infinity()
  for _ in 0..20 {
    start = Clock.monotonic()
    work()
    best = min(best, (Clock.monotonic() - start).float_seconds())
  }

  (F64(samples) / best / 1e6).to_fixed(0).pad_start(10)
}

fn main() -> u8 {
  Console.print("Millions of samples a second")
  Console.print("grid      transmit   receive   scoring")

  var rng = random.new(1)
  for grid in Grid.all {
    if grid is :off { continue }
    plan = Plan { grids: List.filled(256, grid), blocks: 256 }
    payload = rng.bytes(plan.capacity())

    var samples = plan.transmit(payload)
    transmit = rate(samples.size, () => { samples = plan.transmit(payload) })
    Channel { gain: 0.01, rotation: 2.0 }.carry(edit samples, edit rng)

    var reception = plan.receive(samples)
    receive = rate(samples.size, () => { reception = plan.receive(samples) })

    // Every channel has the same gain and rotation, so the frame can be scored as one burst.
    burst = Burst.new(0, samples)
    estimate = reception.estimates[0]
    var scores = List.filled(burst.bit_count(grid), i8(0))
    scoring = rate(samples.size, () => burst.score(grid, estimate, edit scores))

    if softbits.decide(reception.scores) != payload or softbits.decide(scores) != payload {
      Log.line("the payload didn't come back on {grid.name}")
      return 1
    }

    Console.print("{grid.name.pad_end(8)}{transmit}{receive}{scoring}")
  }

  0
}
