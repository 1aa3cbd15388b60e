// Times a busy link's traffic: 4,000 frames of about 590,000 samples, each of which is transmitted,
// received, decided and used to recommend the next grids. With the argument `drift`, every channel
// drifts and the receiver follows it.

import math { tau }
import random
import softbits { Plan, Sample }
import softbits/simulator { Channel }

const frame_count = 4000
const noisy_frames_per_shape = 16

// A frame that was simulated beforehand.
data Traffic { plan: Plan, payload: List<u8>, noisy: List<Sample> }

fn arrivals(plan: Plan, payload: [u8], band: [Channel], edit rng: random.Rng) -> List<Sample> {
  var samples = plan.transmit(payload)
  for at, channel in band {
    channel.carry(edit samples.chunk(at, plan.burst_size()), edit rng)
  }

  samples
}

// Makes up a band, sounds it, and sends a full payload by the plan that's recommended.
fn simulate_traffic(channels: Size, blocks: Size, drifts: Bool, edit rng: random.Rng) -> Traffic {
  band = List.filled_by(channels, _ => {
    steady =
      Channel.with_snr(5.0 + 45.0 * rng.float(), 10.0.pow(-2.0 * rng.float()), tau * rng.float())
    if drifts { Channel { ..steady, drift: 0.08 * rng.float() - 0.04 } } else { steady }
  })

  sounding = Plan.sounding(channels, blocks)
  plan = Plan {
    grids: sounding.receive(arrivals(sounding, [], band, edit rng), follow_drift: drifts)
      .recommend(),
    blocks,
  }

  payload = rng.bytes(plan.capacity())
  noisy = arrivals(plan, payload, band, edit rng)
  Traffic { plan, payload, noisy }
}

fn main() {
  drifts = Env.args() is ["drift"]
  var rng = random.new(1), traffic = List<Traffic>()
  for _ in 0..noisy_frames_per_shape {
    traffic.push(simulate_traffic(256, 64, drifts, edit rng))
    traffic.push(simulate_traffic(1024, 16, drifts, edit rng))
  }

  // The checksum takes a little of each answer, so that none of the work can be left out.
  var spent = [0s; 4], checksum = 0
  start = Clock.monotonic()
  for number in 0..frame_count {
    frame = traffic[number % traffic.size]
    began = Clock.monotonic()
    samples = frame.plan.transmit(frame.payload)
    transmitted = Clock.monotonic()
    reception = frame.plan.receive(frame.noisy, follow_drift: drifts)
    received = Clock.monotonic()
    bytes = softbits.decide(reception.scores)
    decided = Clock.monotonic()
    grids = reception.recommend()
    recommended = Clock.monotonic()

    spent[0] += transmitted - began
    spent[1] += received - transmitted
    spent[2] += decided - received
    spent[3] += recommended - decided
    checksum += Int(samples[number * 147].re.bits()) + Int(reception.scores[number * 401])
    checksum += Int(bytes[number * 47]) + grids[number % grids.size].bits_per_point()
  }

  Log.line("{frame_count} frames in {(Clock.monotonic() - start).ms()} ms")
  for at, stage in ["transmit", "receive", "decide", "recommend"] {
    Log.line("  {stage}: {spent[at].micros() / frame_count} us a frame")
  }

  Console.print("checksum {checksum}")
}
