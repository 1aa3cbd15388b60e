import random
import ./helpers { sounding, zero }
import ./simulator { Channel }
import ./test/support/signals { any_drift }

test "without noise, any drift in the range is found, at any gain and length" (seed: u32) {
  var rng = random.new(seed)
  channel = Channel {
    gain: 10.0.pow(73.0 * rng.float() - 35.0),
    rotation: 7.0 * rng.float(),
    drift: each(-0.04, 0.0, 0.04, any_drift(edit rng)),
  }

  (number, blocks) = (rng.below(9), each(2, 3, 4 + rng.below(70)))
  found = find_drift(number, sounding(channel, blocks, edit rng, number))
  expect found.is_near(channel.drift, 1e-8 / F64(blocks))
}

// No unbiased estimate can have a smaller mean squared error than the Cramér-Rao bound.
test "in noise, the drift is found nearly as well as it can be" {
  set_time_limit(120s)
  (blocks, snr_db) = each((2, 13.0), (3, 10.0), (7, 3.0), (16, 0.0), (31, 30.0), (100, -6.0))
  var rng = random.new(blocks), squares = 0.0
  for _ in 0..500 {
    channel = Channel.with_snr(snr_db, 0.2, 7.0 * rng.float(), any_drift(edit rng))
    squares += (find_drift(0, sounding(channel, blocks, edit rng)) - channel.drift).powi(2)
  }

  spread = 36.0 * 36.0 * F64(blocks * blocks - 1) / 12.0
  bound = 1.0 / (2.0 * 10.0.pow(snr_db / 10.0) * F64(4 * blocks) * spread)
  expect (squares / 500.0 / bound).is_near(1.0, 0.2)
}

test "a drift that's too fast, up to 0.12, is never taken for a slow one" {
  blocks = each(2, 3, 16, 64)
  var rng = random.new(1)
  for step in 54..=120 {
    for drift in [F64(step) / 1000.0, F64(-step) / 1000.0] {
      expect find_drift(0, sounding(Channel { drift }, blocks, edit rng)) == 0.0
    }
  }
}

test "zeros have no drift" {
  expect find_drift(0, List.filled(each(72, 360), zero)) == 0.0
}
