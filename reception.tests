import random
import ./frame { Plan }
import ./grid { Sample }
import ./helpers { arrivals, data_grids }
import ./simulator { Channel }

test "a band is sounded and loaded, and a channel that fades is moved down until it recovers" {
  var rng = random.new(5), plan = Plan.sounding(4, 64)
  rounds: List<([F64; 4], List<Grid>)> = [
    ([5.0, 17.0, 30.0, 50.0], [:off, :qam4, :qam64, :qam4096]),
    ([5.0, 12.0, 25.0, 50.0], [:off, :off, :qam16, :qam4096]),
    ([17.0, 17.0, 30.0, 50.0], [:qam4, :qam4, :qam64, :qam4096]),
  ]

  for (ratios, expected) in rounds {
    channels = ratios.map(snr_db => Channel.with_snr(snr_db, 0.3, snr_db))
    reception = plan.receive(arrivals(plan, rng.bytes(plan.capacity()), channels, edit rng))
    plan = Plan { ..plan, grids: reception.recommend() }
    expect plan.grids == expected
  }
}

test "in Gaussian noise alone, the data ratio changes the advice at most 1 time in 100" {
  set_time_limit(120s)
  blocks = each(1, 2, 4, 16, 64, 256)
  var rng = random.new(blocks), changed = 0
  for at in 0..120 {
    plan = Plan { grids: [data_grids[at % 6]], blocks }
    channel = Channel.with_snr(10.0 + 40.0 * rng.float(), 0.2, 7.0 * rng.float())
    reception = plan.receive(arrivals(plan, rng.bytes(plan.capacity()), [channel], edit rng))
    by_assured = loading.densest_grid(reception.estimates[0].assured_snr_db())
    changed += Int(reception.recommend()[0] != by_assured)
  }

  expect changed <= 1
}

fn sounded(blocks: Size, follow_drift: Bool) -> Reception {
  plan = Plan.sounding(1, blocks)
  plan.receive(plan.transmit([]), follow_drift)
}

test "the shortest soundings measure 60 dB, and are assured much less" {
  (blocks, follow_drift, assured_db, advised) = each(
    (1, false, 33.39, Grid.qam256),
    (2, false, 46.30, Grid.qam4096),
    (2, true, 43.28, Grid.qam4096),
  )

  reception = sounded(blocks, follow_drift)
  expect reception.estimates[0].snr_db().is_near(60.0, 0.01)
  expect reception.estimates[0].assured_snr_db().is_near(assured_db, 0.01)
  expect reception.recommend() == [advised]
}

test "estimates from bursts of different lengths each get their own discount" {
  counts: List<Size> = each([4, 1024, 4, 64], [1024, 4, 64, 1024], [])
  estimates = counts.map(count => Estimate.of(Sample { re: 1.0, im: 0.0 }, 1e-3, count))
  expected: List<Grid> = counts.map(count => if count == 4 { Grid.off } else { :qam64 })
  expect Reception { scores: [], estimates }.recommend() == expected
}

test "followed and steady estimates of different lengths each get their own discount" {
  estimates = sounded(1, false).estimates + sounded(2, true).estimates + sounded(2, false).estimates
  expect Reception { scores: [], estimates }.recommend(5.0) == [:qam64, :qam1024, :qam4096]
}
