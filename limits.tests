// Trouble that fools the advice, which README.md's Limits warns of. If one of these fails because
// the advice got better, change README.md too.

import math { tau }
import random
import ./frame { Plan }
import ./grid { Grid, Sample }
import ./helpers { arrivals, data_grids, sparing_test_points, wrong_scores }
import ./simulator { Channel }

// Sends 64 blocks with each part of a sample clamped, and returns the advice and the share of bits
// that were lost.
fn clamped_frame(grid: Grid, edit rng: random.Rng) -> (Grid, F64) {
  plan = Plan { grids: [grid], blocks: 64 }
  payload = rng.bytes(plan.capacity())
  reception = plan.receive(plan.transmit(payload).map(sample => {
    Sample { re: sample.re.clamp(-1.05, 1.05), im: sample.im.clamp(-1.05, 1.05) }
  }))

  lost = wrong_scores(payload, reception.scores).size
  (reception.recommend()[0], F64(lost) / F64(reception.scores.size))
}

test "clipping can hold a channel three grids too high for good" {
  var rng = random.new(1)
  for _ in 0..10 {
    (advised, lost) = clamped_frame(:qam4096, edit rng)
    expect advised == :qam4096 and lost.is_near(0.04, 0.01)
  }

  expect data_grids.last_where(grid => clamped_frame(grid, edit rng).1 == 0.0) == :qam64
}

test "noise that isn't white wins a grid far more often than once in a million" {
  var rng = random.new(1), lucky = 0
  plan = Plan.sounding(1, 64)

  // This is just under qam16's margin, and each sample's noise is nearly the last one's.
  (spread, likeness) = ((10.0.pow(-1.95) / 2.0).sqrt(), 0.99)
  fresh = (1.0 - likeness * likeness).sqrt()
  for _ in 0..500 {
    var re = rng.normal(), im = rng.normal(), heard = plan.transmit([])
    for edit sample in heard {
      (re, im) = (likeness * re + fresh * rng.normal(), likeness * im + fresh * rng.normal())
      sample = Sample { re: sample.re + F32(spread * re), im: sample.im + F32(spread * im) }
    }

    lucky += Int(plan.receive(heard).recommend() == [:qam16])
  }

  expect lucky > 0
}

test "at a margin of -5 dB, random data points inside the grid don't move a channel off qam4096" {
  var rng = random.new(1)
  plan = Plan { grids: [:qam4096], blocks: 64 }
  sent = plan.transmit(rng.bytes(plan.capacity()))
  scattered =
    sent.map(_ => Sample { re: F32(2.0 * rng.float() - 1.0), im: F32(2.0 * rng.float() - 1.0) })
  reception = plan.receive(sparing_test_points(sent, scattered))
  expect reception.recommend(-5.0) == [:qam4096] and reception.recommend(-3.0) != [:qam4096]
}

test "a drift of one whole turn a block passes for none, following or not" {
  var rng = random.new(1)
  plan = Plan.sounding(1, 256)
  heard = arrivals(plan, [], [Channel { drift: tau / 36.0 }], edit rng)
  reception = plan.receive(heard, follow_drift: each(false, true))
  expect reception.estimates[0].snr_db().is_near(14.09, 0.01)
  expect (reception.estimates[0].drift else 0.0).is_near(0.0, 1e-6)
  expect reception.recommend() == [:qam4]
}

test "with two blocks, following can hide a change in the drift" {
  var rng = random.new(1)
  plan = Plan.sounding(1, 2)
  var heard = plan.transmit([])
  for at in 0..heard.size {
    Channel { rotation: 5e-5 * F64(at * at) }.carry(edit heard[at..at + 1], edit rng)
  }

  // The data points show what the test points missed.
  reception = plan.receive(heard, follow_drift: true)
  loaded = Plan { ..plan, grids: [:qam4] }.receive(heard, follow_drift: true)
  expect reception.recommend() == [:qam256] and loaded.recommend()[0].bits_per_axis < 4
}
