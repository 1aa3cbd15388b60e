// Channels that hear a steady tone.

import math { tau }
import random
import ./frame { Plan }
import ./grid { Grid, Sample }
import ./helpers { sounding }
import ./interference { expect_under, just_too_loud }
import ./measuring { measure_test_points }
import ./simulator { Channel }
import ./test/support/signals { mixed, tone }

test "a steady tone isn't mistaken for the signal, however short the burst" {
  blocks = each(1, 2, 3, 4, 5, 6, 7, 16)
  for step in 0..200 {
    burst = tone(36 * blocks, F64(step) * 0.0314 / tau)
    for number in 0..4 { expect measure_test_points(number, burst).snr_db() < 0.0 }
  }
}

test "a dead channel that hears a tone at a quarter of the sample rate is turned off" {
  cycle: [(F32, F32); 4] = [(1.0, 0.0), (0.0, 1.0), (-1.0, 0.0), (0.0, -1.0)]
  heard = List.filled_by(36, at => Sample { re: cycle[at % 4].0, im: cycle[at % 4].1 })
  reception = Plan { grids: [:qam256], blocks: 1 }.receive(heard)
  expect reception.recommend() == [:off]
  expect reception.scores.all(score => score.abs() < 28)
}

test "a channel that a tone puts below a grid's margin doesn't get it" (grid: Grid, phase: u8) {
  if grid is :off { return }
  number = each(0..4)
  var rng = random.new(1)
  for blocks in [1, 2, 3, 4, 16] {
    clean = sounding(Channel {}, blocks, edit rng, number)
    for step in 0..16 {
      unwanted = tone(clean.size, F64(step) / 16.0)
      burst = mixed(clean, unwanted, just_too_loud(grid), tau * F64(phase) / 256.0)
      expect_under(grid, number, burst)
    }
  }
}
