import random
import ./helpers { data_grids, sounding, zero }
import ./measuring { measure_test_points }
import ./plain
import ./simulator { Channel }

test densest_grid {
  -20.0, 3.0             => :off
  12.7, 3.0              => :off
  12.9, 3.0              => :qam4
  16.6, 0.0              => :qam16
  16.599, 0.0            => :qam4
  16.599, -7.0           => :qam64
  35.0, 6.0              => :qam256
  F64.infinity(), 3.0    => :qam4096
  F64.nan(), 3.0         => :off
  -F64.infinity(), -99.0 => :off
}

// With no margin, qam16's range is from 16.6 dB up to 22.6.
test settled_grid {
  16.599, 0.0, :qam16, 1.5              => :qam4
  16.6, 0.0, :qam16, 1.5                => :qam16
  22.6, 0.0, :qam16, 0.0                => :qam64
  22.6, 0.0, :qam16, 1e-300             => :qam16
  24.099, 0.0, :qam16, 1.5              => :qam16
  24.1, 0.0, :qam16, 1.5                => :qam64
  41.0, 0.0, :qam16, 1.5                => :qam4096
  29.0, 0.0, :qam16, 1.5                => :qam256
  9.7, 0.0, :qam4096, 100.0             => :off
  60.0, 0.0, :off, 100.0                => :off
  60.0, 0.0, :qam4096, 1.5              => :qam4096
  60.0, -F64.max_value(), :qam4, 1.5    => :qam4096
  60.0, F64.max_value(), :qam4, 1e308   => :off
  F64.nan(), 3.0, :qam16, 1.5           => :off
  -F64.infinity(), -99.0, :qam16, 100.0 => :off
}

test "each grid needs just the ratio at which 1 bit in 1,000 is wrong" {
  grid = each(data_grids)
  expect plain.error_rate(grid, grid.needed_snr_db) <= 0.001
  expect plain.error_rate(grid, grid.needed_snr_db - 0.1) > 0.001
}

test "a channel just below a grid's margin doesn't get it by luck" {
  set_time_limit(120s)
  grid = each(data_grids)
  blocks = each(1, 4, 16)
  channel = Channel.with_snr(grid.needed_snr_db + 3.0 - 0.01, 0.2, 1.0)
  var rng = random.new(blocks + 100 * grid.bits_per_axis), lucky = 0
  for _ in 0..200 {
    estimate = measure_test_points(0, sounding(channel, blocks, edit rng))
    expect recommend(estimate).bits_per_axis < grid.bits_per_axis
    lucky += Int(densest_grid(estimate.snr_db()) == grid)
  }

  // Taking the measurement at its word would have overloaded the channel about half of the time.
  expect lucky > 70
}

test "a channel 3 dB above a grid's margin gets it" {
  grid = each(data_grids)
  channel = Channel.with_snr(grid.needed_snr_db + 3.0 + 3.0, 0.2, 1.0)
  var rng = random.new(grid.bits_per_axis)
  for _ in 0..20 {
    expect recommend(measure_test_points(0, sounding(channel, 64, edit rng))) == grid
  }
}

test "silence, and noise alone, are turned off at any margin" {
  margin_db = each(-100.0, 3.0)
  expect recommend(measure_test_points(0, List.filled(36, zero)), margin_db) == :off

  var rng = random.new(1)
  for blocks in 1..50 {
    burst = sounding(Channel { gain: 0.0, noise: 1.0 }, blocks, edit rng)
    expect recommend(measure_test_points(0, burst), margin_db) == :off
  }
}
