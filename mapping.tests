import ./helpers { burst_of, data_grids }
import ./plain

test "a block, worked by hand" {
  // The first point has the bits 0 0 0 0, the second 1 0 0 1, and the third 0 1 1 1.
  burst = burst_of(:qam16, [0b010, 0, 0, 0, 0b100, 0, 0, 0, 0b100, 0, 0, 0, 0b110, 0, 0, 0])
  expect burst.size == 36
  expect burst[..4].map(s => (s.re, s.im)) == [(0.0, 1.0), (0.0, -1.0), (1.0, 0.0), (1.0, 0.0)]

  root = F32(10).sqrt()
  points = burst[4..7].map(s => ((s.re * root).round(), (s.im * root).round()))
  expect points == [(1.0, 1.0), (-1.0, 3.0), (3.0, -3.0)]
}

test "every point of every grid is where its Gray code says, and the mean power is 1" {
  grid = each(data_grids)
  side = 1 << grid.bits_per_axis
  burst = burst_of(grid, plain.bytes_for_every_point(grid))
  var power = 0.0
  for point in 0..side * side {
    sample = burst[plain.sample_index(point)]
    expect F64(sample.re).is_near(plain.position(grid, point % side), 2e-7)
    expect F64(sample.im).is_near(plain.position(grid, point / side), 2e-7)
    power += sample.power()
  }

  expect (power / F64(side * side)).is_near(1.0, 1e-6)
}

test "a channel that's off sends the test points, and points of qam4 between them" {
  var burst = List.filled(5 * 36, Sample { re: 9.0, im: 9.0 })
  map_bits(0, :off, [], edit burst)
  loaded = burst_of(:qam4, List.filled(5 * 8, u8(0)))
  for at, sample in burst {
    if at % 36 < 4 {
      expect sample == loaded[at]
    } else {
      expect Sample { re: sample.re.abs(), im: sample.im.abs() } == loaded[at]
    }
  }
}
