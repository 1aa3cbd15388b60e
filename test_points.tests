import ./grid { Grid }
import ./helpers { zero }
import ./layout { bytes_per_block }
import ./mapping { map_bits }

test "each channel goes round its cycle of chirps, and each chirp is turned as a whole" {
  expected: List<List<(F32, F32)>> = [
    [(1.0, 0.0), (-1.0, 0.0), (0.0, -1.0), (0.0, -1.0)],
    [(1.0, 0.0), (0.0, -1.0), (0.0, 1.0), (-1.0, 0.0)],
    [(1.0, 0.0), (1.0, 0.0), (0.0, -1.0), (0.0, 1.0)],
    [(1.0, 0.0), (0.0, 1.0), (0.0, 1.0), (1.0, 0.0)],
  ]

  (channel, cycle) = each(
    (0, "013332220101"),
    (1, "121200312033"),
    (2, "200121033312"),
    (3, "332013101220"),
    (4, "013332220101"),
    (5, "121200312033"),
    ((1 << 56) - 1, "332013101220"),
  )

  grid = each(Grid.off, Grid.qam16)
  var burst = List.filled(14 * 36, zero)
  map_bits(channel, grid, List.filled(14 * bytes_per_block(grid), u8(0)), edit burst)
  for block in 0..14 {
    (points, first) = (burst.chunk(block, 36)[..4], burst[36 * block])
    turned_back =
      points.map(s => (s.re * first.re + s.im * first.im, s.im * first.re - s.re * first.im))
    expect turned_back == expected[Int(cycle[block % 12] - '0')]
  }
}

test "on time or a block late, a nearby leak matches in at most a third of the blocks" {
  (channel, other, lateness) = (each(0..4), each(0..4), each(0, 1))
  if channel == other and lateness == 0 { return }

  // Two chirps differ by a steady turn, of this many quarters from each test point to the next.
  var blocks_at = [0; 4]
  for block in 12..24 {
    (own, leak) = (Pattern.of(channel, block).chirp, Pattern.of(other, block - lateness).chirp)
    rate = (chirps[own][1] - chirps[leak][1]).floor_mod(4)
    for k in 0..4 {
      expect (chirps[own][k] - chirps[leak][k]).floor_mod(4) == k * rate % 4
    }

    blocks_at[rate] += 1
  }

  expect blocks_at.all(blocks => blocks <= 4)
}
