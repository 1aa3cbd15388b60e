test "on time or a block late, a nearby leak matches in at most a third of the blocks" {
  (channel, other, lateness) = (each(0..4), each(0..4), each(0, 1))
  if channel == other and lateness == 0 { return }

  // Two rows differ by a steady turn, of this many quarters from each test point to the next.
  var blocks_at = [0; 4]
  for block in 12..24 {
    (own, leak) = (pattern_of(channel, block) / 4, pattern_of(other, block - lateness) / 4)
    rate = (rows[own][1] - rows[leak][1]).floor_mod(4)
    for k in 0..4 {
      expect (rows[own][k] - rows[leak][k]).floor_mod(4) == k * rate % 4
    }

    blocks_at[rate] += 1
  }

  expect blocks_at.all(blocks => blocks <= 4)
}
