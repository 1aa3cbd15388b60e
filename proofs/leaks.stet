// Why channels that are near each other send orthogonal test points.

part of proved

proof fn rows_are_orthogonal() {
  claim every row in 0..4 {
    every other in 0..4 {
      row == other or are_orthogonal(test_points(row), test_points(other))
    }
  }
}

proof fn sends_its_row(plan: Plan, bytes: [u8], sent: [Sample], channel: Size, block: Size) {
  require channel < plan.grids.size, block < plan.blocks, sent.size <= Size.max_items()
  require plan.fits(sent), plan.has_sent(0, plan.grids.size, bytes, sent)

  spec at = channel * (36 * plan.blocks) + 36 * block
  claim at + 4 <= sent.size and identical(sent[at..at + 4], test_points((channel + block) % 4)[..])

  spec burst = sent.chunk(channel, 36 * plan.blocks)
  prove burst.size == 36 * plan.blocks and has_test_points(channel, burst)
}
