// Why channels that are near each other send orthogonal test points.

part of proved

proof fn rows_are_orthogonal() {
  claim every pattern in 0..16 {
    every other in 0..16 {
      pattern / 4 == other / 4 or are_orthogonal(test_points(pattern), test_points(other))
    }
  }
}

proof fn rows_differ(channel: Size, other: Size, block: Size) {
  require 1 <= (channel - other).abs() <= 3
  claim pattern_of(channel, block) / 4 != pattern_of(other, block) / 4
}

proof fn sends_its_row(plan: Plan, bytes: [u8], sent: [Sample], channel: Size, block: Size) {
  require channel < plan.grids.size, block < plan.blocks, sent.size <= Size.max_items()
  require plan.fits(sent), plan.has_sent(0, plan.grids.size, bytes, sent)

  spec at = channel * (36 * plan.blocks) + 36 * block
  claim at + 4 <= sent.size
    and identical(sent[at..at + 4], test_points(pattern_of(channel, block))[..])
}
