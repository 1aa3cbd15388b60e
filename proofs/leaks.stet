// Why channels that are near each other send orthogonal test points.

part of proved

proof fn chirps_are_orthogonal(a: Pattern, b: Pattern) {
  require a.chirp != b.chirp
  claim are_orthogonal(a.points(), b.points())

  every_pair_is_orthogonal()
}

proof fn every_pair_is_orthogonal() {
  claim every chirp in 0..4 {
    every other in 0..4 {
      every turns in 0..4 {
        every other_turns in 0..4 {
          spec theirs = Pattern { chirp: other, turns: other_turns }
          chirp == other or are_orthogonal(Pattern { chirp, turns }.points(), theirs.points())
        }
      }
    }
  }
}

proof fn chirps_differ(channel: Size, other: Size, block: Size) {
  require 1 <= (channel - other).abs() <= 3
  claim Pattern.of(channel, block).chirp != Pattern.of(other, block).chirp
}

proof fn sends_its_pattern(plan: Plan, bytes: [u8], sent: [Sample], channel: Size, block: Size) {
  require channel < plan.grids.size, block < plan.blocks, sent.size <= Size.max_items()
  require plan.fits(sent), plan.has_sent(0, plan.grids.size, bytes, sent)

  spec at = channel * (36 * plan.blocks) + 36 * block
  claim at + 4 <= sent.size and identical(sent[at..at + 4], Pattern.of(channel, block).points()[..])

  // This finds the channel's burst in the frame, which otherwise takes a long search.
  prove has_test_points(channel, sent.chunk(channel, 36 * plan.blocks))
}
