// The random bits behind what the package sends of its own. That has to look like random data, or
// clipping and echoes could spare it, and a band's channels could add up to a spike. The bits are
// the same each time, and at both ends.

import splitmix

// A frame has one stream of padding. Each channel has the other two, which hold its number.
pub type Stream = padding | idle_bits(Size) | test_point_turns(Size)

// Any word of a stream can be had without those before it.
pub inline fn Stream.word(self, at: Size) -> u64 {
  splitmix.mix(splitmix.mix(@seed()) +% u64(at + 1) *% splitmix.increment)
}

// No two streams share a seed. Changing one changes what's on the air.
inline fn Stream.seed(self) -> u64 {
  match self {
    :padding => 0
    :idle_bits(channel) => u64(2 * channel + 1)
    :test_point_turns(channel) => u64(2 * channel + 2)
  }
}
