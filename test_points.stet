// Which test points a channel sends in each block. They're one of a few chirps, which near channels
// are dealt in a cycle, and the whole chirp is given some quarter turns at random.

import ./grid { Sample }
import ./layout { test_points_per_block }
import ./stream { Stream }

// A test point is one of these, each a quarter turn counterclockwise from the last.
const compass = [
  Sample { re: 1.0, im: 0.0 },
  Sample { re: 0.0, im: 1.0 },
  Sample { re: -1.0, im: 0.0 },
  Sample { re: 0.0, im: -1.0 },
]

// Each chirp's test points, as places on the compass.
//
// Whatever resembles the test points is measured as gain and not as noise. A burst may be just one
// block, and a chirp matches at most half of the power of a steady tone or an offset. Each also has
// two points on each axis, so it doesn't match its mirror image at all. Nor does any chirp match
// another, so channels that send different ones can't pass for each other. Turning a whole chirp
// changes none of that.
const chirps = [[0, 2, 3, 3], [0, 3, 1, 2], [0, 0, 3, 1], [0, 1, 1, 0]]

const chirp_count = chirps.size
const turns_per_circle = compass.size

// Channels are dealt their chirps in groups of this many, and every group gets the same deal.
const channels_per_deal = chirp_count

// Which chirp each channel of a group sends, for each of a cycle of blocks.
//
// A leak that turns at the right rate looks like another chirp, which always differs from its own
// in one of three ways. So any two channels send each pair of different chirps once in a cycle, and
// a leak matches in at most a third of the blocks. In this order, so does one that's a block late.
const deals = [
  [0, 1, 2, 3],
  [1, 2, 0, 3],
  [3, 1, 0, 2],
  [3, 2, 1, 0],
  [3, 0, 2, 1],
  [2, 0, 1, 3],
  [2, 3, 0, 1],
  [2, 1, 3, 0],
  [0, 2, 3, 1],
  [1, 0, 3, 2],
  [0, 3, 1, 2],
  [1, 3, 2, 0],
]

// A block's test points: which chirp they are, and how many quarter turns it's given.
pub data Pattern { chirp: Chirp, turns: QuarterTurns }

pub type Chirp = Int where 0 <= it < chirp_count
pub type QuarterTurns = Int where 0 <= it < turns_per_circle

// A channel's chirp is never that of a channel up to three away. Its turn is random, so the blocks
// in which it matches another's don't add up, and a band's test points peak as random data would.
pub inline fn Pattern.of(channel: Size, block: Size) -> Pattern {
  claim never panics

  top_two_bits = Stream.test_point_turns(channel).word(block) >> 62
  Pattern {
    chirp: deals[block % deals.size][channel % channels_per_deal],
    turns: Int(top_two_bits),
  }
}

// To make a table with an entry for each pattern, map this list, and look one up by its `index`.
pub const all_patterns = List.filled_by(chirp_count * turns_per_circle, index => {
  Pattern { chirp: index / turns_per_circle, turns: index % turns_per_circle }
})

pub inline fn Pattern.index(self) -> Size { turns_per_circle * @chirp + @turns }

pub inline fn Pattern.points(self) -> [Sample; test_points_per_block] { turned_chirps[@index()] }

const turned_chirps = all_patterns.map(pattern => {
  var points = [compass[0]; test_points_per_block]
  for k, place in chirps[pattern.chirp] {
    points[k] = compass[(place + pattern.turns) % turns_per_circle]
  }

  points
})
