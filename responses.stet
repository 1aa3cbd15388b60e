// What each of a block's test points says that the channel's response is. They're worked on side by
// side, in one vector.

part proofs/responses

import ./complex { Complex }
import ./grid { Sample }
import ./layout { block_size, test_points_per_block }
import ./noiseless {
  first_part, first_response, is_all_zero, is_arrival_of, is_near, is_ordinary, size_of,
  test_points_agree,
}
import ./test_points { Pattern, all_patterns }

pub const part_count = 2 * test_points_per_block

// `re` and then `im` for each of a block's test points, in the order that they arrive.
pub type Responses = [F64; part_count]

// It's a function, since a constant would be loaded from memory each time.
pub inline fn zeros() -> Responses { [0.0; part_count] }

// To divide by a test point, add each part times `own` to the sample's other part times `other`.
data Divisors { own: [F32; part_count], other: [F32; part_count] }

const divisors = all_patterns.map(pattern => {
  var found = Divisors { own: [0.0; part_count], other: [0.0; part_count] }
  for point, sent in pattern.points() {
    (found.own[2 * point], found.other[2 * point]) = (sent.re, sent.im)
    (found.own[2 * point + 1], found.other[2 * point + 1]) = (sent.re, -sent.im)
  }

  found
})

// Returns each of a block's test points as it arrived, divided by what was sent. That's only a
// quarter turn, so it's exact.
pub inline fn responses(channel: Size, burst: [Sample], block: Size) -> Responses {
  proved require (block + 1) * block_size <= burst.size
  claim every k in 0..part_count {
    identical(result[k], F64(response_part(channel, burst, block, k)))
  }

  heard = burst[block * block_size..block * block_size + test_points_per_block]
  by = divisors[Pattern.of(channel, block).index()]
  var parts = [F32(0); part_count]
  var turned = [F32(0); part_count]
  var wide = zeros()
  for k in 0..test_points_per_block {
    invariant every j in 0..2 * k { identical(parts[j], test_part(burst, block, j)) }

    (parts[2 * k], parts[2 * k + 1]) = (heard[k].re, heard[k].im)
  }

  for k in 0..part_count {
    turned[k] = parts[k].mul_add(by.own[k], parts[k ^ 1] * by.other[k])
  }

  for k in 0..part_count { wide[k] = F64(turned[k]) }

  wide
}

pub inline fn added(sums: Responses, more: Responses) -> Responses {
  var both = zeros()
  for k in 0..part_count { both[k] = sums[k] + more[k] }
  both
}

// Returns the square of how far each part is from that part of `mean`.
pub inline fn squared_errors(heard: Responses, mean: Sample) -> Responses {
  var expected = zeros(), squares = zeros()
  for k in 0..part_count {
    expected[k] = F64(if k % 2 == 0 { mean.re } else { mean.im })
  }

  for k in 0..part_count {
    squares[k] = (heard[k] - expected[k]) * (heard[k] - expected[k])
  }

  squares
}

// Gives both parts of each test point the sum of the two.
pub inline fn by_point(parts: Responses) -> Responses {
  var sums = zeros()
  for k in 0..part_count { sums[k] = parts[k] + parts[k ^ 1] }
  sums
}

// These two add up the four test points, and differ only in how they round. A steady channel's
// answers come from the first, and a drifting one's from the second. Swapping either for the other
// would change their last bits.
pub inline fn total_in_order(sums: Responses) -> Complex {
  claim identical(result.re, total_of(sums, 0)) and identical(result.im, total_of(sums, 1))

  Complex {
    re: 0.0 + sums[0] + sums[2] + sums[4] + sums[6],
    im: 0.0 + sums[1] + sums[3] + sums[5] + sums[7],
  }
}

pub inline fn total_in_pairs(sums: Responses) -> Complex {
  Complex {
    re: (sums[0] + sums[4]) + (sums[2] + sums[6]),
    im: (sums[1] + sums[5]) + (sums[3] + sums[7]),
  }
}
