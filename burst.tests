import random
import ./deciding { decide }
import ./helpers { burst_of, zero }
import ./simulator { Channel }

test "a burst is measured and scored" {
  bytes = "sixteen letters.".bytes
  samples = burst_of(:qam16, bytes)
  burst = Burst.new(0, samples)
  var scores = List.filled(burst.bit_count(:qam16), i8(0))
  burst.score(:qam16, burst.measure(:qam16), edit scores)
  expect decide(scores) == bytes
}

test "a drifting burst is followed only if the caller asks" {
  bytes = "thirty-two letters, in 2 blocks.".bytes
  var samples = burst_of(:qam16, bytes), rng = random.new(1)
  Channel { drift: 0.02 }.carry(edit samples, edit rng)
  burst = Burst.new(0, samples)
  var scores = List.filled(burst.bit_count(:qam16), i8(0))

  burst.score(:qam16, burst.measure(:qam16, follow_drift: true), edit scores)
  expect decide(scores) == bytes

  burst.score(:qam16, burst.measure(:qam16), edit scores)
  expect decide(scores) != bytes and burst.measure(:qam16).drift is none
}

test "only whole blocks are accepted" {
  size = each(0, 1, 35, 37, 71)
  expect Burst.new(0, List.filled(size, zero)) fails :not_whole_blocks(found) and found == size
}

test "a sample that isn't finite is refused, wherever it is" {
  for bad in [F32.nan(), F32.infinity(), -F32.infinity()] {
    for at in 0..3 * 36 {
      for sample in [Sample { re: bad, im: 0.0 }, Sample { re: 0.0, im: bad }] {
        var samples = List.filled(3 * 36, zero)
        samples[at] = sample
        expect Burst.new(0, samples) fails :not_finite(found) and found == at
      }
    }
  }
}

test "the largest finite samples are accepted" {
  samples = List.filled(36, Sample { re: F32.max_value(), im: -F32.max_value() })
  expect Burst.new(0, samples).measure(:off).noise.is_finite()
}
