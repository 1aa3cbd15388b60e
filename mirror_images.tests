// A radio whose two axes don't quite match adds a little of each sample's mirror image. If it
// carries the whole band, that lands on another channel.

import math { tau }
import random
import ./frame { Plan }
import ./grid { Grid, Sample }
import ./helpers { data_grids, sounding }
import ./interference { any_blocks, any_sender, expect_seen, expect_under, just_too_loud }
import ./simulator { Channel }
import ./test/support/signals { mirrored, mixed }

test "a channel that its mirror image puts below a grid's margin doesn't get it" {
  (grid, number) = (each(data_grids), each(0..4))
  var rng = random.new(1)
  clean = sounding(Channel {}, each(1, 2, 3, 16, 256), edit rng, number)
  for step in 0..8 {
    burst = mixed(clean, mirrored(clean), just_too_loud(grid), tau * F64(step) / 8.0)
    expect_under(grid, number, burst)
  }
}

test "a sounding sees the mirror image of the channel at the other end of the band" {
  (channels, size, advised) =
    each((2, 0.028, Grid.qam64), (2, 0.25, Grid.off), (16, 0.028, Grid.qam64))
  plan = Plan.sounding(channels, 256)
  (sent, burst_size) = (plan.transmit([]), plan.burst_size())
  var heard = List<Sample>()
  for at in 0..channels {
    image = mirrored(sent.chunk(channels - 1 - at, burst_size))
    heard.extend(mixed(sent.chunk(at, burst_size), image, size))
  }

  expect plan.receive(heard, each(false, true)).recommend() == List.filled(channels, advised)
}

test "no channel's mirror image wins a grid that it's too loud for" (seed: u32) {
  var rng = random.new(seed)
  blocks = each(any_blocks(edit rng), 256)
  own = any_sender(rng.below(2000), blocks, edit rng)
  expect_seen(own, mirrored(own.burst), edit rng)
  for other in [own.number + 1 + rng.below(4), rng.below(2000)] {
    expect_seen(own, mirrored(any_sender(other, blocks, edit rng).burst), edit rng)
  }
}
