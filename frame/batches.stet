// Shares a large frame's channels among the cores.

part of frame

// A core takes about this many blocks at a time, which is some tens of microseconds of work. A
// frame that's no larger stays on the caller's thread.
const blocks_per_batch = 1024

// A frame's channels, in runs that different cores can work on.
type Batches {
  // How many each batch has, though the last may have fewer.
  channels: Size,

  // Where in the payload each batch starts, and then where the last one ends.
  bounds: List<Int>,
}

fn Batches.count(self) -> Size { @bounds.size - 1 }

fn Plan.is_one_batch(self, batch_blocks: Size) -> Bool {
  @frame_size() <= batch_blocks * block_size
}

fn Plan.batches(self, batch_blocks: Size) -> Batches {
  claim result.channels >= 1 and result.bounds.size == @grids.size.ceil_div(result.channels) + 1
  claim every number, bound in result.bounds {
    bound == @bytes_before(min(number * result.channels, @grids.size))
  }

  channels = max(1, batch_blocks / @blocks)
  var bounds: List<Int> = [0], at = 0
  for number in 0..@grids.size.ceil_div(channels) {
    invariant bounds.size == number + 1 and at == bounds[number]
    invariant every done, bound in bounds {
      bound == @bytes_before(min(done * channels, @grids.size))
    }

    grids = @grids.chunk_up_to(number, channels)
    at += @blocks * grids.sum(grid => bytes_per_block(grid))
    bounds.push(at)
  }

  Batches { channels, bounds }
}
