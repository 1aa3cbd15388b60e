// Turns a payload into a frame's samples.

part of frame

pub data PayloadTooLarge { size: Size, capacity: Size }

PayloadTooLarge is Shown {
  fn text(self) -> Text { "{@size} bytes don't fit in a frame that holds {@capacity}" }
}

// Returns a frame's samples. A payload that's shorter than the capacity is followed by padding,
// which looks random and is the same each time.
pub fn Plan.transmit(self, payload: [u8]) -> List<Sample> fails PayloadTooLarge {
  claim fails == (payload.size > @capacity())
  claim if succeeds {
    @fits(result) and @has_sent(0, @grids.size, padded(payload, @capacity()), result)
  }

  capacity = @capacity()
  if payload.size > capacity { fail PayloadTooLarge { size: payload.size, capacity } }
  if payload.size == capacity { return @transmit_in_batches(payload, blocks_per_batch) }
  @transmit_in_batches(padded(payload, capacity), blocks_per_batch)
}

fn Plan.transmit_in_batches(self, payload: [u8], batch_blocks: Size) -> List<Sample> {
  proved require payload.size == @bytes_before(@grids.size)
  claim @fits(result) and @has_sent(0, @grids.size, payload, result)

  var samples = List.filled(@frame_size(), Sample { re: 0.0, im: 0.0 })
  if @is_one_batch(batch_blocks) {
    @transmit_channels(0, @grids.size, payload, edit samples)
    return samples
  }

  batches = @batches(batch_blocks)
  size = batches.channels * @burst_size()
  parallel.each_index(batches.count(), number => {
    invariant @has_sent(0, min(number * batches.channels, @grids.size), payload, samples)

    first = number * batches.channels
    @transmit_channels(
      first,
      min(first + batches.channels, @grids.size),
      payload[batches.bounds[number]..],
      edit samples.chunk_up_to(number, size),
    )
  })

  samples
}

// Writes the bursts of the channels in `first..end`. `bytes` and `samples` start with theirs.
fn Plan.transmit_channels(self, first: Size, end: Size, bytes: [u8], edit samples: [Sample]) {
  proved require first <= end <= @grids.size,
    @bytes_before(end) - @bytes_before(first) <= bytes.size
  claim @has_sent(first, end, bytes, samples)

  var at = 0
  for number, grid in @grids[first..end] {
    invariant at == @bytes_before(first + number) - @bytes_before(first)
    invariant @has_sent(first, first + number, bytes, samples)

    edit burst = samples.chunk(number, @burst_size())
    next = at + @blocks * bytes_per_block(grid)
    map_bits(first + number, grid, bytes[at..next], edit burst)
    at = next
  }
}

// Each channel in `first..end` has a burst that carries its share of the bytes. Both lists start
// with those of the channel `first`.
pub spec fn Plan.has_sent(self, first: Int, end: Int, bytes: [u8], samples: [Sample]) -> Bool {
  0 <= first <= end <= @grids.size
    and (end - first) * (36 * @blocks) <= samples.size
    and every channel in first..end {
      spec from = @bytes_before(channel) - @bytes_before(first)
      spec to = @bytes_before(channel + 1) - @bytes_before(first)
      0 <= from <= to <= bytes.size
        and carries(
          channel,
          @grids[channel],
          samples.chunk(channel - first, 36 * @blocks),
          bytes[from..to],
        )
    }
}
