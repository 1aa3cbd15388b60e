// Turns a frame's samples into a Reception.

part of frame

// A plan that was damaged on its way may call for more samples than a Size can count.
pub data WrongFrameSize { size: Size, expected: i128 }

WrongFrameSize is Shown {
  fn text(self) -> Text {
    "a frame has {@size} samples, but its plan calls for {@expected}"
  }
}

// Measures each channel of a frame, and scores its bits. With `follow_drift`, each channel's drift
// is measured too, and undone.
pub fn Plan.receive(self, samples: [Sample], follow_drift: Bool = false) -> Reception
    fails WrongFrameSize | BadBurst {
  // It refuses just what can't be used, and says why.
  claim succeeds == (@fits(samples) and all_usable(samples))
  claim if not @fits(samples) { fails WrongFrameSize }
  claim if @fits(samples) and fails { fails :not_finite(at) and is_first_unusable(samples, at) }

  // There's a score for each bit and an estimate for each channel, and no score is out of range.
  claim if succeeds {
    result.scores.size == 8 * @capacity() and result.estimates.size == @grids.size
  }

  claim if succeeds { in_range(result.scores) }
  claim if succeeds { @has_received(samples, follow_drift, result) }

  @receive_in_batches(samples, follow_drift, blocks_per_batch)
}

fn Plan.receive_in_batches(
  self,
  samples: [Sample],
  follow_drift: Bool,
  batch_blocks: Size,
) -> Reception fails WrongFrameSize | BadBurst {
  claim if not @fits(samples) { fails WrongFrameSize }
  claim if @fits(samples) and fails { fails :not_finite(at) and is_first_unusable(samples, at) }
  claim if succeeds {
    all_usable(samples) and @has_received(samples, follow_drift, result)
  }

  expected = i128(@grids.size) * @burst_size()
  if samples.size != expected { fail WrongFrameSize { size: samples.size, expected } }

  if @is_one_batch(batch_blocks) {
    var scores = List.filled(8 * @capacity(), i8(0))
    estimates = @receive_channels(0, @grids.size, samples, follow_drift, edit scores).estimates()
    return Reception { scores, estimates }
  }

  batches = @batches(batch_blocks)
  bounds = batches.bounds.map(bytes => 8 * bytes)
  var scores = List.filled(bounds[batches.count()], i8(0))
  outcomes = parallel.map_parts(edit scores, bounds, (number, edit part) => {
    invariant if all_usable(samples) {
      in_range(scores[..bounds[number]])
        and @has_scored(
          0,
          min(number * batches.channels, @grids.size),
          samples,
          follow_drift,
          scores[..bounds[number]],
        )
    }

    first = number * batches.channels
    @receive_channels(
      first,
      min(first + batches.channels, @grids.size),
      samples,
      follow_drift,
      edit part,
    )
  })

  prove every number, outcome in outcomes {
    @is_outcome(
      number * batches.channels,
      min((number + 1) * batches.channels, @grids.size),
      samples,
      follow_drift,
      outcome,
    )
  }

  // If several batches have a bad sample, the first is the one that's reported.
  var estimates = List<Estimate>()
  estimates.reserve_exact(@grids.size)
  for number, outcome in take outcomes {
    invariant estimates.size == min(number * batches.channels, @grids.size)
    invariant every i in 0..estimates.size * (36 * @blocks) { samples[i].is_usable() }
    invariant @has_measured(0, estimates.size, samples, follow_drift, estimates)

    estimates.append(outcome.estimates())
  }

  Reception { scores, estimates }
}

// What became of some channels. It's a value and not a failure, since nothing can be proved of a
// parallel loop whose passes fail.
type Outcome = measured(List<Estimate>) | not_finite(Size)

fn Outcome.estimates(take self) -> List<Estimate> fails BadBurst {
  match take self {
    :measured(estimates) => estimates
    :not_finite(at) => fail BadBurst.not_finite(at)
  }
}

spec fn Plan.is_outcome(
  self,
  first: Int,
  end: Int,
  samples: [Sample],
  follow_drift: Bool,
  outcome: Outcome,
) -> Bool {
  spec from = first * (36 * @blocks)
  spec to = end * (36 * @blocks)
  0 <= from <= to <= samples.size and match outcome {
    :measured(estimates) => @has_measured(first, end, samples, follow_drift, estimates)
      and every i in from..to { samples[i].is_usable() }
    :not_finite(at) => from <= at < to
      and not samples[at].is_usable()
      and every i in from..at { samples[i].is_usable() }
  }
}

// Receives the channels in `first..end` of a whole frame. `scores` is just theirs.
fn Plan.receive_channels(
  self,
  first: Size,
  end: Size,
  samples: [Sample],
  follow_drift: Bool,
  edit scores: [i8],
) -> Outcome {
  proved require first <= end <= @grids.size, @fits(samples)
  proved require scores.size == 8 * (@bytes_before(end) - @bytes_before(first))
  claim @is_outcome(first, end, samples, follow_drift, result)
  claim if result is :measured(_) {
    in_range(scores) and @has_scored(first, end, samples, follow_drift, scores)
  }

  size = @burst_size()
  var estimates = List<Estimate>(), at = 0
  estimates.reserve_exact(end - first)
  for channel in first..end {
    invariant at == 8 * (@bytes_before(channel) - @bytes_before(first))

    // No bad sample has been passed, so one that's found is the first.
    invariant every i in first * size..channel * size { samples[i].is_usable() }
    invariant at <= scores.size and in_range(scores[..at])
    invariant @has_scored(first, channel, samples, follow_drift, scores[..at])

    burst = Burst.new(channel, samples.chunk(channel, size)) catch problem {
      :not_finite(offset) = problem else never
      return :not_finite(channel * size + offset)
    }

    estimate = burst.measure(@grids[channel], follow_drift)
    count = burst.bit_count(@grids[channel])
    burst.score(@grids[channel], estimate, edit scores[at..at + count])
    estimates.push(estimate)
    at += count
  }

  :measured(estimates)
}

// Each channel was measured from its own burst, and its bits were scored by that measurement.
pub spec fn Plan.has_received(
  self,
  samples: [Sample],
  follow_drift: Bool,
  reception: Reception,
) -> Bool {
  @fits(samples)
    and reception.scores.size == 8 * @bytes_before(@grids.size)
    and in_range(reception.scores)
    and @has_measured(0, @grids.size, samples, follow_drift, reception.estimates)
    and @has_scored(0, @grids.size, samples, follow_drift, reception.scores)
}

// In these two, `estimates` and `scores` start with those of the channel `first`.
pub spec fn Plan.has_measured(
  self,
  first: Int,
  end: Int,
  samples: [Sample],
  follow_drift: Bool,
  estimates: [Estimate],
) -> Bool {
  0 <= first <= end <= @grids.size
    and @fits(samples)
    and estimates.size == end - first
    and every channel in first..end {
      spec burst = samples.chunk(channel, 36 * @blocks)
      identical(
        estimates[channel - first],
        measure_burst(channel, @grids[channel], burst, follow_drift),
      )
    }
}

pub spec fn Plan.has_scored(
  self,
  first: Int,
  end: Int,
  samples: [Sample],
  follow_drift: Bool,
  scores: [i8],
) -> Bool {
  0 <= first <= end <= @grids.size and @fits(samples) and every channel in first..end {
    spec grid = @grids[channel]
    spec burst = samples.chunk(channel, 36 * @blocks)
    spec from = 8 * (@bytes_before(channel) - @bytes_before(first))
    spec to = 8 * (@bytes_before(channel + 1) - @bytes_before(first))
    0 <= from <= to <= scores.size
      and is_scored(
        grid,
        measure_burst(channel, grid, burst, follow_drift),
        burst,
        scores[from..to],
      )
  }
}
