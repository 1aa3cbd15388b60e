import random
import ./helpers { Grids, arrivals, data_grids, expect_same_by_channel, sounding, zero }
import ./simulator { Channel }
import ./test/support/signals { any_drift }

test "one channel, in the caller's own buffers" {
  var samples = [Sample { re: 0.0, im: 0.0 }; 2 * block_size], scores = [i8(0); 128]
  expect bytes_per_block(:qam4) == 8
  map_bits(0, :qam4, "sixteen letters.", edit samples)

  arrived = Burst.new(0, samples)
  measured = arrived.measure(:qam4)
  arrived.score(:qam4, measured, edit scores)
  expect decide(scores) == "sixteen letters.".bytes

  // Eight test points that measure 60 dB only assure 46.4 dB.
  expect recommend(measured) == :qam4096 and recommend(measured, 25.0) == :qam16
  expect densest_grid(measured.snr_db(), 25.0) == :qam1024
}

test "given its number, the calls for one channel agree with a frame's" (drawn: Grids, seed: u32) {
  var rng = random.new(seed)
  follow_drift = each(false, true)
  (grids, blocks) =
    each((drawn, 1 + rng.below(9)), (data_grids, 1), (data_grids, 3), (data_grids, 64))
  plan = Plan { grids, blocks }
  payload = rng.bytes(plan.capacity())
  sent = plan.transmit(payload)

  var at = 0
  for channel, on in grids {
    next = at + blocks * bytes_per_block(on)
    var samples = List.filled(plan.burst_size(), zero)
    map_bits(channel, on, payload[at..next], edit samples)
    expect samples == sent.chunk(channel, samples.size)
    at = next
  }

  // Some channels are silent, and so have no drift, and others are too fast to follow.
  channels = grids.map(_ => {
    gain = if rng.chance(0.2) { 0.0 } else { 0.3 }
    drift = if follow_drift { 1.5 * any_drift(edit rng) } else { 0.0 }
    Channel.with_snr(60.0 * rng.float(), gain, 7.0 * rng.float(), drift)
  })

  // A few crackles, so that on some channels it's the data ratio that decides.
  var heard = arrivals(plan, payload, channels, edit rng)
  for _ in 0..grids.size / 2 { heard[rng.below(heard.size)].re = 3.0 }
  expect_same_by_channel(plan, heard, follow_drift)
}

test "a burst is only heard as the channel that it was sent on" {
  var rng = random.new(1), samples = List.filled(64 * block_size, zero)
  map_bits(1, :qam16, rng.bytes(64 * bytes_per_block(:qam16)), edit samples)
  expect recommend(Burst.new(1, samples).measure(:qam16)) == :qam4096

  near = Burst.new(each(0, 2, 4), samples)
  silence = near.measure(:qam16)
  var scores = List.filled(near.bit_count(:qam16), i8(1))
  near.score(:qam16, silence, edit scores)
  expect silence.gain() == 0.0 and silence.data_ratio_db is none and recommend(silence) == :off
  expect scores.all(score => score == 0)

  four_away = Burst.new(5, samples).measure(:qam16)
  expect four_away.gain() > 0.0 and recommend(four_away) == :off
}

test "whatever was measured can be simulated" (seed: u32) {
  var rng = random.new(seed)
  channel = Channel {
    gain: each(0.0, 10.0.pow(84.0 * rng.float() - 47.0)),
    noise: each(0.0, 10.0.pow(164.0 * rng.float() - 94.0)),
  }

  measured = Burst.new(0, sounding(channel, 2, edit rng)).measure(:off)
  replay = Channel.with_snr(measured.snr_db(), measured.gain(), measured.rotation())
  expected = if measured.gain() == 0.0 { 0.0 } else { measured.noise }
  expect replay.noise.is_near(expected, 1e-9 * expected)
}
