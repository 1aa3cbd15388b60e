import random
import ./helpers { data_grids, sounding, zero }
import ./simulator { Channel }

test "one channel, in the caller's own buffers" {
  var samples = [Sample { re: 0.0, im: 0.0 }; 2 * block_size], scores = [i8(0); 128]
  expect bytes_per_block(:qam4) == 8
  map_bits(0, :qam4, "sixteen letters.", edit samples)

  arrived = Burst.new(0, samples)
  measured = arrived.measure(:qam4)
  arrived.score(:qam4, measured, edit scores)
  expect decide(scores) == "sixteen letters.".bytes

  // Eight test points that measure 60 dB only assure 46.4 dB.
  expect recommend(measured) == :qam4096 and recommend(measured, 25.0) == :qam16
  expect densest_grid(measured.snr_db(), 25.0) == :qam1024
}

test "given its number, the calls for one channel agree with a frame's" (seed: u32) {
  var rng = random.new(seed)
  plan = Plan { grids: data_grids, blocks: each(1, 3, 64) }
  payload = rng.bytes(plan.capacity())
  sent = plan.transmit(payload)
  var heard = copy sent
  Channel.with_snr(60.0 * rng.float(), 0.3, 7.0 * rng.float()).carry(edit heard, edit rng)

  // A few crackles, so that on some channels it's the data ratio that decides.
  for _ in 0..3 { heard[rng.below(heard.size)].re = 3.0 }
  reception = plan.receive(heard)

  var at = 0
  for channel, on in plan.grids {
    next = at + plan.blocks * bytes_per_block(on)
    var samples = List.filled(plan.burst_size(), zero)
    map_bits(channel, on, payload[at..next], edit samples)
    expect samples == sent.chunk(channel, samples.size)

    arrived = Burst.new(channel, heard.chunk(channel, samples.size))
    measured = arrived.measure(on)
    expect measured == reception.estimates[channel]
    expect recommend(measured) == reception.recommend()[channel]

    var scores = List.filled(arrived.bit_count(on), i8(0))
    arrived.score(on, measured, edit scores)
    expect scores == reception.scores[8 * at..8 * next]
    at = next
  }
}

test "a burst is only heard as the channel that it was sent on" {
  var rng = random.new(1), samples = List.filled(64 * block_size, zero)
  map_bits(1, :qam16, rng.bytes(64 * bytes_per_block(:qam16)), edit samples)
  expect recommend(Burst.new(1, samples).measure(:qam16)) == :qam4096

  near = Burst.new(each(0, 2, 4), samples)
  silence = near.measure(:qam16)
  var scores = List.filled(near.bit_count(:qam16), i8(1))
  near.score(:qam16, silence, edit scores)
  expect silence.gain() == 0.0 and silence.data_ratio_db is none and recommend(silence) == :off
  expect scores.all(score => score == 0)

  four_away = Burst.new(5, samples).measure(:qam16)
  expect four_away.gain() > 0.0 and recommend(four_away) == :off
}

test "whatever was measured can be simulated" (seed: u32) {
  var rng = random.new(seed)
  channel = Channel {
    gain: each(0.0, 10.0.pow(84.0 * rng.float() - 47.0)),
    noise: each(0.0, 10.0.pow(164.0 * rng.float() - 94.0)),
  }

  measured = Burst.new(0, sounding(channel, 2, edit rng)).measure(:off)
  replay = Channel.with_snr(measured.snr_db(), measured.gain(), measured.rotation())
  expected = if measured.gain() == 0.0 { 0.0 } else { measured.noise }
  expect replay.noise.is_near(expected, 1e-9 * expected)
}
