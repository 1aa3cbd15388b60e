import random
import ./helpers { sounding }
import ./simulator { Channel }

test "one channel, in the caller's own buffers" {
  var samples = [Sample { re: 0.0, im: 0.0 }; 2 * block_size], scores = [i8(0); 128]
  expect bytes_per_block(:qam4) == 8
  map_bits(:qam4, "sixteen letters.", edit samples)

  arrived = Burst.new(samples)
  measured = arrived.measure()
  arrived.score(:qam4, measured, edit scores)
  expect decide(scores) == "sixteen letters.".bytes

  // Eight test points that measure 60 dB only assure 46.4 dB.
  expect recommend(measured) == :qam4096 and recommend(measured, 25.0) == :qam16
  expect densest_grid(measured.snr_db(), 25.0) == :qam1024
}

test "whatever was measured can be simulated" (seed: u32) {
  var rng = random.new(seed)
  channel = Channel {
    gain: each(0.0, 10.0.pow(84.0 * rng.float() - 47.0)),
    noise: each(0.0, 10.0.pow(164.0 * rng.float() - 94.0)),
  }

  measured = Burst.new(sounding(channel, 2, edit rng)).measure()
  replay = Channel.with_snr(measured.snr_db(), measured.gain(), measured.rotation())
  expected = if measured.gain() == 0.0 { 0.0 } else { measured.noise }
  expect replay.noise.is_near(expected, 1e-9 * expected)
}
