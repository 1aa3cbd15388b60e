test "one channel, in the caller's own buffers" {
  var samples = [Sample { re: 0.0, im: 0.0 }; 2 * block_size], scores = [i8(0); 128]
  expect bytes_per_block(:qam4) == 8
  map_bits(:qam4, "sixteen letters.", edit samples)

  arrived = Burst.new(samples)
  measured = arrived.measure()
  arrived.score(:qam4, measured, edit scores)
  expect decide(scores) == "sixteen letters.".bytes

  // Eight test points that measure 60 dB only assure 46.4 dB.
  expect recommend(measured) == :qam4096 and recommend(measured, 25.0) == :qam16
  expect densest_grid(measured.snr_db(), 25.0) == :qam1024
}
