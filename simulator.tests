import math { pi }

test "a channel scales and turns each sample" {
  var samples = [Sample { re: 1.0, im: 2.0 }], rng = random.new(1)
  Channel { gain: 3.0, rotation: pi / 2.0 }.carry(edit samples, edit rng)
  expect samples == [Sample { re: -6.0, im: 3.0 }]
}

test "the noise has the power that was asked for, half of it on each axis" {
  var samples = List.filled(20_000, Sample { re: 0.0, im: 0.0 }), rng = random.new(1)
  Channel.with_snr(20.0, gain: 2.0).carry(edit samples, edit rng)
  expect (samples.sum(s => s.power()) / 20_000.0).is_near(0.04, 0.001)
  expect (samples.sum(s => F64(s.re * s.re)) / 20_000.0).is_near(0.02, 0.001)
}

test "a channel with no gain and a ratio of minus infinity is silent" {
  expect Channel.with_snr(-F64.infinity(), gain: 0.0) == Channel { gain: 0.0 }
}

test "a drifting channel turns each sample further, counting from the first that it's handed" {
  var samples = List.filled(5, Sample { re: 1.0, im: 0.0 }), rng = random.new(1)
  Channel { gain: 2.0, rotation: pi, drift: pi / 2.0 }.carry(edit samples[1..], edit rng)
  expect samples.map(s => (s.re.round(), s.im.round()))
    == [(1.0, 0.0), (-2.0, 0.0), (0.0, -2.0), (2.0, 0.0), (0.0, 2.0)]
}

test "a channel has no drift unless it's given one" {
  expect Channel {}.drift == 0.0 and Channel.with_snr(10.0).drift == 0.0
  expect Channel.with_snr(10.0, drift: 0.01).drift == 0.01
}
