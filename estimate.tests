test "a signal under -60 dB counts as none" {
  expect Estimate.of(Sample { re: 1.0, im: 0.0 }, 0.9e6, 4).gain() == 1.0
  expect Estimate.of(Sample { re: 1.0, im: 0.0 }, 1.1e6, 4).gain() == 0.0
}

fn estimate_at(snr_db: F64, test_points: Size) -> Estimate {
  require test_points >= 1

  Estimate.of(Sample { re: 1.0, im: 0.0 }, 10.0.pow(-snr_db / 10.0), test_points)
}

test "more test points earn a smaller discount" {
  for (test_points, discount) in [(64, 3.5), (256, 1.7), (1024, 0.8), (1 << 40, 0.0)] {
    expect estimate_at(30.0, test_points).assured_snr_db().is_near(30.0 - discount, 0.15)
  }
}

test "the assured ratio is below the measured one" (level: u8, blocks: u32) {
  estimate = estimate_at(F64(level) / 2.0 - 59.0, 4 * (Int(blocks) + 1))
  expect estimate.assured_snr_db() < estimate.snr_db()
}

fn followed_at(snr_db: F64, test_points: Size) -> Estimate {
  require test_points >= 8

  Estimate { ..estimate_at(snr_db, test_points), drift: 0.0 }
}

test "measuring the drift too earns a larger discount" {
  for (test_points, discount) in [(8, 16.7), (64, 4.0), (256, 1.9), (1024, 0.9), (1 << 40, 0.0)] {
    expect followed_at(60.0, test_points).assured_snr_db().is_near(60.0 - discount, 0.15)
  }
}
