// A few test points can be lucky, and measure a channel as better than it is. This works out how
// much of a measured ratio can be trusted, if the noise is white and Gaussian.

part proofs/discount

// The most that the chance may be of a channel's being worse than its assured ratio.
const risk = 1e-6

// Half of the risk is that the noise measured low, and half that the gain measured high.
const surprise = -(risk / 2.0).ln()

const ln_2 = 2.0.ln()

// On average, the error in a measured drift moves a data point by at most this many times the power
// that the error in the response does. That's for two blocks, and it falls to a half for many.
const drift_error = 1.13

// The allowance for luck in a number of test points.
pub type Discount {
  pub readonly test_points: Size,
  pub readonly with_drift: Bool,
  noise_fraction: F64,
  gain_error: F64,

  // Errors in the measurement move each point too, as this many times the noise would.
  noise_growth: F64,
}
  claim @test_points >= 1 and 0.0 <= @noise_fraction <= 1.0 and 1e-8 <= @gain_error <= 4.0
  claim 1.0 <= @noise_growth <= 2.0

pub fn Discount.new(test_points: Size, with_drift: Bool) -> Discount {
  proved require test_points >= (if with_drift { 8 } else { 1 })

  count = F64(test_points)
  if not with_drift {
    return Discount {
      test_points,
      with_drift,
      noise_fraction: least_noise_fraction(count - 1.0, surprise),
      gain_error: (surprise / count).sqrt(),
      noise_growth: 1.0 + 1.0 / count,
    }
  }

  // The search could have settled on any drift at which the noise happened to look like signal. By
  // Rice's formula, that gives luck fewer chances than there are test points. So the risk is shared
  // among that many, rounded up to a power of 2.
  surprise_at_any = surprise + ln_2 * F64((test_points - 1).bit_width())

  // Fitting the drift absorbs another half of a point's worth of the noise.
  left = count - 1.5
  prove 0.0 <= left / (count - 1.0) <= 1.0
  Discount {
    test_points,
    with_drift,
    noise_fraction: least_noise_fraction(left, surprise_at_any) * (left / (count - 1.0)),
    gain_error: (surprise_at_any / count).sqrt(),
    noise_growth: 1.0 + (1.0 + drift_error) / count,
  }
}

// Returns the ratio of signal to noise that can be trusted, or none if luck could account for all
// of the signal. Neither ratio is in decibels.
pub fn Discount.assured_snr(self, snr: F64) -> F64? {
  claim if snr == 0.0 { result is none }

  // It's never more than was measured.
  claim if result is some(ratio) and 0.0 <= snr <= 1e7 { ratio <= snr }

  amplitude = (snr * @noise_fraction).sqrt() - @gain_error
  if amplitude <= 0.0 { return none }

  proof discount_lowers(snr, @noise_fraction, @gain_error)

  // Dividing by the growth can only lower it further.
  proof dividing_lowers(amplitude * amplitude, @noise_growth)

  amplitude * amplitude / @noise_growth
}

// Returns a fraction r such that the mean power of n samples of noise is under r times its true
// power with a chance of at most exp(-rarity). By Chernoff's bound, that chance is at most
// exp(-n (r - 1 - ln r)).
fn least_noise_fraction(n: F64, rarity: F64) -> F64 {
  claim 0.0 <= result <= 1.0

  var safe = 0.0, unsafe = 1.0
  for _ in 0..20 {
    invariant 0.0 <= safe <= 1.0 and 0.0 <= unsafe <= 1.0

    r = (safe + unsafe) / 2.0
    if n * (r - 1.0 - r.ln()) >= rarity { safe = r } else { unsafe = r }
  }

  safe
}

// A discount is slow to work out, and a frame's channels all have bursts of one length. So this
// keeps the last of each kind. Even a frame that was followed may need both, since a silent channel
// has no drift.
pub type Discounts { steady: Discount?, followed: Discount? }
  claim is_right(@steady, with_drift: false) and is_right(@followed, with_drift: true)

spec fn is_right(kept: Discount?, with_drift: Bool) -> Bool {
  if kept is some(discount) {
    discount.test_points >= (if with_drift { 8 } else { 1 })
      and identical(discount, Discount.new(discount.test_points, with_drift))
  }
}

pub fn Discounts.new() -> Discounts { Discounts { steady: none, followed: none } }

pub inline fn Discounts.get(edit self, test_points: Size, with_drift: Bool) -> Discount {
  proved require test_points >= (if with_drift { 8 } else { 1 })
  claim identical(result, Discount.new(test_points, with_drift))

  edit kept = if with_drift { @followed } else { @steady }
  if kept is some(last) and last.test_points == test_points { return last }
  discount = Discount.new(test_points, with_drift)
  kept = discount
  discount
}
