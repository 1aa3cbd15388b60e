test "after a million blocks, the tracker is within a billionth of a radian of the drift" {
  set_time_limit(120s)
  drift = each(0.04, -0.0123456)
  points = [Sample { re: 1.0, im: 0.0 }; 32]
  var tracker = Tracker.new(:qam4, Sample { re: 0.0, im: 2.0 }, drift)
  for _ in 0..999_999 { _ = tracker.place_next(points) }

  // The channel doubles a point and turns it a quarter turn, and qam4's mean power is 2.
  places = tracker.place_next(points)
  for k in 0..32 {
    angle = drift * F64(36 * 999_999 + 4 + k)
    expect (places[k] * 2.0.sqrt()).is_near(-angle.sin(), 1e-9)
    expect (places[32 + k] * 2.0.sqrt()).is_near(-angle.cos(), 1e-9)
  }
}
