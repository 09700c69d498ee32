test "the series is close to the ratio of sines that it stands for" {
  scale = each(1.0, 1e-9)
  for degrees in 1..=90 {
    angle = F64(degrees).to_radians() * scale
    for t in [0.0, 1e-30, 0.01, 0.25, 0.5, 0.6, 0.99, 1.0] {
      expected = (t * angle).sin() / angle.sin()
      expect (share(t, angle.cos()) - expected).abs() <= 1e-9 * expected
    }
  }
}
