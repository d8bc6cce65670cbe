test "each paper has 300 pixels to the inch, in each shape" {
  millimeters = [(210.0, 297.0), (297.0, 420.0), (420.0, 594.0), (18.0 * 25.4, 24.0 * 25.4)]
  for i, size in Paper.all {
    (short, long) = (in_pixels(millimeters[i].0), in_pixels(millimeters[i].1))
    expect size.pixels(:portrait) == (short, long) and size.pixels(:landscape) == (long, short)
    expect size.pixels(:square) == (short, short)
  }
}

fn in_pixels(millimeters: F64) -> Int { (millimeters / 25.4 * 300.0).round().to_int_clamped() }
