test "each place on the plain is in the plot around it, and no place beyond is in any" (
  x: i16,
  y: i16,
) {
  (layout, at) = (Layout.of(vec2(68, 42)), vec2(F32(x % 800), F32(y % 500)) / 10)
  if layout.plot_at(at) is some(plot) {
    expect 0 <= plot < 68 * 42 and (layout.middle_of(plot) - at).max_abs_component() <= 1
  } else {
    expect at.x.abs() >= 68 or at.y.abs() >= 42
  }
}
