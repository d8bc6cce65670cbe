// Ripples on the wet pavement. They're animated by CSS, so they cost the weaving nothing.

const ripple_count = 36

pub view Rain() {
  <div class="rain">
    // Stepping by irrational shares spreads the ripples evenly, and shows no pattern.
    for i in 0..ripple_count {
      <i
        style.left="{scatter(i, 0.7549) * 100.0}%"
        style.top="{scatter(i, 0.5698) * 100.0}%"
        style.animation-duration="{4.0 + 3.0 * scatter(i, 0.4142)}s"
        style.animation-delay="{-7.0 * scatter(i, 0.618)}s"
      ></i>
    }
  </div>
}

fn scatter(index: Int, step: F64) -> F64 { (F64(index + 1) * step).floor_mod(1.0).round_to(3) }
