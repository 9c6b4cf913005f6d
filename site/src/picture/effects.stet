// Decorations that move by CSS alone.
import ./layout { translate }

// Wisps of warm water, rising from the warmer.
pub view Currents(warmth: F64) {
  if warmth > 0.0 {
    <g opacity={warmth.to_fixed(2)}>
      for i in 0..7 {
        <g transform={translate(130.0 + 60.0 * F64(i), 760.0)}>
          <path
            class="current"
            style.animation-delay="{-i * 1700}ms"
            d="M0 0 q-8 -12 0 -24 t0 -24 t0 -24"
          />
        </g>
      }
    </g>
  }
}

// The lights that drift up from the avenue when it's whole again.
pub view Celebration() {
  for i in 0..26 {
    <g transform="{translate(F64(130 + i * 137 % 360), 660.0)} scale({0.7 + F64(i % 4) / 10.0})">
      <path
        class="spark"
        style.animation-delay="{-i * 310}ms"
        d="M0 -10 Q1 -1 10 0 Q1 1 0 10 Q-1 1 -10 0 Q-1 -1 0 -10"
      />
    </g>
  }
}
