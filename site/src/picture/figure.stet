// One glass diver, drawn with its ring at the origin.
import ../rules/diver { Name }

const belly_top = 24.0
const belly_height = 48.0
const glass_thickness = 2.5

// How tall a bubble is drawn when it only just holds its diver up.
const neutral_height = 24.0

fn bubble_height(name: Name, volume: Int) -> F64 {
  neutral_height * F64(volume) / F64(name.weight - name.glass_volume)
}

// The height at which a bubble of this volume would end, if it fits in the diver.
pub fn water_line(name: Name, volume: Int) -> F64? {
  height = bubble_height(name, volume)
  fits = 0.0 <= height <= belly_height - 2.0 * glass_thickness
  if fits { belly_top + glass_thickness + height } else { none }
}

pub view Figure(name: Name, bubble: Int, spin: F64 = 0.0, is_sinking: Bool = false) {
  live girth = 7.0 + F64(name.weight) / 380.0
  live inside = @girth - glass_thickness
  live turned = "scale({spin.cos().to_fixed(2)} 1)"

  <g class="figure tint-{name.name}">
    <circle class="wire" cy="2" r="3.5"/>
    <g transform={@turned}>
      <path class="wire" d="M0 72 v5 c6 2 5 10 0 9 c-2.5 0 -4 -2 -4 -4"/>
      <path class="limb" d="M{-@inside} 31 q-10 -1 -10 -12 M{@inside} 31 q10 2 9 13"/>
      <path class="limb" d="M-6 70 q-2 7 -7 7 M6 70 q2 7 7 7"/>
    </g>
    <rect
      class="belly"
      x={-@girth}
      y={belly_top}
      width={@girth * 2.0}
      height={belly_height}
      rx="11"
    />
    <rect
      class="air"
      x={-@inside}
      y={belly_top + glass_thickness}
      width={@inside * 2.0}
      height={bubble_height(name, bubble).to_fixed(1)}
      rx="8"
    />
    <path class="gleam" d="M{3.0 - @inside} 35 v26"/>
    <circle class="head" cy="15" r="10"/>
    <path class="gleam" d="M-7 11 a8 8 0 0 1 5 -4"/>
    if spin.cos() > 0.0 {
      <g transform="translate({(spin.sin() * 7.0).to_fixed(1)} 15.5) {@turned}">
        <circle class="face" r="6.8"/>
        <path class="eyes" d="M-2.7 -1.8 v.6 M2.7 -1.8 v.6"/>
        if is_sinking {
          <circle class="mouth" cy="3" r="1.3"/>
        } else {
          <path class="mouth" d="M-2.5 2 q2.5 2.8 5 0"/>
        }
      </g>
    }
  </g>
}
