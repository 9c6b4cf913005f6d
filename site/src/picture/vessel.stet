// The bottle itself, the water in it, the warmer under it and the hands that squeeze it.
import ../rules/water { Water, centimeter, coolest, hardest_squeeze, warmest }
import ./effects { Currents }
import ./layout { depth_y, left_wall, right_wall, translate }

const deepest_dent = 19.0

fn dent(water: Water) -> F64 { deepest_dent * F64(water.squeeze) / F64(hardest_squeeze) }
fn warmth(water: Water) -> F64 { F64(water.temperature - coolest) / F64(warmest - coolest) }

fn outline(water: Water) -> Text {
  left = (left_wall + dent(water)).to_fixed(1)
  right = (right_wall - dent(water)).to_fixed(1)
  "M268 44 V72 C268 118 112 96 112 190 V270 C112 360 {left} 390 {left} 460 S112 560 112 650"
    + " V800 Q112 834 146 834 H474 Q508 834 508 800"
    + " V650 C508 560 {right} 530 {right} 460 S508 360 508 270 V190 C508 96 352 118 352 72 V44 Z"
}

// `children` are drawn inside the bottle, under the water.
pub view Vessel(water: Water, children: view()) {
  live shape = outline(water)

  <Paints/>
  <clipPath id="inside"><path d={@shape}/></clipPath>
  <ellipse fill="url(#halo)" cx="310" cy="480" rx="310" ry="420"/>
  <g clip-path="url(#inside)">
    <rect class="headroom" x="100" y="40" width="420" height="170"/>
    <path class="wave far" d="M20 194 q22.5 -7 45 0 {"t45 0 ".repeat(13)} v30 H20 Z"/>
    <path class="wave" d="M20 197 q22.5 -6 45 0 {"t45 0 ".repeat(13)} v30 H20 Z"/>
    <rect fill="url(#depths)" x="100" y="204" width="420" height="640"/>
    <path
      fill="url(#rays)"
      d="M190 200 h46 l-70 470 h-90 Z M290 200 h24 l-22 430 h-60 Z M380 200 h52 l20 480 h-110 Z"
    />
    <rect
      class="warmth"
      fill="url(#warmth)"
      opacity={warmth(water).to_fixed(2)}
      x="100"
      y="204"
      width="420"
      height="640"
    />
    children()
    <Currents warmth={warmth(water)}/>
  </g>
  <path class="glass" d={@shape}/>
  <path class="shine" d="M128 176 C140 132 200 126 246 110"/>
  <Ruler/>
  <Cork/>
  <Warmer warmth={warmth(water)}/>
  <Hands water={water}/>
}

view Paints() {
  <defs>
    <linearGradient id="depths" x2="0" y2="1">
      <stop offset="0" stop-color="#1f93a8"/>
      <stop offset="0.45" stop-color="#14658a"/>
      <stop offset="1" stop-color="#0e2f5c"/>
    </linearGradient>
    <linearGradient id="rays" x2="0" y2="1">
      <stop offset="0" stop-color="#d8ffff" stop-opacity="0.16"/>
      <stop offset="1" stop-color="#d8ffff" stop-opacity="0"/>
    </linearGradient>
    <linearGradient id="warmth" x2="0" y2="1">
      <stop offset="0" stop-color="#5a5bd8" stop-opacity="0"/>
      <stop offset="0.4" stop-color="#8f48b8" stop-opacity="0.45"/>
      <stop offset="0.7" stop-color="#f0506e" stop-opacity="0.7"/>
      <stop offset="1" stop-color="#ff7a3c" stop-opacity="0.8"/>
    </linearGradient>
    <linearGradient id="sleeve">
      <stop offset="0" stop-color="#b5483f" stop-opacity="0"/>
      <stop offset="0.7" stop-color="#b5483f"/>
    </linearGradient>
    <radialGradient id="halo">
      <stop offset="0.4" stop-color="#2fb3c9" stop-opacity="0.24"/>
      <stop offset="1" stop-color="#2fb3c9" stop-opacity="0"/>
    </radialGradient>
  </defs>
}

view Ruler() {
  <g class="ruler">
    for centimeters in 0..=100 by 20 {
      y = depth_y(centimeters * centimeter)
      <path d="M{right_wall + 5.0} {y} h7"/>
      <text x={right_wall + 17.0} y={y + 4.5}>"{centimeters} cm"</text>
    }
  </g>
}

view Cork() {
  <path class="cork" d="M270 14 q0 -6 6 -6 h68 q6 0 6 6 l-4 52 q-36 7 -72 0 Z"/>
  <path class="pores" d="M286 20 h5 M318 17 h7 M303 28 h4 M333 29 h4 M292 59 h6 M324 60 h5"/>
  <rect class="lip" x="260" y="37" width="100" height="14" rx="7"/>
}

view Warmer(warmth: F64) {
  <ellipse class="shadow" cx="310" cy="884" rx="250" ry="12"/>
  <path class="feet" d="M134 868 h40 l-5 16 h-30 Z M446 868 h40 l-5 16 h-30 Z"/>
  <rect class="copper" x="108" y="838" width="404" height="34" rx="9"/>
  <rect class="rim" x="98" y="832" width="424" height="10" rx="5"/>
  <path class="vents" d="M140 857 H484"/>
  <path class="vents lit" opacity={warmth.to_fixed(2)} d="M140 857 H484"/>
}

// The hands wait just clear of the bottle, and close on it with the first of the squeeze. They fit
// between two of the ruler's marks.
view Hands(water: Water) {
  live reach = dent(water) - max(0.0, 12.0 - dent(water) * 12.0) - 2.0

  <g transform="{translate(left_wall + @reach, 486.0)} scale(0.62)"><Hand/></g>
  <g transform="{translate(right_wall - @reach, 486.0)} scale(-0.62 0.62)"><Hand/></g>
}

view Hand() {
  <path class="finger" d="M-24 -10 Q-24 -40 -27 -60"/>
  <path class="finger" d="M-9 -4 Q-8 -40 -14 -68"/>
  <path
    class="palm"
    d="M-1 -22 C2 10 2 34 -14 44 L-48 64 L-68 30 L-42 12 C-35 4 -33 -8 -33 -22 Q-17 -30 -1 -22 Z"
  />
  <path class="finger" d="M-30 18 Q-46 0 -49 -24"/>
  <path class="crease" d="M-38 -12 Q-32 4 -22 10 M-21 -62 Q-16 -42 -17 -26"/>
  <g transform="translate(-54 45) rotate(-30)">
    <rect fill="url(#sleeve)" x="-52" y="-27" width="46" height="54" rx="8"/>
    <rect class="cuff" x="-12" y="-24" width="16" height="48" rx="5"/>
  </g>
}
