// The ornaments. Each is drawn with its ring at the origin, and is 54 units tall.
import ../rules/avenue { Ornament }

// How far each one's drawing goes to the left and the right of its ring.
pub table sides_of(ornament: Ornament) -> (F64, F64) {
  :cat     => (-15.0, 22.0)
  :lantern => (-15.0, 15.0)
  :postbox => (-14.0, 14.0)
  :bell    => (-21.0, 21.0)
  :horse   => (-26.0, 25.0)
}

pub view Trinket(ornament: Ornament, has_ring: Bool = true) {
  <g class="trinket {ornament.name}">
    if has_ring { <path class="ring" d="M0 6 a4 4 0 1 1 0.1 0 v6"/> }
    match ornament {
      :cat => <Cat/>
      :lantern => <Lantern/>
      :postbox => <Postbox/>
      :bell => <Bell/>
      :horse => <Horse/>
    }
  </g>
}

view Cat() {
  <path class="line" stroke="#e8913f" stroke-width="4" d="M8 51 q12 1 10 -9 q-1 -5 2 -8"/>
  <path fill="#f5a54e" d="M-6 28 C-13 38 -14 54 -7 54 H7 C14 54 13 38 6 28 Z"/>
  <path fill="#ffe9c8" d="M0 31 q-7 9 -3 23 h6 q4 -14 -3 -23"/>
  <path fill="#f5a54e" d="M-10 20 v-12 l7 5 h6 l7 -5 v12 a10 10 0 0 1 -20 0"/>
  <path class="line" stroke="#4b2c17" stroke-width="2.2" d="M-4 20 v1 M4 20 v1 M0 24.5 h0.1"/>
  <path class="line" stroke="#ffe9c8" d="M-6 25 l-8 1 M6 25 l8 1"/>
}

view Lantern() {
  <path fill="#ffe9a0" d="M-11 22 H11 L8 47 H-8 Z"/>
  <path fill="#ff9d3c" d="M0 29 q7 10 0 14 q-7 -4 0 -14"/>
  <path class="line" stroke="#3aa58a" stroke-width="2.4" d="M-11 22 L-8 47 M11 22 L8 47"/>
  <path fill="#48bd9e" d="M-15 23 L-4 11 H4 L15 23 Z M-10 46 H10 L7 50 L12 54 H-12 L-7 50 Z"/>
}

view Postbox() {
  <path fill="#e8504a" d="M-11 19 H11 V50 H-11 Z"/>
  <path fill="#ff7166" d="M-14 21 q0 -10 14 -10 t14 10 Z"/>
  <path fill="#2c2136" d="M-7 25 H7 v3.5 H-7 Z M-13 48 H13 v6 H-13 Z"/>
  <path fill="#fff1d6" d="M-6 34 H6 v8 H-6 Z"/>
  <path class="line" stroke="#e8504a" d="M-6 34 l6 5 l6 -5"/>
}

view Bell() {
  <circle fill="#b9822a" cy="50" r="4"/>
  <path fill="#f5c04d" d="M-19 47 C-9 39 -16 11 0 11 S9 39 19 47 Z"/>
  <path class="line" stroke="#d69a30" stroke-width="4" d="M-19 47 H19"/>
  <path class="line" stroke="#fff3c4" stroke-width="2" d="M-5 18 q-3 6 -3 16"/>
}

view Horse() {
  <path
    class="line"
    stroke="#cfd9e4"
    stroke-width="3.4"
    d="M-14 31 l-3 8 l1 9 M-9 32 l1 16 M6 32 v16 M10 30 l8 4 l-2 7"
  />
  <path class="line" stroke="#93a7c4" stroke-width="3.6" d="M-17 22 q-8 0 -7 14 M11 6 q-7 4 -8 14"/>
  <path
    fill="#eef2f6"
    d="M-18 26 q0 -7 9 -6 h11 Q6 9 12 6 l1 -4 l3 5 l9 9 l-3 4 l-8 -3 q1 18 -8 18 h-16 q-8 0 -8 -9"
  />
  <path class="ring" d="M0 12 l-3 8"/>
  <path fill="#d9534f" d="M-8 19.5 h9 v6 q-4.5 5 -9 0 Z"/>
  <circle fill="#35425c" cx="16" cy="11.5" r="1.1"/>
  <rect fill="#93a7c4" x="-23" y="48" width="46" height="6" rx="2"/>
}
