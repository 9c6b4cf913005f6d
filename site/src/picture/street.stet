// The sunken avenue. Each building is drawn with its doorstep at the origin.
import ../rules/avenue { Building }
import ./layout { lane_x, translate }
import ./trinket { Trinket }

const doorstep_y = 774.0

// `occupied` are the buildings that have a team in front of them.
pub view Street(lit: List<Building>, occupied: List<Building>) {
  <radialGradient id="lamplight">
    <stop offset="0" stop-color="#ffd66b" stop-opacity="0.55"/>
    <stop offset="1" stop-color="#ffd66b" stop-opacity="0"/>
  </radialGradient>
  <path
    class="skyline"
    d="M100 780 V640 l24 -26 l24 26 v-50 h30 v-18 l16 -30 l16 30 v50 h34 v-44 l22 -22 l22 22 v30 h86 v-46 h14 v-14 h10 v14 h22 v60 l26 -34 l26 34 h50 V780 Z"
  />
  for building in Building.all {
    <ellipse
      class="glow"
      class.lit={lit.has(building)}
      fill="url(#lamplight)"
      cx={lane_x(building)}
      cy="680"
      rx="80"
      ry="160"
    />
  }
  <Fish/>
  <rect class="pavement" x="100" y={doorstep_y} width="420" height="22"/>
  <path class="cobbles" d="M104 779 H520 M114 785 H520 M108 791 H520"/>
  <rect class="curb" x="100" y="796" width="420" height="44"/>
  for building in Building.all {
    <Frontage building={building} is_lit={lit.has(building)} is_occupied={occupied.has(building)}/>
  }
  for x in [124, 188, 372, 434, 497] {
    <g transform={translate(F64(x), 792.0)}>
      <path
        class="weed"
        style.animation-delay="{-x * 10}ms"
        d="M0 0 q-7 -12 -1 -24 t-2 -26 M2 0 q8 -8 4 -17 t4 -16"
      />
    </g>
  }
}

view Frontage(building: Building, is_lit: Bool, is_occupied: Bool) {
  <g
    class="building {building.name}"
    class.lit={is_lit}
    class.occupied={is_occupied}
    transform={translate(lane_x(building), doorstep_y)}
  >
    match building {
      :inn => <Inn/>
      :post_office => <PostOffice/>
      :town_hall => <TownHall/>
      :belfry => <Belfry/>
      :bakery => <Bakery/>
      :park => <Park/>
    }
    if building.ornament() is some(ornament) {
      // It's high enough to clear the head of a diver who's standing on an ornament.
      <circle class="sign" cy="-144" r="14"/>
      <g transform="translate(0 -157) scale(0.4)">
        <Trinket ornament={ornament} has_ring={false}/>
      </g>
    }
    <text y="40">{building.label}</text>
  </g>
}

view Windows(y: Int, xs: List<Int>) {
  for x in xs {
    <path class="window" d="M{x - 4} {y} v-10 a4 4 0 0 1 8 0 v10 Z"/>
  }
}

view Inn() {
  <path class="wall" d="M-28 0 V-122 L0 -156 L28 -122 V0 Z"/>
  <path class="beam" d="M-28 -118 H28 M-28 -86 H28 M-28 -46 H28 M-28 -46 l12 -40 M28 -46 l-12 -40"/>
  <path class="roof" d="M-33 -120 L0 -163 L33 -120 l-5 3 L0 -151 L-28 -117 Z"/>
  <Windows y={-94} xs={[-16, 0, 16]}/>
  <Windows y={-124} xs={[0]}/>
  <Windows y={-18} xs={[-20, 20]}/>
  <path class="door" d="M-10 0 v-26 a10 10 0 0 1 20 0 V0 Z"/>
}

view PostOffice() {
  <path class="wall" d="M-28 0 V-114 H28 V0 Z"/>
  <path class="roof" d="M-31 -112 l9 -28 h30 v-10 h8 v10 h6 l9 28 Z M-29 -48 H29 v5 H-29 Z"/>
  <Windows y={-90} xs={[-17, 0, 17]}/>
  <Windows y={-119} xs={[-9, 9]}/>
  <Windows y={-18} xs={[-21, 21]}/>
  <path class="door" d="M-12 0 v-36 h24 V0 Z"/>
}

view TownHall() {
  <path class="beam" d="M0 -180 v-24"/>
  <path class="flag" d="M1 -204 l16 5 l-16 5 Z"/>
  <path class="wall" d="M-29 0 V-122 H-18 V-158 H18 V-122 H29 V0 Z"/>
  <path class="roof" d="M-21 -157 a21 26 0 0 1 42 0 Z M-33 -116 L0 -134 L33 -116 Z"/>
  <path class="beam" d="M-24 0 v-44 M-16 0 v-44 M16 0 v-44 M24 0 v-44 M-29 -46 H29"/>
  <Windows y={-92} xs={[-19, -6, 6, 19]}/>
  <Windows y={-138} xs={[-9, 9]}/>
  <path class="door" d="M-10 0 v-38 h20 V0 Z"/>
}

view Belfry() {
  <path class="wall" d="M-27 0 V-50 l6 -10 V-186 H21 V-60 l6 10 V0 Z"/>
  <path class="roof" d="M-26 -184 Q-7 -204 0 -250 Q7 -204 26 -184 Z"/>
  <circle class="window" cy="-132" r="12"/>
  <path class="beam" d="M0 -140 v8 l6 3 M-21 -152 H21 M-21 -113 H21"/>
  <Windows y={-161} xs={[-11, 0, 11]}/>
  <Windows y={-90} xs={[0]}/>
  <path class="door" d="M-12 0 v-24 q0 -12 12 -18 q12 6 12 18 V0 Z"/>
}

view Bakery() {
  <path class="wall" d="M-28 0 V-114 h8 v-12 h8 v-12 h6 v-8 h12 v8 h6 v12 h8 v12 h8 V0 Z"/>
  <Windows y={-90} xs={[-15, 0, 15]}/>
  <circle class="window" cy="-122" r="5"/>
  <path class="window" d="M-25 -34 h10 v22 h-10 Z M15 -34 h10 v22 h-10 Z"/>
  <path class="door" d="M-11 0 v-36 h22 V0 Z"/>
  <path class="roof" d="M-30 -47 H30 v12 H-30 Z"/>
  <path class="stripes" d="M-27 -41 H30"/>
}

view Park() {
  <path class="trunk" d="M2 0 q-4 -40 0 -80 M0 -48 l-14 -22 M1 -58 l13 -18"/>
  <path
    class="wall"
    d="M-16 -62 a16 16 0 0 1 -8 -29 a17 17 0 0 1 12 -25 a15 15 0 0 1 29 2 a16 16 0 0 1 9 24 a16 16 0 0 1 -10 27 q-16 6 -32 1"
  />
  <path class="lamps" d="M-20 -100 q20 14 40 -4 M-23 -80 q24 16 48 0 M-7 -115 q8 4 16 0"/>
  <path class="railings" d="M-27 -12 H32"/>
  <path class="beam" d="M-28 -19 H32"/>
}

view Fish() {
  <g class="fish">
    for i, (x, y) in [(0.0, 520.0), (-26.0, 534.0), (-44.0, 514.0)] key i {
      <path transform={translate(x, y)} d="M0 0 q-8 -8 -17 -1 l-6 -4 v10 l6 -4 q9 7 17 -1"/>
    }
  </g>
}
