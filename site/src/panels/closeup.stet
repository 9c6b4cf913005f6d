// A diver seen close up, beside a pair of scales that shows why it's going up or down.
import ../picture/figure { Figure, water_line }
import ../picture/layout { translate }
import ../picture/trinket { Trinket }
import ../rules/diver { Name }
import ../rules/team { Team }
import ../rules/turning { Turn }
import ../rules/water { Water, centimeter }
import ../words { headline, milligrams, milliliters, squeeze_reading }

const pivot_x = 232.0
const pivot_y = 30.0
const arm = 58.0
const greatest_dip = 17.0

pub view Closeup(name: Name, team: Team, water: Water) {
  live bubble = team.bubble_of(name, water)

  <svg viewBox="0 0 340 140" role="img" aria-label="{name.label}, and a pair of scales">
    <g transform="translate(41 8) scale(1.45)"><Portrait name={name} team={team} water={water}/></g>
    <Scales team={team} displaced={team.displaced(water)}/>
  </svg>
  <dl>
    <div>
      <dt id="depth">"Air at {team.depth_of(team.position_of(name)) / centimeter} cm"</dt>
      <dd id="bubble">{milliliters(@bubble)}</dd>
    </div>
    <div><dt>"Load"</dt><dd id="load">{milligrams(team.load())}</dd></div>
    <div>
      <dt>"Water pushed aside"</dt><dd id="displaced">{milligrams(team.displaced(water))}</dd>
    </div>
  </dl>
}

// A phone's card is far below the bottle, so this tall copy of the close-up stands beside it.
pub view Glance(name: Name, team: Team, water: Water, visited_turn: Turn?) {
  <aside class="glance tint-{name.name}" aria-label="The scales">
    <b>{headline(team, water)}</b>
    <svg viewBox="0 0 200 320" aria-hidden="true">
      <g transform="translate(58 12) scale(2.1)">
        <Portrait name={name} team={team} water={water}/>
      </g>
      <g transform="translate({100.0 - pivot_x} 182)">
        <Scales team={team} displaced={team.displaced(water)}/>
      </g>
    </svg>
    <dl>
      <div><dt>"Load"</dt><dd>{milligrams(team.load())}</dd></div>
      <div><dt>"Water pushed aside"</dt><dd>{milligrams(team.displaced(water))}</dd></div>
      <div><dt>"Squeeze"</dt><dd>{squeeze_reading(water, visited_turn)}</dd></div>
    </dl>
  </aside>
}

view Portrait(name: Name, team: Team, water: Water) {
  live bubble = team.bubble_of(name, water)

  <Figure name={name} bubble={@bubble} is_sinking={team.lift(water) < 0}/>
  <FloatLine name={name} needed={@bubble - team.lift(water)}/>
}

// The team floats while this diver's air reaches past the line.
view FloatLine(name: Name, needed: Int) {
  if water_line(name, needed) is some(y) {
    <g class="float-line" transform={translate(0.0, y)}>
      <path d="M-21 0 H57"/>
      <text x="39" y="8">"air needed " <tspan x="39" dy="8">"to float"</tspan></text>
    </g>
  }
}

view Scales(team: Team, displaced: Int) {
  // The scales are most sensitive when they're nearly level, which is when it matters.
  live excess = F64(displaced - team.load()) / F64(team.load())
  live dip = greatest_dip * @excess / (@excess.abs() + 0.03)

  <path class="stand" d="M{pivot_x} {pivot_y} V133 m-18 0 h36"/>
  <Pan side="load" x={pivot_x - arm} y={pivot_y - @dip}><Load team={team}/></Pan>
  <Pan side="water" x={pivot_x + arm} y={pivot_y + @dip}>
    <Beaker level={23.0 * (1.0 + @excess)}/>
  </Pan>
  <path class="beam" d="M{pivot_x - arm} {pivot_y - @dip} L{pivot_x + arm} {pivot_y + @dip}"/>
  <circle class="pivot" cx={pivot_x} cy={pivot_y} r="5"/>
}

view Pan(side: Literal, x: F64, y: F64, children: view()) {
  <g class="{side}-pan" transform={translate(x, y + 74.0)}>
    <path class="strings" d="M-38 0 L0 -74 L38 0"/>
    children()
    <path class="pan" d="M-40 0 H40 q-10 11 -40 11 t-40 -11"/>
  </g>
}

// The load is a marble for each diver's glass, and then the cargo.
view Load(team: Team) {
  live width = 11.0 * F64(team.divers.size - 1) + (if team.cargo is none { 0.0 } else { 22.0 })

  for position, diver in team.divers {
    radius = 6.0 + F64(diver.name.weight) / 800.0
    <circle
      class="marble tint-{diver.name.name}"
      cx={11.0 * F64(position) - @width / 2.0}
      cy={-radius}
      r={radius}
    />
  }
  if team.cargo is some(ornament) {
    <g transform="{translate(@width / 2.0, -32.0)} scale(0.6)">
      <Trinket ornament={ornament} has_ring={false}/>
    </g>
  }
}

view Beaker(level: F64) {
  <rect class="poured" x="-15" y={-level} width="30" height={level}/>
  <path class="beaker" d="M-18 -37 l2 3 V-1 H16 V-34 l2 -3"/>
}
