// The picture of the bottle, and what a pointer can do in it.
import ../gestures
import ../rules/avenue { Building, Ornament }
import ../rules/diver { Name }
import ../rules/water { centimeter }
import ../toy
import ../words
import ./effects { Celebration }
import ./figure { Figure }
import ./layout { translate }
import ./overlays { Dragged, Label, NameTag, NoReturn }
import ./street { Street }
import ./trinket { Trinket }
import ./vessel { Vessel }

// A hook that's deeper than this is among the buildings.
const eaves_depth = 75 * centimeter

pub view Scene() {
  live lit = Building.all.filter(building => toy.bottle.is_lit(building))
  live occupied = Building.all.filter(building => {
    toy.bottle.team_over(building) is some(team) and team.hook_depth() > eaves_depth
  })

  <svg
    id="scene"
    class.stopped={toy.is_stopped}
    viewBox="0 0 {layout.width} {layout.height}"
    role="img"
    aria-label="A tall bottle with five glass divers in it"
    on.pointerdown={gestures.begin(event)}
    on.pointermove={gestures.follow(event)}
    on.pointerup={gestures.finish(event)}
    on.pointercancel={gestures.cancel(event)}
    on.contextmenu.prevent={}
  >
    <radialGradient id="spotlight">
      <stop offset="0.3" stop-color="#fff" stop-opacity="0.35"/>
      <stop offset="1" stop-color="#fff" stop-opacity="0"/>
    </radialGradient>
    <radialGradient id="backdrop">
      <stop offset="0.55" stop-color="#071a38" stop-opacity="0.8"/>
      <stop offset="1" stop-color="#071a38" stop-opacity="0"/>
    </radialGradient>
    <radialGradient id="shade">
      <stop offset="0.5" stop-color="#0b2448" stop-opacity="0.55"/>
      <stop offset="1" stop-color="#0b2448" stop-opacity="0"/>
    </radialGradient>
    <g class.past={toy.time_back is not none}>
      <Vessel water={toy.bottle.water}>
        <Street lit={@lit} occupied={@occupied}/>
        for building in @lit { <Doorstep building={building}/> }
        if toy.bottle.is_restored() { <Celebration/> }
      </Vessel>
    </g>
    for ornament in Ornament.all { <Treasure ornament={ornament}/> }
    for name in Name.all { <Swimmer name={name}/> }
    for team in toy.bottle.teams() key team.leader() {
      <NameTag team={team}/>
      <NoReturn team={team}/>
    }
    if gestures.ghost is some(ghost) { <Dragged ghost={ghost}/> }
    <Label/>
  </svg>
  <p class="sr-only" role="status">{words.news(toy.bottle) else ""}</p>
}

// A pool of shade, so that what stands outside a bright building still shows up.
view Doorstep(building: Building) {
  <ellipse fill="url(#shade)" cx={layout.lane_x(building)} cy="764" rx="38" ry="40"/>
}

view Treasure(ornament: Ornament) {
  live pose = toy.motion.of_ornament(ornament)

  <g
    id="ornament-{ornament.name}"
    class.handle={toy.bottle.place_of(ornament).hold is :on_hook(_)}
    transform={translate(@pose.x, @pose.y)}
  >
    <Trinket ornament={ornament} has_ring={not toy.bottle.is_home(ornament)}/>
  </g>
}

view Swimmer(name: Name) {
  live pose = toy.motion.of_diver(name)
  live team = toy.bottle.team_of(name)

  <g id="diver-{name.name}" class="handle" transform={translate(@pose.x, @pose.y)}>
    if @team.hook_depth() > eaves_depth { <ellipse fill="url(#backdrop)" cy="42" rx="34" ry="60"/> }
    if name == toy.chosen { <ellipse fill="url(#spotlight)" cy="42" rx="42" ry="62"/> }
    <Figure
      name={name}
      bubble={@team.bubble_of(name, toy.bottle.water)}
      spin={@pose.spin}
      is_sinking={@team.lift(toy.bottle.water) < 0}
    />
  </g>
}
