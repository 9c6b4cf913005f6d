// The picture of the bottle, and what a pointer can do in it.
import ../play
import ../rules/avenue { Building, Ornament }
import ../rules/diver { Name }
import ./figure { Figure }
import ./layout { translate }
import ./marks { NoReturn }
import ./street { Street }
import ./trinket { Trinket }
import ./vessel { Vessel }

pub view Scene() {
  live lit = Building.all.filter(building => play.bottle.is_lit(building))

  <svg
    id="scene"
    viewBox="0 0 {layout.width} {layout.height}"
    role="img"
    aria-label="A tall bottle with five glass divers in it"
    on.pointerdown={if event.button == 0 { play.grip(:pointer(event.id)) }}
    on.pointermove={}
    on.pointerup={play.release(:pointer(event.id))}
    on.pointercancel={play.release(:pointer(event.id))}
    on.contextmenu.prevent={}
  >
    <Vessel water={play.bottle.water}><Street lit={@lit}/></Vessel>
    for ornament in Ornament.all { <Treasure ornament={ornament}/> }
    for name in Name.all { <Swimmer name={name}/> }
    for team in play.bottle.teams() key team.leader() { <NoReturn team={team}/> }
  </svg>
}

view Treasure(ornament: Ornament) {
  live pose = play.motion.of_ornament(ornament)

  <g id="ornament-{ornament.name}" transform={translate(@pose.x, @pose.y)}>
    <Trinket ornament={ornament} has_ring={not play.bottle.is_home(ornament)}/>
  </g>
}

view Swimmer(name: Name) {
  live pose = play.motion.of_diver(name)
  live team = play.bottle.team_of(name)

  <g id="diver-{name.name}" class="diver" transform={translate(@pose.x, @pose.y)}>
    <Figure
      name={name}
      bubble={@team.bubble_of(name, play.bottle.water)}
      spin={@pose.spin}
      is_sinking={@team.lift(play.bottle.water) < 0}
    />
  </g>
}
