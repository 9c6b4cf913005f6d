// What's written over the picture to explain it.
import ../gestures { Ghost }
import ../play
import ../rules/bottle { Bottle }
import ../rules/forecast { point_of_no_return }
import ../rules/team { Team }
import ../rules/water { centimeter }
import ./aim { Drop }
import ./figure { Figure }
import ./layout { depth_y, lane_width, lane_x, length, surface_y, translate }
import ./trinket { Trinket }

// A team whose top ring is below this line won't come back just because the squeezing stops.
pub view NoReturn(team: Team) {
  live name = team.leader()

  if point_of_no_return(team, play.bottle.water) is some(centimeters) and centimeters > 0 {
    <g
      class="no-return tint-{@name.name}"
      transform={translate(play.motion.of_diver(@name).x, depth_y(centimeters * centimeter))}
    >
      <path d="M-28 0 H28"/>
      <text y="-6">"too deep"</text>
      <path class="arrow" d="M-20 6 l4 4 l4 -4 M12 6 l4 4 l4 -4"/>
    </g>
  }
}

pub view NameTag(team: Team) {
  live name = team.leader()

  <text
    class="name-tag tint-{@name.name}"
    x={play.motion.of_diver(@name).x.to_fixed(1)}
    y={surface_y - 13.0}
  >
    {@name.label}
    if team.divers.size > 1 { " +{team.divers.size - 1}" }
  </text>
}

fn describe(bottle: Bottle, drop: Drop) -> Text {
  if drop.is_hooking and bottle.team_over(drop.building) is some(team) {
    "Hook under {team.lowest().name.label}"
  } else {
    "Move over the {drop.building.label}"
  }
}

// The outline of a team that's being dragged, and what dropping it here would do.
pub view Dragged(ghost: Ghost) {
  live team = play.bottle.team_of(ghost.handle.diver)

  if ghost.drop is some(drop) {
    <rect
      class="lane"
      x={lane_x(drop.building) - lane_width / 2.0}
      y="200"
      width={lane_width}
      height="624"
      rx="14"
    />
    <rect class="plaque" x="205" y="126" width="210" height="30" rx="15"/>
    <text id="drop" x="310" y="146">{describe(play.bottle, drop)}</text>
  }
  <g class="outline" transform={translate(ghost.ring.x, ghost.ring.y)}>
    for position, diver in @team.divers {
      <g transform={translate(0.0, length(@team.depth_of(position)))}>
        <Figure name={diver.name} bubble={@team.bubble_of(diver.name, play.bottle.water)}/>
      </g>
    }
    if @team.cargo is some(ornament) {
      <g transform={translate(0.0, length(@team.hook_depth()))}><Trinket ornament={ornament}/></g>
    }
  </g>
}
