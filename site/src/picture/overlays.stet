// What's written or drawn over the picture to explain it.
import ../gestures { Ghost }
import ../levers
import ../logbook
import ../rules/bottle { Bottle }
import ../rules/forecast { point_of_no_return }
import ../rules/team { Team }
import ../rules/water { centimeter }
import ../toy
import ../words
import ./aim { Drop }
import ./figure { Figure }
import ./layout { depth_y, lane_width, lane_x, length, surface_y, translate }
import ./trinket { Trinket }

// A team whose top ring is below this line won't come back just because the squeezing stops.
pub view NoReturn(team: Team) {
  live name = team.leader()

  if point_of_no_return(team, toy.bottle.water) is some(centimeters) and centimeters > 0 {
    <g
      class="no-return tint-{@name.name}"
      transform={translate(lane_x(toy.bottle.lane_of(@name)), depth_y(centimeters * centimeter))}
    >
      <path d="M-28 0 H28"/>
      <text y="-6">"too deep"</text>
      <path class="arrow" d="M-20 6 l4 4 l4 -4 M12 6 l4 4 l4 -4"/>
    </g>
  }
}

pub view NameTag(team: Team) {
  live name = team.leader()

  <text
    class="name-tag tint-{@name.name}"
    x={lane_x(toy.bottle.lane_of(@name))}
    y={surface_y - 13.0}
  >
    {@name.label}
    if team.divers.size > 1 { " +{team.divers.size - 1}" }
  </text>
}

fn describe(bottle: Bottle, drop: Drop) -> Text {
  if drop.is_hooking and bottle.team_over(drop.building) is some(team) {
    "Hook under {team.lowest().name.label}"
  } else {
    "Move over the {drop.building.label}"
  }
}

fn label_text() -> Text? {
  if toy.time_back is not none { return "The past: {words.when(toy.time_back)}" }
  if toy.is_stopped { return "The clock is stopped" }
  if gestures.ghost?.drop is some(drop) { return describe(toy.bottle, drop) }
  if logbook.count == 0 and toy.bottle.water.squeeze == 0 { return "Press and hold to squeeze" }
  if logbook.count == 0 and levers.is_gripped { return "Keep holding…" }
  words.news(toy.bottle)
}

// The label on the bottle's shoulder says whatever matters most just now.
pub view Label() {
  if label_text() is some(text) {
    <rect
      class="plaque"
      class.past={toy.time_back is not none}
      x="202"
      y="126"
      width="216"
      height="30"
      rx="15"
    />
    <text id="label" x="310" y="146">{text}</text>
  }
}

// The outline of a team that's being dragged, and the lane that it would drop into.
pub view Dragged(ghost: Ghost) {
  live team = toy.bottle.team_of(ghost.handle.diver)

  if ghost.drop is some(drop) {
    <rect
      class="lane"
      x={lane_x(drop.building) - lane_width / 2.0}
      y="200"
      width={lane_width}
      height="624"
      rx="14"
    />
  }
  <g class="outline" transform={translate(ghost.ring.x, ghost.ring.y)}>
    for position, diver in @team.divers {
      <g transform={translate(0.0, length(@team.depth_of(position)))}>
        <Figure name={diver.name} bubble={@team.bubble_of(diver.name, toy.bottle.water)}/>
      </g>
    }
    if @team.cargo is some(ornament) {
      <g transform={translate(0.0, length(@team.hook_depth()))}><Trinket ornament={ornament}/></g>
    }
  </g>
}
