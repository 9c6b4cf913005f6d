// What's written over the picture to explain it.
import ../play
import ../rules/forecast { point_of_no_return }
import ../rules/team { Team }
import ../rules/water { centimeter }
import ./layout { depth_y, translate }

// A team whose top ring is below this line won't come back just because the squeezing stops.
pub view NoReturn(team: Team) {
  live name = team.leader()

  if point_of_no_return(team, play.bottle.water) is some(centimeters) and centimeters > 0 {
    <g
      class="no-return tint-{@name.name}"
      transform={translate(play.motion.of_diver(@name).x, depth_y(centimeters * centimeter))}
    >
      <path d="M-28 0 H28"/>
      <text y="-6">"too deep"</text>
      <path class="arrow" d="M-20 6 l4 4 l4 -4 M12 6 l4 4 l4 -4"/>
    </g>
  }
}
