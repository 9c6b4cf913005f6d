// The one squeeze that everybody feels, with a pin where it starts to sink each team.
import ../play
import ../rules/forecast { most_kilopascals, sinking_squeeze }
import ../rules/team { Team }
import ../rules/water { hardest_squeeze, kilopascal }

pub view Gauge() {
  <div class="gauge">
    <div class="pins" aria-hidden="true">
      for team in play.bottle.teams() key team.leader() { <Pin team={team}/> }
    </div>
    <div class="track">
      <div
        class="fill"
        style.width="{F64(play.bottle.water.squeeze) * 100.0 / F64(hardest_squeeze)}%"
      ></div>
    </div>
    <input
      id="steady"
      type="range"
      min="0"
      max={most_kilopascals}
      aria-valuetext="{play.steady_squeeze / kilopascal} kilopascals"
      value={play.steady_squeeze / kilopascal}
      on.input={play.set_steady_squeeze(value * kilopascal)}
    />
    <p><label for="steady">"Slide for a steady squeeze."</label> " Divers sink at their pins."</p>
  </div>
}

view Pin(team: Team) {
  if sinking_squeeze(team, play.bottle.water) is some(squeeze) {
    <span
      class="pin tint-{team.leader().name}"
      style.left="{F64(squeeze) * 100.0 / F64(most_kilopascals)}%"
    >
      for diver in team.divers { {diver.name.label.first_bytes(1)} }
    </span>
  }
}
