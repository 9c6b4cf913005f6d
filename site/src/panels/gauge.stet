// Each diver has a bar for the squeeze that it can stand, and the one squeeze sweeps across them
// all.
import ../levers
import ../play
import ../rules/diver { Name }
import ../rules/forecast { most_kilopascals, sinking_squeeze }
import ../rules/water { hardest_squeeze, kilopascal }
import ../toy
import ./range_input { RangeInput }

fn percent(squeeze: Int) -> F64 { F64(squeeze) * 100.0 / F64(hardest_squeeze) }

pub view Gauge() {
  <div class="gauge">
    <div class="track" class.stopped={toy.is_stopped} aria-hidden="true">
      for name in Name.all { <Bar name={name}/> }
      <div class="fill" style.width="{percent(toy.bottle.water.squeeze)}%"></div>
    </div>
    <RangeInput
      id="steady"
      class="steady"
      min="0"
      max={most_kilopascals}
      aria-valuetext="{levers.steady_squeeze / kilopascal} kilopascals"
      class.frozen={toy.is_stopped}
      position={levers.steady_squeeze / kilopascal}
      on.slide={play.attempt(:set_steady_squeeze(value * kilopascal))}
    />
    <p><label for="steady">"Slide for a steady squeeze."</label> " Past its bar, a diver sinks."</p>
  </div>
}

view Bar(name: Name) {
  live limit = sinking_squeeze(toy.bottle.team_of(name), toy.bottle.water)

  <div
    class="bar tint-{name.name}"
    class.unsinkable={@limit is none}
    style.width="{percent((@limit else most_kilopascals) * kilopascal)}%"
  >
    <span>{name.label}</span>
  </div>
}
