// The list of ornaments, which says where each one is and where it belongs.
import ../picture/trinket { Trinket }
import ../rules/avenue { Ornament }
import ../rules/bottle { Bottle }
import ../toy
import ../words { milligrams }

fn whereabouts(bottle: Bottle, ornament: Ornament) -> Text {
  place = bottle.place_of(ornament)
  match place.hold {
    :on_the_bottom if bottle.is_home(ornament) => "Home"
    :on_the_bottom => "By the {place.building.label}"
    :falling => "Falling"
    :on_hook(name) => "On {name.label}’s hook"
  }
}

pub view Salvage() {
  <section class="panel" aria-labelledby="salvage">
    <header>
      <h2 id="salvage">"Lost in the flood"</h2>
      <p id="home-count">"{toy.bottle.home_count()} of {Ornament.all.size} home"</p>
    </header>
    <ul>
      for ornament in Ornament.all {
        <li class="lost" class.home={toy.bottle.is_home(ornament)}>
          <svg viewBox="-28 0 56 56" aria-hidden="true">
            <Trinket ornament={ornament} has_ring={false}/>
          </svg>
          <div>
            "The {ornament.home.label}’s {ornament.label} "
            <small>"{milligrams(ornament.load)} in water"</small>
          </div>
          <span class="whereabouts">{whereabouts(toy.bottle, ornament)}</span>
        </li>
      }
    </ul>
  </section>
}
