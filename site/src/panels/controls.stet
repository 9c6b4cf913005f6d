// The two things that reach the whole bottle, which are the squeeze and the warmth.
import icons { Icon }
import ../levers
import ../play
import ../rules/water { degree }
import ../toy
import ../words
import ./gauge { Gauge }
import ./tap_button { TapButton }

const button_keys: List<Text> = [" ", "Enter"]

pub view Controls() {
  <section class="panel" aria-label="The bottle">
    <div class="pair">
      <SqueezeButton/>
      <TapButton
        class="big warm"
        aria-pressed={levers.is_warming}
        class.frozen={toy.is_stopped}
        on.press={play.attempt(:set_warming(not levers.is_warming))}
      >
        <Icon name={icons.flame}/>
        "Warm the water"
      </TapButton>
      <p>
        "Squeeze " <b id="squeeze">{words.squeeze_reading(toy.bottle.water, toy.visited_turn)}</b>
      </p>
      <p>"Water " <b id="temperature">"{toy.bottle.water.temperature / degree} °C"</b></p>
    </div>
    <Gauge/>
  </section>
}

// The empty handler for moves makes the button follow a pointer that slides off it.
view SqueezeButton() {
  <button
    class="big squeeze"
    class.held={levers.is_gripped}
    class.frozen={toy.is_stopped}
    on.pointerdown={if event.button == 0 { play.attempt(:grip(:pointer(event.id))) }}
    on.pointermove={}
    on.pointerup={levers.release(:pointer(event.id))}
    on.pointercancel={levers.release(:pointer(event.id))}
    on.contextmenu.prevent={}
    on.keydown={if button_keys.has(event.key) { play.attempt(:grip(:button_key(event.key))) }}
    on.keyup={levers.release(:button_key(event.key))}
    on.blur={for key in button_keys { levers.release(:button_key(key)) }}
  >
    <Icon name={icons.hand}/>
    "Hold to squeeze"
  </button>
}
