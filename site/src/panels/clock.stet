// The controls for the water's time.
import icons { Icon }
import ../play
import ../rules/timeline { Look }
import ../words

pub view ClockPanel() {
  <section class="panel clock" aria-label="The clock">
    <div class="pair">
      <button class="stop" class.primary={play.is_stopped} on.click={play.toggle_clock()}>
        <Icon name={if play.is_stopped { icons.play } else { icons.pause }}/>
        if play.is_stopped { "Carry on" } else { "Stop the clock" }
      </button>
      <button class="slow" aria-pressed={play.pace.is_slow} on.click={play.toggle_slow_motion()}>
        <Icon name={icons.snail}/>
        "Slow motion"
      </button>
    </div>
    if play.timeline.look is some(look) {
      if play.timeline.last_position() == 0 {
        <p id="nothing-yet">"There’s nothing to look back on yet."</p>
      } else {
        <Slider look={look}/>
        <div class="steps">
          <button on.click={play.toggle_replay()}>
            <Icon name={if play.is_replaying { icons.pause } else { icons.rotate_ccw }}/>
            if play.is_replaying { "Pause" } else { "Play it again" }
          </button>
        </div>
      }
    }
  </section>
}

view Slider(look: Look) {
  <div class="slider" class.past={play.time_back is not none}>
    <label for="moment">"Look back"</label>
    <span id="when">{words.when(play.time_back)}</span>
    <input
      id="moment"
      type="range"
      min="0"
      max={play.timeline.last_position()}
      aria-valuetext={words.when(play.time_back)}
      value={look.position}
      on.input={play.slide_to(value)}
    />
  </div>
}
