// The controls for the water's time.
import icons { Icon }
import ../play

pub view ClockPanel() {
  <section class="panel clock" aria-label="The clock">
    <div class="pair">
      <button class="stop" class.primary={play.is_stopped} on.click={play.toggle_clock()}>
        <Icon name={if play.is_stopped { icons.play } else { icons.pause }}/>
        if play.is_stopped { "Carry on" } else { "Stop the clock" }
      </button>
      <button class="slow" aria-pressed={play.pace.is_slow} on.click={play.toggle_slow_motion()}>
        <Icon name={icons.snail}/>
        "Slow motion"
      </button>
    </div>
  </section>
}
