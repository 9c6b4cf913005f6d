// The controls for the water's time.
import icons { Icon }
import ../play

pub view ClockPanel() {
  <section class="panel clock" aria-label="The clock">
    <div class="pair">
      <button class="slow" aria-pressed={play.pace.is_slow} on.click={play.toggle_slow_motion()}>
        <Icon name={icons.snail}/>
        "Slow motion"
      </button>
    </div>
  </section>
}
