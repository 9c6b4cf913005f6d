// The controls for the water's time.
import icons { Icon }
import ../play
import ../rules/bottle { Side }
import ../rules/history { Mark }
import ../rules/timeline { Look }
import ../words
import ./range_input { RangeInput }
import ./tap_button { TapButton }

pub view ClockPanel() {
  <section class="panel clock" aria-label="The clock">
    <div class="pair">
      <TapButton class="stop" class.primary={play.is_stopped} on.press={play.toggle_clock()}>
        <Icon name={if play.is_stopped { icons.play } else { icons.pause }}/>
        if play.is_stopped { "Carry on" } else { "Stop the clock" }
      </TapButton>
      <TapButton class="slow" aria-pressed={play.pace.is_slow} on.press={play.toggle_slow_motion()}>
        <Icon name={icons.snail}/>
        "Slow motion"
      </TapButton>
    </div>
    if play.timeline.look is some(look) {
      if play.timeline.last_position() == 0 {
        <p id="nothing-yet">"There’s nothing to look back on yet."</p>
      } else {
        <LookingBack look={look}/>
      }
    }
  </section>
}

view LookingBack(look: Look) {
  live marks = play.timeline.history.marks()

  <Slider look={look} marks={@marks}/>
  <div class="steps">
    <Visit side={:left}>"Previous"</Visit>
    <button class="replay" on.click={play.toggle_replay()}>
      <Icon name={if play.is_replaying { icons.pause } else { icons.rotate_ccw }}/>
      if play.is_replaying { "Pause" } else { "Play it again" }
    </button>
    <Visit side={:right}>"Next"</Visit>
  </div>
  <p id="story" role="status">
    if look.visited is some(visited) {
      <small>"{visited + 1} of {@marks.size}"</small>
      " " <span>{words.story(@marks[visited].turn, play.bottle)}</span>
    } else if @marks.is_empty() {
      "There are no turning points to visit."
    } else {
      "The slider marks {@marks.size.with_noun("turning point", "turning points")}. Previous and Next tell what happened, and why."
    }
  </p>
}

view Visit(side: Side, children: view()) {
  <button disabled={play.timeline.next_mark(side) is none} on.click={play.visit(side)}>
    children()
  </button>
}

view Slider(look: Look, marks: List<Mark>) {
  live last = play.timeline.last_position()

  <div class="slider" class.past={play.time_back is not none}>
    <label for="moment">"Look back"</label>
    <span id="when">{words.when(play.time_back)}</span>
    <div class="marks" aria-hidden="true">
      for i, mark in marks key i {
        <span
          class="mark tint-{mark.turn.diver()?.name else "none"}"
          class.visited={look.visited == i}
          style.left="{F64(mark.position) * 100.0 / F64(@last)}%"
        ></span>
      }
    </div>
    <RangeInput
      id="moment"
      class="moment"
      min="0"
      max={@last}
      aria-valuetext={words.when(play.time_back)}
      position={look.position}
      on.slide={play.slide_to(value)}
    />
  </div>
}
