// The controls for the water's time.
import icons { Icon }
import ../frames
import ../rules/bottle { Side }
import ../rules/history { Mark }
import ../rules/timeline { Look }
import ../toy
import ../words
import ./range_input { RangeInput }
import ./tap_button { TapButton }

pub view ClockPanel() {
  <section class="panel clock" aria-label="The clock">
    <div class="pair">
      <TapButton class="stop" class.primary={toy.is_stopped} on.press={toy.toggle_clock()}>
        <Icon name={if toy.is_stopped { icons.play } else { icons.pause }}/>
        if toy.is_stopped { "Carry on" } else { "Stop the clock" }
      </TapButton>
      <TapButton
        class="slow"
        aria-pressed={frames.pace.is_slow}
        on.press={frames.toggle_slow_motion()}
      >
        <Icon name={icons.snail}/>
        "Slow motion"
      </TapButton>
    </div>
    if toy.timeline.look is some(look) {
      if toy.timeline.last_position() == 0 {
        <p id="nothing-yet">"There’s nothing to look back on yet."</p>
      } else {
        <LookingBack look={look}/>
      }
    }
  </section>
}

view LookingBack(look: Look) {
  live marks = toy.timeline.history.marks()

  <Slider look={look} marks={@marks}/>
  <div class="steps">
    <Visit side={:left}>"Previous"</Visit>
    <button class="replay" on.click={toy.toggle_replay()}>
      <Icon name={if toy.is_replaying { icons.pause } else { icons.rotate_ccw }}/>
      if toy.is_replaying { "Pause" } else { "Play it again" }
    </button>
    <Visit side={:right}>"Next"</Visit>
  </div>
  <p id="story" role="status">
    if look.mark_index is some(index) {
      <small>"{index + 1} of {@marks.size}"</small>
      " " <span>{words.story(@marks[index].turn, toy.bottle)}</span>
    } else if @marks.is_empty() {
      "There are no turning points to visit."
    } else {
      "The slider marks {@marks.size.with_noun("turning point", "turning points")}. Previous and Next tell what happened, and why."
    }
  </p>
}

view Visit(side: Side, children: view()) {
  <button disabled={toy.timeline.next_mark(side) is none} on.click={toy.visit(side)}>
    children()
  </button>
}

view Slider(look: Look, marks: List<Mark>) {
  live last = toy.timeline.last_position()

  <div class="slider" class.past={toy.time_back is not none}>
    <label for="moment">"Look back"</label>
    <span id="when">{words.when(toy.time_back)}</span>
    <div class="marks" aria-hidden="true">
      for i, mark in marks key i {
        <span
          class="mark tint-{mark.turn.diver()?.name else "none"}"
          class.visited={look.mark_index == i}
          style.left="{F64(mark.position) * 100.0 / F64(@last)}%"
        ></span>
      }
    </div>
    <RangeInput
      id="moment"
      class="moment"
      min="0"
      max={@last}
      aria-valuetext={words.when(toy.time_back)}
      position={look.position}
      on.slide={toy.slide_to(value)}
    />
  </div>
}
