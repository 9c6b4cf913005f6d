import icons { Icon }
import widgets/dialog
import widgets/shortcuts
import ../chimes
import ../keys
import ../logbook
import ../play
import ../rules/bottle { Bottle }

pub view Toolbar() {
  var shows_help = false

  <div class="toolbar">
    <Tool label="Chimes" aria-pressed={chimes.is_on} on.click={chimes.toggle()}>
      <Icon name={if chimes.is_on { icons.volume_2 } else { icons.volume_x }}/>
    </Tool>
    <Tool label="Flood it again" on.click={flood()}><Icon name={icons.waves}/></Tool>
    <Tool label="For grown-ups" on.click={@shows_help = true}>
      <Icon name={icons.circle_question_mark}/>
    </Tool>
  </div>
  if @shows_help {
    <Help
      on.close={@shows_help = false}
      on.start_over={
        @shows_help = false
        start_over()
      }
    />
  }
}

view Tool(label: Str, children: view(), ...button) {
  <button class="ghost icon" aria-label={label} data-tip={label} ...>children()</button>
}

action flood() {
  skip if running

  detail = "The ornaments are washed to new places, and the divers start afresh. Your discoveries are kept."
  if await dialog.confirm("Flood the avenue again?", detail: detail, accept: "Flood it") {
    play.attempt(:start_with(Bottle.flooded(Random.below(1_000_000))))
  }
}

action start_over() {
  skip if running

  detail = "The bottle and the guide go back to how they began, ready for someone new."
  if await dialog.confirm(
    "Forget every discovery?",
    detail: detail,
    accept: "Forget them",
    is_destructive: true,
  ) {
    play.attempt(:start_with(Bottle()))
    logbook.forget()
  }
}

view Help(on.close, on.start_over) {
  <dialog.Dialog aria-labelledby="help" on.close={on.close()}>
    <div class="help">
      <h2 id="help" tabindex="-1" autofocus>"For grown-ups"</h2>
      <p>
        "These are Cartesian divers, a toy from the 1640s. "
        <b>"A diver rises when the water it pushes aside weighs more than its load."</b>
        " Squeezing, depth and warmth only matter because they change the size of its bubble."
      </p>
      <p>
        "The water is a meter deep, and the divers are larger than life. A squeeze is measured in kilopascals (kPa). The air around you presses with about 101 of them, and the meter of water adds 10 more."
      </p>
      <h3>"Make a real one"</h3>
      <p>
        "Find a sauce packet that only just floats. Push it into a plastic bottle, fill that to the brim, screw on the cap and squeeze."
      </p>
      <h3>"Keys"</h3>
      <shortcuts.Sheet commands={keys.commands}/>
      <footer>
        <button class="ghost" on.click={on.start_over()}>"Start from the beginning"</button>
        <button class="primary" on.click={on.close()}>"Back to the bottle"</button>
      </footer>
    </div>
  </dialog.Dialog>
}
