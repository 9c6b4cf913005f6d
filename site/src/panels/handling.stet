// What fingers can do to one diver. Only letting go works when it's down.
import icons { Icon }
import widgets/menus
import ../play
import ../rules/avenue { Building }
import ../rules/bottle { Side }
import ../rules/diver { Name, least_trim, most_trim }
import ../toy
import ../words
import ./range_input { RangeInput }

pub view Handling(name: Name) {
  live team = toy.bottle.team_of(name)
  live building = toy.bottle.lane_of(name)

  <Trimmer key={name} name={name}/>
  <div class="along">
    <MoveButton name={name} side={:left}><Icon name={icons.arrow_left}/></MoveButton>
    <p id="over">
      "Over the " <b>{@building.label}</b>
      if not @team.is_at_top() { ", out of reach" }
    </p>
    <MoveButton name={name} side={:right}><Icon name={icons.arrow_right}/></MoveButton>
  </div>
  <div class="hooks">
    if toy.is_stopped {
      <button class="frozen" on.click={toy.refuse()}><HookLabel/></button>
    } else {
      <HookMenu lower={@building}/>
    }
    <Button
      is_possible={toy.bottle.can_unhook(@building)}
      on.click={play.attempt(:handle(:unhook(@building)))}
    >
      <Icon name={icons.unlink}/>
      if @team.divers.size > 1 { "Unhook {@team.lowest().name.label}" } else { "Unhook" }
    </Button>
    <div class="cargo">
      <Button
        class="drop"
        is_possible={@team.cargo is not none}
        on.click={play.attempt(:handle(:let_go(@building)))}
      >
        <Icon name={icons.arrow_down_to_line}/>
        if @team.cargo is some(ornament) {
          "Let go of the {ornament.label}"
        } else {
          "Nothing to let go of"
        }
      </Button>
      if toy.is_stopped {
        <button class="frozen" disabled={@team.cargo is none} on.click={toy.refuse()}>
          <PassLabel/>
        </button>
      } else {
        <PassMenu from={@building}/>
      }
    </div>
  </div>
}

// While the clock is stopped, a control can still be tried, so that it can say why it does nothing.
view Button(is_possible: Bool, children: view(), ...button) {
  <button disabled={not is_possible and not toy.is_stopped} class.frozen={toy.is_stopped} ...>
    children()
  </button>
}

// A slider only reports a change, but a press that leaves the knob where it is counts as trimming.
view Trimmer(name: Name) {
  live team = toy.bottle.team_of(name)
  live diver = @team.member(name)

  <div class="trimmer">
    <label for="trim">"Trim the bubble"</label>
    <span id="sinks-at">{words.sinking_point(@team, toy.bottle.water)}</span>
    <RangeInput
      id="trim"
      class="trim"
      min={least_trim}
      max={most_trim}
      aria-valuetext={words.milliliters(@diver.air())}
      disabled={not @team.is_at_top() and not toy.is_stopped}
      class.frozen={toy.is_stopped}
      position={@diver.trim}
      on.slide={play.attempt(:handle(:trim(name, value)))}
      on.mousedown={if event.button == 0 { play.attempt(:handle(:trim(name, @diver.trim))) }}
    />
  </div>
}

view MoveButton(name: Name, side: Side, children: view()) {
  <Button
    class="icon"
    aria-label="Move {side.name}"
    is_possible={toy.bottle.next_lane(toy.bottle.lane_of(name), side) is not none}
    on.click={play.attempt(:nudge(name, side))}
  >
    children()
  </Button>
}

view HookMenu(lower: Building) {
  live uppers = Building.all.filter(upper => toy.bottle.can_hook(lower, upper))

  // The key closes an open menu when its last choice sinks.
  <menus.Menu key={@uppers.is_empty()} disabled={@uppers.is_empty()}>
    view label() { <HookLabel/> }
    for upper in @uppers {
      team = toy.bottle.team_over(upper) else continue
      <menus.MenuItem on.click={play.attempt(:handle(:hook(lower, upper)))}>
        {team.lowest().name.label}
      </menus.MenuItem>
    }
  </menus.Menu>
}

view HookLabel() { <Icon name={icons.link}/> "Hook under…" }

view PassMenu(from: Building) {
  live lanes = Building.all.filter(to => toy.bottle.can_pass(from, to))

  <menus.Menu key={@lanes.is_empty()} disabled={@lanes.is_empty()}>
    view label() { <PassLabel/> }
    for to in @lanes {
      taker = toy.bottle.team_over(to)?.lowest().name else continue
      <menus.MenuItem on.click={play.attempt(:handle(:pass(from, to)))}>
        {taker.label}
      </menus.MenuItem>
    }
  </menus.Menu>
}

view PassLabel() { <Icon name={icons.arrow_right_left}/> "Pass it to…" }
