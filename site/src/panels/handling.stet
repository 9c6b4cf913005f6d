// What fingers can do to one diver. Only letting go works when it's down.
import icons { Icon }
import widgets/menus
import ../play
import ../rules/avenue { Building }
import ../rules/bottle { Side }
import ../rules/diver { Name, least_trim, most_trim }
import ../toy
import ../words
import ./range_input { RangeInput }

pub view HandlingControls(name: Name) {
  live team = toy.bottle.team_of(name)
  live building = toy.bottle.lane_of(name)

  <Trimmer key={name} name={name}/>
  <div class="along">
    <MoveButton name={name} side={:left}><Icon name={icons.arrow_left}/></MoveButton>
    <p id="over">
      "Over the " <b>{@building.label}</b>
      if not @team.is_at_top() { ", out of reach" }
    </p>
    <MoveButton name={name} side={:right}><Icon name={icons.arrow_right}/></MoveButton>
  </div>
  <div class="hooks">
    <TeamMenu
      lanes={Building.all.filter(upper => toy.bottle.can_hook(@building, upper))}
      on.pick={play.attempt(:handle(:hook(@building, value)))}
    >
      <Icon name={icons.link}/> "Hook under…"
    </TeamMenu>
    <Button
      is_possible={toy.bottle.can_unhook(@building)}
      on.click={play.attempt(:handle(:unhook(@building)))}
    >
      <Icon name={icons.unlink}/>
      if @team.divers.size > 1 { "Unhook {@team.lowest().name.label}" } else { "Unhook" }
    </Button>
    <div class="cargo">
      <Button
        class="drop"
        is_possible={@team.cargo is not none}
        on.click={play.attempt(:handle(:let_go(@building)))}
      >
        <Icon name={icons.arrow_down_to_line}/>
        if @team.cargo is some(ornament) {
          "Let go of the {ornament.label}"
        } else {
          "Nothing to let go of"
        }
      </Button>
      // The rule for passing is that an empty hook disables it, with no exception for a stopped
      // clock. No other control has such a rule, so only this one can be frozen and disabled.
      <TeamMenu
        lanes={Building.all.filter(to => toy.bottle.can_pass(@building, to))}
        stays_disabled={@team.cargo is none}
        on.pick={play.attempt(:handle(:pass(@building, value)))}
      >
        <Icon name={icons.arrow_right_left}/> "Pass it to…"
      </TeamMenu>
    </div>
  </div>
}

// While the clock is stopped, every control is frozen. It looks disabled but can still be tried, so
// that it can say why it does nothing.
fn is_disabled(is_possible: Bool) -> Bool { not is_possible and not toy.is_stopped }

view Button(is_possible: Bool, stays_disabled: Bool = false, children: view(), ...button) {
  <button disabled={stays_disabled or is_disabled(is_possible)} class.frozen={toy.is_stopped} ...>
    children()
  </button>
}

// A slider only reports a change, but a press that leaves the knob where it is counts as trimming.
view Trimmer(name: Name) {
  live team = toy.bottle.team_of(name)
  live diver = @team.member(name)

  <div class="trimmer">
    <label for="trim">"Trim the bubble"</label>
    <span id="sinks-at">{words.sinking_point(@team, toy.bottle.water)}</span>
    <RangeInput
      id="trim"
      class="trim"
      min={least_trim}
      max={most_trim}
      aria-valuetext={words.milliliters(@diver.air())}
      disabled={is_disabled(@team.is_at_top())}
      class.frozen={toy.is_stopped}
      position={@diver.trim}
      on.slide={play.attempt(:handle(:trim(name, value)))}
      on.mousedown={if event.button == 0 { play.attempt(:handle(:trim(name, @diver.trim))) }}
    />
  </div>
}

view MoveButton(name: Name, side: Side, children: view()) {
  <Button
    class="icon"
    aria-label="Move {side.name}"
    is_possible={toy.bottle.next_lane(toy.bottle.lane_of(name), side) is not none}
    on.click={play.attempt(:nudge(name, side))}
  >
    children()
  </Button>
}

// Offers the teams in these lanes, each under the name of its lowest diver.
view TeamMenu(
  lanes: List<Building>,
  stays_disabled: Bool = false,
  on.pick: Building,
  children: view(),
) {
  live is_possible = not lanes.is_empty()

  // A menu opens whenever it's pressed, so a button stands in for one that's frozen.
  if toy.is_stopped {
    <Button is_possible={@is_possible} stays_disabled={stays_disabled} on.click={toy.refuse()}>
      children()
    </Button>
  } else {
    // The key closes an open menu when its last choice sinks.
    <menus.Menu key={@is_possible} disabled={not @is_possible}>
      view label() { children() }
      for lane in lanes {
        team = toy.bottle.team_over(lane) else continue
        <menus.MenuItem on.click={on.pick(lane)}>{team.lowest().name.label}</menus.MenuItem>
      }
    </menus.Menu>
  }
}
