// Presses in the picture. The two tables say what each does, and the rest carries that out.
import ./levers
import ./picture/aim { Drop, Handle, drop_at, handle_at, name_at }
import ./picture/layout { Point }
import ./play
import ./rules/avenue { Building }
import ./toy

// A press that moves less than this has kept still.
const least_drag = 12.0

// A press on a sunken team that outlasts this was meant as a squeeze.
const longest_tap = 500ms

// A squeeze lasts until the press ends. One that's in doubt may only be meant to choose a diver, so
// it isn't playing until it has outlasted a tap.
type Opening = nothing | squeeze | squeeze_in_doubt | refuse

// `set_down` moves a team to the lane that it was dragged to, or hooks it under the team there.
type Ending = nothing | let_go | set_down | refuse

// A press on a name or a team always chooses that diver. This is what else it does as it lands,
// with the clock running or stopped. Its target stays the same, even if the team then sinks or
// comes up.
table Target    | running: Opening  | stopped: Opening {
  name          | :nothing          | :nothing
  floating_team | :nothing          | :nothing
  sunken_team   | :squeeze_in_doubt | :nothing
  water         | :squeeze          | :refuse
}

// What a press on a team does as it lifts. In the last two columns, the clock isn't as it was when
// the press landed.
table Kind | running: Ending | stopped: Ending | since_stopped: Ending | since_started: Ending {
  // It kept still on a diver, or on an ornament that has since left its hook.
  choice   | :nothing        | :nothing        | :nothing              | :nothing
  // It kept still on an ornament.
  tap      | :let_go         | :refuse         | :refuse               | :nothing
  // It landed on a floating team, and moved.
  drag     | :set_down       | :refuse         | :refuse               | :nothing
  // It landed on a sunken team, and moved.
  swipe    | :nothing        | :refuse         | :refuse               | :nothing
  // It landed on a sunken team, and outlasted a tap, whatever else it did.
  squeeze  | :nothing        | :refuse         | :nothing              | :nothing
}

fn opening_of(target: Target, is_stopped: Bool) -> Opening {
  if is_stopped { target.stopped } else { target.running }
}

table ending_of(kind: Kind, began_stopped: Bool, is_stopped: Bool) -> Ending {
  _ | false | false => kind.running
  _ | true  | true  => kind.stopped
  _ | false | true  => kind.since_stopped
  _ | true  | false => kind.since_started
}

// A press on a team. `ring` is where that team's top ring was when it landed.
data Press {
  target: Target,
  handle: Handle,
  began_stopped: Bool,
  ring: Point,
  start: Point,
  started_at: F64,
  moved_to: Point? = none,
}

// Each is under its pointer's id. Any number may be on sunken teams, but only one at a time has
// hold of a floating team.
var presses = Map<Int, Press>()

fn ending_now(press: Press, has_outlasted_tap: Bool) -> Ending {
  ending_of(kind_of(press, has_outlasted_tap), press.began_stopped, toy.is_stopped)
}

fn kind_of(press: Press, has_outlasted_tap: Bool) -> Kind {
  is_sunken = press.target == :sunken_team
  if is_sunken and has_outlasted_tap { return :squeeze }
  if press.moved_to is not none {
    return if is_sunken { :swipe } else { :drag }
  }

  if lane_of_cargo(press.handle) is none { :choice } else { :tap }
}

// An ornament may have been dropped or passed on since it was pressed.
fn lane_of_cargo(handle: Handle) -> Building? {
  place = toy.bottle.place_of(try handle.cargo)
  if place.hold is :on_hook(_) { place.building } else { none }
}

// Only an outline follows the pointer. The team itself goes on obeying the water until it's set
// down, and slips out of the drag if it sinks.
pub data Ghost { handle: Handle, ring: Point, drop: Drop? }

pub live ghost: Ghost? = @presses.values().filter_map(press => ghost_of(press)).first()

fn ghost_of(press: Press) -> Ghost? {
  ring = press.ring + (try press.moved_to) - press.start
  if ending_now(press, has_outlasted_tap: false) != :set_down { return none }
  if not toy.bottle.team_of(press.handle.diver).is_at_top() { return none }
  Ghost { handle: press.handle, ring, drop: drop_at(toy.bottle, press.handle.diver, ring) }
}

// An event gives pixels on the screen, and the picture may be drawn at any size.
fn point_of(event: PointerEvent) -> Point {
  Point { x: event.x, y: event.y } * (layout.width / event.width)
}

// Anything but a name or a team counts as water, which has no handle.
fn target_at(point: Point) -> (Target, Handle?) {
  if name_at(toy.bottle, point) is some(diver) { return (:name, Handle { diver }) }
  handle = handle_at(toy.bottle, toy.motion, point) else return (:water, none)
  (if toy.bottle.team_of(handle.diver).is_at_top() { :floating_team } else { :sunken_team }, handle)
}

pub fn begin(event: PointerEvent) {
  if event.button != 0 { return }
  start = point_of(event)
  (target, found) = target_at(start)
  is_taken = @presses.any((id, press) => id != event.id and press.target == :floating_team)
  if target == :floating_team and is_taken { return }

  match opening_of(target, toy.is_stopped) {
    :nothing => {}
    :squeeze_in_doubt => play.attempt(:grip_in_doubt(:pointer(event.id)))
    :squeeze => play.attempt(:grip(:pointer(event.id)))
    :refuse => toy.refuse()
  }

  handle = found else return
  toy.choose(handle.diver)
  if target == :name { return }
  pose = toy.motion.of_diver(toy.bottle.team_of(handle.diver).leader())
  @presses[event.id] = Press {
    target,
    handle,
    began_stopped: toy.is_stopped,
    ring: Point { x: pose.x, y: pose.y },
    start,
    started_at: event.time_stamp,
  }
}

pub fn follow(event: PointerEvent) {
  point = point_of(event)
  if edit @presses.get(event.id) is some(press) {
    has_left = (point - press.start).length() > least_drag
    if has_left or press.moved_to is not none { press.moved_to = point }
  }
}

// The bottle has to be saved as soon as a squeeze is no longer in doubt. No event comes at that
// moment, so it takes a timer, which all the presses share.
task confirm_squeeze {
  run while @presses.any(
    (_, press) => opening_of(press.target, press.began_stopped) == :squeeze_in_doubt
  )

  await sleep(longest_tap)
  play.attempt(:confirm_grip)
}

pub fn finish(event: PointerEvent) {
  if @presses.get(event.id) is some(press) {
    // The timer can't say how long this one press lasted, and a busy page may run it and the events
    // out of order. Time stamps say when the finger really landed and lifted.
    has_outlasted_tap = event.time_stamp - press.started_at > F64(longest_tap.ms())
    match ending_now(press, has_outlasted_tap) {
      :nothing => {}
      :let_go => let_go(press)
      :set_down => set_down(press)
      :refuse => toy.refuse()
    }
  }

  cancel(event)
}

pub fn cancel(event: PointerEvent) {
  levers.release(:pointer(event.id))
  _ = @presses.swap_remove(event.id)
}

fn let_go(press: Press) {
  if lane_of_cargo(press.handle) is some(building) { play.attempt(:handle(:let_go(building))) }
}

fn set_down(press: Press) {
  drop = ghost_of(press)?.drop else return
  (from, to) = (toy.bottle.lane_of(press.handle.diver), drop.building)
  play.attempt(:handle(if drop.is_hooking { :hook(from, to) } else { :move(from, to) }))
}
