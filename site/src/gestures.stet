// Presses in the picture. One on a diver chooses it and may drag it, a tap on its cargo drops that,
// and one on a name only chooses. A press on anything else but a floating team squeezes the bottle.
import ./levers
import ./picture/aim { Drop, Handle, drop_at, handle_at, name_at }
import ./picture/layout { Point }
import ./play
import ./toy

// A press that moves less than this isn't a drag.
const least_drag = 12.0

// A press on a sunken team that outlasts this was meant as a squeeze.
const longest_tap = 500ms

// `ring` is where the team's top ring was when it was pressed. If the team was down then, the press
// is a squeeze, and stays one even if the team comes up. One that began with the clock stopped only
// chooses a diver, even if the clock is running again by its end.
data Press {
  handle: Handle,
  is_squeeze: Bool,
  began_stopped: Bool,
  ring: Point,
  start: Point,
  started_at: F64,
  dragged_to: Point? = none,
}

// Each is under its pointer's id. Any number may be squeezes, but only one at a time has hold of a
// floating team.
var presses = Map<Int, Press>()

// A tap that only chooses a sunken diver isn't playing, but holding one is.
task notice_long_press {
  run while @presses.any((_, press) => press.is_squeeze and not press.began_stopped)

  await sleep(longest_tap)
  play.attempt(:confirm_grip)
}

// Only an outline follows the pointer. The team itself goes on obeying the water until it's
// dropped.
pub data Ghost { handle: Handle, ring: Point, drop: Drop? }

pub live ghost: Ghost? = @presses.values().filter_map(press => ghost_of(press)).first()

fn ghost_of(held: Press) -> Ghost? {
  ring = held.ring + (try held.dragged_to) - held.start
  if held.began_stopped or toy.is_stopped { return none }
  if held.is_squeeze or not toy.bottle.team_of(held.handle.diver).is_at_top() { return none }
  Ghost { handle: held.handle, ring, drop: drop_at(toy.bottle, held.handle.diver, ring) }
}

// An event gives pixels on the screen, and the picture may be drawn at any size.
fn point_of(event: PointerEvent) -> Point {
  Point { x: event.x, y: event.y } * (layout.width / event.width)
}

pub fn begin(event: PointerEvent) {
  if event.button != 0 { return }
  start = point_of(event)
  if name_at(toy.bottle, start) is some(name) {
    toy.choose(name)
    return
  }

  handle = handle_at(toy.bottle, toy.motion, start) else {
    play.attempt(:grip(:pointer(event.id)))
    return
  }

  team = toy.bottle.team_of(handle.diver)
  is_squeeze = not team.is_at_top()
  if is_squeeze {
    if not toy.is_stopped { play.attempt(:grip_in_doubt(:pointer(event.id))) }
  } else if @presses.any((id, press) => id != event.id and not press.is_squeeze) {
    return
  }

  pose = toy.motion.of_diver(team.leader())
  toy.choose(handle.diver)
  @presses[event.id] = Press {
    handle,
    is_squeeze,
    began_stopped: toy.is_stopped,
    ring: Point { x: pose.x, y: pose.y },
    start,
    started_at: event.time_stamp,
  }
}

pub fn follow(event: PointerEvent) {
  point = point_of(event)
  if edit @presses.get(event.id) is some(press) {
    has_left = (point - press.start).length() > least_drag
    if has_left or press.dragged_to is not none { press.dragged_to = point }
  }
}

pub fn finish(event: PointerEvent) {
  if @presses.get(event.id) is some(press) { carry_out(press, event.time_stamp) }
  cancel(event)
}

pub fn cancel(event: PointerEvent) {
  levers.release(:pointer(event.id))
  _ = @presses.swap_remove(event.id)
}

fn carry_out(held: Press, now: F64) {
  if held.began_stopped and not toy.is_stopped { return }
  if held.is_squeeze and now - held.started_at > F64(longest_tap.ms()) {
    if held.began_stopped { toy.refuse() }
    return
  }

  if toy.is_stopped and held.dragged_to is not none { toy.refuse() }
  if held.handle.cargo is some(ornament) and held.dragged_to is none {
    // It may have been dropped or passed on since it was pressed.
    place = toy.bottle.place_of(ornament)
    if place.hold is :on_hook(_) { play.attempt(:handle(:let_go(place.building))) }
  }

  from = toy.bottle.lane_of(held.handle.diver)
  drop = ghost_of(held)?.drop else return
  if drop.is_hooking {
    play.attempt(:handle(:hook(from, drop.building)))
  } else {
    play.attempt(:handle(:move(from, drop.building)))
  }
}
