// All that can be done to the bottle.
import ./frames
import ./levers { Grip }
import ./rules/avenue { Building }
import ./rules/bottle { Bottle, Side }
import ./rules/diver { Name, Trim }
import ./rules/timeline { Handling }
import ./rules/water { Squeeze }
import ./saving
import ./toy

// A press that may only be meant to choose a diver squeezes too, but isn't yet playing.
pub fn grip(by: Grip, is_play: Bool = true) {
  if levers.has_grip(by) or not may_touch() { return }
  levers.grip(by)
  if is_play { saving.note_play(toy.present) }
}

pub fn set_steady_squeeze(squeeze: Squeeze) {
  if not may_touch() { return }
  levers.set_steady_squeeze(squeeze)
  saving.note_play(toy.present)
}

pub fn set_warming(is_on: Bool) {
  if not may_touch() { return }
  levers.set_warming(is_on)
  saving.note_play(toy.present)
}

fn handle(handling: Handling) {
  if not may_touch() { return }
  toy.handle(handling)
  saving.note_play(toy.present)
}

pub fn trim(name: Name, amount: Trim) { handle(:trim(name, amount)) }
pub fn move(from: Building, to: Building) { handle(:move(from, to)) }
pub fn hook(lower: Building, upper: Building) { handle(:hook(lower, upper)) }
pub fn unhook(building: Building) { handle(:unhook(building)) }

pub fn let_go(building: Building) {
  if may_touch() and toy.bottle.team_over(building)?.cargo is not none { handle(:let_go(building)) }
}

// The taker becomes the chosen diver, so that the scales show its new load.
pub fn pass(from: Building, taker: Name) {
  to = toy.bottle.lane_of(taker)
  if may_touch() and toy.bottle.can_pass(from, to) {
    handle(:pass(from, to))
    toy.choose(taker)
  }
}

pub fn nudge(name: Name, side: Side) {
  from = toy.bottle.lane_of(name)
  if may_touch() and toy.bottle.next_lane(from, side) is some(to) { move(from, to) }
}

// If the answer is no, this also says why.
fn may_touch() -> Bool {
  if toy.is_stopped { toy.refuse() }
  not toy.is_stopped
}

pub fn start_with(take fresh: Bottle) {
  toy.start_with(fresh)
  frames.start_afresh()
  levers.set_steady_squeeze(0)
  levers.set_warming(false)
  saving.note_play(toy.present)
}
