// All that can be done to the bottle. A new control only needs a case of Deed. It's then refused
// while the clock is stopped, and otherwise counts as playing, unless an exception is made here.
import ./frames
import ./levers { Grip }
import ./rules/bottle { Bottle, Side }
import ./rules/diver { Name }
import ./rules/timeline { Handling }
import ./rules/water { Squeeze }
import ./saving
import ./toy

// A press on a sunken team squeezes at once, but may only be meant to choose a diver. So it begins
// with `grip_in_doubt`, and `confirm_grip` follows if it lasts.
pub type Deed =
  | grip(Grip)
  | grip_in_doubt(Grip)
  | confirm_grip
  | set_steady_squeeze(Squeeze)
  | set_warming(Bool)
  | handle(Handling)
  | nudge(Name, Side)
  | start_with(Bottle)

pub fn attempt(deed: Deed) {
  // A key repeats while it's held, which is nothing new.
  if deed is :grip(by) | :grip_in_doubt(by) and levers.has_grip(by) { return }

  if toy.is_stopped and needs_running_clock(deed) {
    toy.refuse()
  } else {
    was_playing = carry_out(deed)
    if was_playing { saving.note_play(toy.present) }
  }
}

// A new bottle starts the clock, and a grip that's confirmed was already allowed.
fn needs_running_clock(deed: Deed) -> Bool { deed is not :start_with(_) | :confirm_grip }

// Returns whether that was playing, which makes this tab's bottle the one that's remembered.
fn carry_out(deed: Deed) -> Bool {
  match deed {
    :grip(by) => levers.grip(by)
    :grip_in_doubt(by) => {
      levers.grip(by)
      return false
    }
    :confirm_grip => {}
    :set_steady_squeeze(squeeze) => levers.set_steady_squeeze(squeeze)
    :set_warming(is_on) => levers.set_warming(is_on)
    :handle(:let_go(building)) if toy.present.team_over(building)?.cargo is none => return false
    :handle(:pass(from, to)) if not toy.present.can_pass(from, to) => return false
    :handle(handling) => handle(handling)
    :nudge(name, side) => {
      from = toy.present.lane_of(name)
      handle(:move(from, toy.present.next_lane(from, side) else return false))
    }
    :start_with(fresh) => start_with(fresh)
  }

  true
}

// Whoever is passed an ornament becomes the chosen diver, so that the scales show its new load.
fn handle(handling: Handling) {
  toy.handle(handling)
  if handling is :pass(_, to) and toy.present.team_over(to) is some(taker) {
    toy.choose(taker.lowest().name)
  }
}

fn start_with(take fresh: Bottle) {
  toy.start_with(fresh)
  frames.start_afresh()
  levers.set_steady_squeeze(0)
  levers.set_warming(false)
}
