// The bottle on the page, with its clock and its past. Controls may choose a diver and work the
// clock here, but whatever they do to the bottle goes through play.stet.
import storage
import widgets/toasts
import ./picture/motion { Motion }
import ./rules/bottle { Bottle, Side }
import ./rules/diver { Name }
import ./rules/timeline { Handling, Timeline }
import ./rules/water { Step, Water }
import ./saving

pub var timeline = Timeline(saving.remembered())
pub live is_stopped = @timeline.is_stopped()
pub live is_replaying = @timeline.is_replaying()
pub live time_back = @timeline.time_back()
pub live visited_turn = @timeline.visited_turn()

// The views draw `bottle`, which may be in the past. Only `present` is saved, heard or searched for
// discoveries.
pub live bottle = @timeline.shown()
pub live present = @timeline.present

pub var motion = Motion(@bottle)

// The diver who's being looked at.
pub var chosen = Name.pip

task keep_saved {
  restart on @present

  saving.keep_up(@present)
}

// The player's bottle takes its place back from any other, even while it's at rest or hidden.
live other_tabs = storage.watch(saving.stamp_key, on.outside_change: saving.keep_up(@present))

pub fn choose(name: Name) { @chosen = name }
pub fn handle(handling: Handling) { @timeline.handle(handling) }

pub fn start_with(take fresh: Bottle) {
  @motion = Motion(fresh)
  @timeline = Timeline(fresh)
  refuse.stop()
}

pub fn advance(wanted: Water, step: Step) {
  @timeline.advance(wanted, step)
  @motion.follow(@present, step)
}

pub fn replay(step: Step) {
  @timeline.replay(step)
  if @is_replaying { @motion.follow(@bottle, step) } else { draw_exactly() }
}

pub action refuse() {
  skip if running

  if await toasts.show_with_button("Not while the clock is stopped.", "Start it") { carry_on() }
}

pub fn toggle_clock() {
  if @is_stopped { carry_on() } else { stop() }
}

fn stop() {
  @timeline.stop()
  draw_exactly()
}

fn carry_on() {
  @timeline.carry_on()
  draw_exactly()
  refuse.stop()
}

pub fn slide_to(position: Size) {
  @timeline.slide_to(position)
  draw_exactly()
}

pub fn visit(side: Side) {
  if @timeline.visit(side) is some(turn) and turn.diver() is some(name) { choose(name) }
  draw_exactly()
}

pub fn toggle_replay() {
  @timeline.toggle_replay()
  draw_exactly()
}

// A moving picture trails behind the truth, but a still one has to agree with the card.
fn draw_exactly() { @motion = Motion(@bottle) }
