// The bottle on the page, what's being done to it, and the loop that keeps it moving.
import storage
import widgets/toasts
import ./chimes
import ./levers { Grip }
import ./logbook
import ./picture/motion { Motion }
import ./rules/avenue { Building }
import ./rules/bottle { Bottle, Side }
import ./rules/diver { Name, Trim }
import ./rules/pace { Pace }
import ./rules/timeline { Handling, Timeline }
import ./rules/tune { notes_between }
import ./rules/water { Squeeze, Step, longest_step }
import ./saving

// A hidden tab gets no frames, so a gap longer than this many milliseconds is cut short.
const longest_gap = 250

pub var timeline = Timeline(saving.remembered())
pub live is_stopped = @timeline.is_stopped()
pub live is_replaying = @timeline.is_replaying()
pub live time_back = @timeline.time_back()
pub live visited = @timeline.visited()

// The views draw `bottle`, which may be in the past. Only `present` is saved, heard or searched for
// discoveries.
pub live bottle = @timeline.shown()
pub live present = @timeline.present

pub var motion = Motion(@bottle)
pub var pace = Pace()

// The bottle as the chimes last heard it. Handling changes it between frames, as time does in them.
var heard = @present

// The diver who's being looked at.
pub var chosen = Name.pip

// A press that may only be meant to choose a diver squeezes too, but isn't yet playing.
pub fn grip(by: Grip, is_play: Bool = true) {
  if levers.has_grip(by) or not may_touch() { return }
  levers.grip(by)
  if is_play { saving.note_play(@present) }
}

pub fn set_steady_squeeze(squeeze: Squeeze) {
  if not may_touch() { return }
  levers.set_steady_squeeze(squeeze)
  saving.note_play(@present)
}

pub fn set_warming(is_on: Bool) {
  if not may_touch() { return }
  levers.set_warming(is_on)
  saving.note_play(@present)
}

fn handle(handling: Handling) {
  if not may_touch() { return }
  @timeline.handle(handling)
  saving.note_play(@present)
}

pub fn choose(name: Name) { @chosen = name }
pub fn trim(name: Name, amount: Trim) { handle(:trim(name, amount)) }
pub fn move(from: Building, to: Building) { handle(:move(from, to)) }
pub fn hook(lower: Building, upper: Building) { handle(:hook(lower, upper)) }
pub fn unhook(building: Building) { handle(:unhook(building)) }

pub fn let_go(building: Building) {
  if may_touch() and @bottle.team_over(building)?.cargo is not none { handle(:let_go(building)) }
}

// The taker becomes the chosen diver, so that the scales show its new load.
pub fn pass(from: Building, taker: Name) {
  to = @bottle.lane_of(taker)
  if may_touch() and @bottle.can_pass(from, to) {
    handle(:pass(from, to))
    choose(taker)
  }
}

pub fn nudge(name: Name, side: Side) {
  from = @bottle.lane_of(name)
  if may_touch() and @bottle.next_lane(from, side) is some(to) { move(from, to) }
}

// If the answer is no, this also says why.
fn may_touch() -> Bool {
  if @is_stopped { refuse() }
  not @is_stopped
}

pub action refuse() {
  skip if running

  if await toasts.show_with_button("Not while the clock is stopped.", "Start it") { carry_on() }
}

pub fn toggle_slow_motion() { @pace.toggle() }

pub fn toggle_clock() {
  if @is_stopped { carry_on() } else { stop() }
}

fn stop() {
  @timeline.stop()
  draw_exactly()
}

fn carry_on() {
  @timeline.carry_on()
  draw_exactly()
  refuse.stop()
}

pub fn slide_to(position: Size) {
  @timeline.slide_to(position)
  draw_exactly()
}

pub fn visit(side: Side) {
  if @timeline.visit(side) is some(turn) and turn.diver() is some(name) { choose(name) }
  draw_exactly()
}

pub fn toggle_replay() {
  @timeline.toggle_replay()
  draw_exactly()
}

// A moving picture trails behind the truth, but a still one has to agree with the card.
fn draw_exactly() { @motion = Motion(@bottle) }

pub fn start_with(take fresh: Bottle) {
  @motion = Motion(fresh)
  @heard = fresh
  @timeline = Timeline(fresh)
  @pace = Pace()
  logbook.watch_afresh()
  levers.set_steady_squeeze(0)
  levers.set_warming(false)
  refuse.stop()
  saving.note_play(@present)
}

task keep_saved {
  restart on @present

  saving.keep_up(@present)
}

// The player's bottle takes its place back from any other, even while it's at rest or hidden.
live other_tabs = storage.watch(saving.stamp_key, on.outside_change: saving.keep_up(@present))

task run {
  var last_frame = await next_frame_ms()
  loop {
    now = await next_frame_ms()
    pass_time(@pace.water_time(min(now - last_frame, longest_gap)))
    chimes.ring(notes_between(@heard, @present))
    @heard = @present
    logbook.search(@present)
    last_frame = now
  }
}

fn next_frame_ms() -> Int {
  time = await Window.next_frame()
  time.round().to_int() else panic("a frame's time is finite")
}

fn pass_time(milliseconds: Int) {
  // No frame plays more than a quarter of a second, however long the tab was hidden.
  proved require milliseconds <= 250

  var left = milliseconds
  while left > 0 {
    step = min(left, longest_step)
    if @is_replaying { replay(step) } else if not @is_stopped { advance(step) }
    left -= step
  }
}

fn advance(step: Step) {
  @timeline.advance(levers.wanted, step)
  @motion.follow(@present, step)
  logbook.watch(@present, step)
}

fn replay(step: Step) {
  @timeline.replay(step)
  if @is_replaying { @motion.follow(@bottle, step) } else { draw_exactly() }
}
