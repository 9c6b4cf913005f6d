// The bottle, its clock and its past. The page can only reach the bottle through this.
must only panic explicitly

import ./avenue { Building }
import ./bottle { Bottle, Side }
import ./diver { Name, Trim }
import ./history { History }
import ./turning { Spotter, Turn }
import ./water { Step, Water }

pub type Handling =
  | trim(Name, Trim)
  | move(from: Building, to: Building)
  | hook(lower: Building, upper: Building)
  | unhook(Building)
  | let_go(Building)
  | pass(from: Building, to: Building)

// `position` says which of the history's snapshots is being looked at. During a replay,
// `played` is the time since that one. During a visit, `mark_index` says which of the history's
// marks it's for, since several may share a snapshot.
pub data Look { position: Size, played: Size? = none, mark_index: Size? = none }

// There's a look just while the clock is stopped.
pub type Timeline {
  pub readonly present: Bottle,
  pub readonly history: History,
  pub readonly look: Look? = none,
  spotter: Spotter,
}
  claim if @look is some(look) {
    look.position < @history.snapshots.size and @history.newest().bottle == @present
  }
  claim if @look?.mark_index is some(index) { index < @history.marks().size }
  // The past only ever gains the bottle as it really is.
  claim every pub method { @history.continues(old @history, @present) }
  // Nothing changes a stopped bottle, and nor does stopping it or carrying on.
  claim every pub method {
    if old @is_stopped() or @is_stopped() { @present == old @present }
  }
  claim every pub method {
    if old @is_stopped() { @history == old @history }
  }
  // Looking back never starts the clock, even when a replay reaches the present.
  claim every pub method except [stop, carry_on] { @is_stopped() == old @is_stopped() }

pub fn Timeline.new(take bottle: Bottle) -> Timeline {
  claim result.present == bottle and not result.is_stopped()
  claim result.history.snapshots.size == 1 and result.history.newest().bottle == bottle

  Timeline { history: History(bottle), spotter: Spotter(bottle), present: bottle }
}

pub fn Timeline.is_stopped(self) -> Bool { @look is not none }
pub fn Timeline.is_replaying(self) -> Bool { @look?.played is not none }
pub fn Timeline.last_position(self) -> Size { @history.snapshots.size - 1 }

// The bottle that the page draws.
pub fn Timeline.shown(self) -> Bottle {
  claim if @time_back() is none { result == @present }
  claim if @look is some(look) { result == @history.snapshots[look.position].bottle }

  look = @look else return @present
  @history.snapshots[look.position].bottle
}

// How many of the water's milliseconds ago that was, unless it's the present.
pub fn Timeline.time_back(self) -> Int? {
  look = try @look
  if look.position == @last_position() { return none }
  @history.newest().time - @history.snapshots[look.position].time
}

spec fn stepped(bottle: Bottle, wanted: Water, step: Step) -> Bottle {
  var later = bottle
  later.advance(wanted, step)
  later
}

pub fn Timeline.advance(edit self, wanted: Water, step: Step) {
  // A running bottle takes the same step as one with no clock, so all of its own rules hold.
  claim if not @is_stopped() { @present == stepped(old @present, wanted, step) }

  if @is_stopped() { return }
  before = @present
  @present.advance(wanted, step)
  @history.record(@present, step, @spotter.watch(before, @present))
}

pub fn Timeline.handle(edit self, handling: Handling) {
  if @is_stopped() { return }
  match handling {
    :trim(name, trim) => @present.trim(name, trim)
    :move(from, to) => @present.move(from, to)
    :hook(lower, upper) => @present.hook(lower, upper)
    :unhook(building) => @present.unhook(building)
    :let_go(building) => @present.let_go(building)
    :pass(from, to) => @present.pass(from, to)
  }
}

pub fn Timeline.stop(edit self) {
  claim @is_stopped()

  if @is_stopped() { return }

  // Handling is recorded with the step that follows it, and now there won't be one.
  @history.record(@present, 1, [])
  @look = Look { position: @last_position() }
}

pub fn Timeline.carry_on(edit self) {
  claim not @is_stopped() and @shown() == old @present

  @look = none
}

pub fn Timeline.slide_to(edit self, position: Size) {
  require position <= @last_position()

  if @is_stopped() { @look = Look { position } }
}

// Nothing comes after the present, so a replay from there goes back to the start.
pub fn Timeline.toggle_replay(edit self) {
  look = @look else return
  if @is_replaying() or @last_position() == 0 {
    @look = Look { position: look.position }
  } else {
    @look = Look {
      position: if look.position < @last_position() { look.position } else { 0 },
      played: 0,
    }
  }
}

pub fn Timeline.replay(edit self, step: Step) {
  claim (@look?.position else 0) >= (old @look?.position else 0)

  look = @look else return
  var position = look.position, played = (look.played else return) + step
  while position < @last_position() and played >= @history.gap_after(position) {
    played -= @history.gap_after(position)
    position += 1
  }

  @look = if position < @last_position() { Look { position, played } } else { Look { position } }
}

// Which of the history's marks is next on one side. One that the slider has come to rest on hasn't
// been visited, so it's on both sides, except that nothing comes after the present.
pub fn Timeline.next_mark(self, side: Side) -> Size? {
  look = try @look
  marks = @history.marks()
  match (look.mark_index, side) {
    (some(index), :left) => if index > 0 { index - 1 } else { none }
    (some(index), :right) => if index + 1 < marks.size { index + 1 } else { none }
    (none, :left) => marks.find_last_where(mark => mark.position <= look.position)
    (none, :right) if look.position == @last_position() => none
    (none, :right) => marks.find_where(mark => mark.position >= look.position)
  }
}

// The turning point that's being visited.
pub fn Timeline.visited_turn(self) -> Turn? {
  index = try @look?.mark_index
  @history.marks()[index].turn
}

pub fn Timeline.visit(edit self, side: Side) -> Turn? {
  index = try @next_mark(side)
  mark = @history.marks()[index]
  @look = Look { position: mark.position, mark_index: index }
  mark.turn
}
