// The bottle and its clock. The page can only reach the bottle through this.
must not panic

import ./avenue { Building }
import ./bottle { Bottle }
import ./diver { Name, Trim }
import ./water { Step, Water }

pub type Handling =
  | trim(Name, Trim)
  | move(from: Building, to: Building)
  | hook(lower: Building, upper: Building)
  | unhook(Building)
  | let_go(Building)

pub type Timeline { pub readonly present: Bottle, pub readonly is_stopped: Bool = false }
  // Nothing changes a stopped bottle, and nor does stopping it or carrying on.
  claim every pub method {
    if old @is_stopped or @is_stopped { @present == old @present }
  }

pub fn Timeline.new(take bottle: Bottle) -> Timeline { Timeline { present: bottle } }

pub fn Timeline.advance(edit self, wanted: Water, step: Step) {
  if @is_stopped { return }
  @present.advance(wanted, step)
}

pub fn Timeline.handle(edit self, handling: Handling) {
  if @is_stopped { return }
  match handling {
    :trim(name, trim) => @present.trim(name, trim)
    :move(from, to) => @present.move(from, to)
    :hook(lower, upper) => @present.hook(lower, upper)
    :unhook(building) => @present.unhook(building)
    :let_go(building) => @present.let_go(building)
  }
}

pub fn Timeline.stop(edit self) { @is_stopped = true }
pub fn Timeline.carry_on(edit self) { @is_stopped = false }
