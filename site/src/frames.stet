// The loop that keeps the bottle moving, and shows it to the chimes and the logbook.
import ./chimes
import ./levers
import ./logbook
import ./rules/pace { Pace }
import ./rules/tune { notes_between }
import ./rules/water { Step, longest_step }
import ./toy

// A hidden tab gets no frames, so a gap longer than this many milliseconds is cut short.
const longest_gap = 250

pub var pace = Pace()

// The bottle as the chimes last heard it. Handling changes it between frames, as time does in them.
var heard = toy.present

pub fn toggle_slow_motion() { @pace.toggle() }

// This is for a new bottle, which mustn't be taken for the old one's next moment.
pub fn start_afresh() {
  @pace = Pace()
  @heard = toy.present
  logbook.watch_afresh()
}

task run {
  var last_frame = await next_frame_ms()
  loop {
    now = await next_frame_ms()
    pass_time(@pace.water_time(min(now - last_frame, longest_gap)))
    chimes.ring(notes_between(@heard, toy.present))
    @heard = toy.present
    logbook.search(toy.present)
    last_frame = now
  }
}

fn next_frame_ms() -> Int {
  time = await Window.next_frame()
  time.round().to_int() else panic("a frame's time is finite")
}

fn pass_time(milliseconds: Int) {
  // No frame plays more than a quarter of a second, however long the tab was hidden.
  proved require milliseconds <= 250

  var left = milliseconds
  while left > 0 {
    step = min(left, longest_step)
    if toy.is_replaying { toy.replay(step) } else if not toy.is_stopped { advance(step) }
    left -= step
  }
}

fn advance(step: Step) {
  toy.advance(levers.wanted, step)
  logbook.watch(toy.present, step)
}
