// The keyboard's shortcuts.
import widgets/shortcuts { Command }
import ./levers
import ./play
import ./rules/diver { Name }
import ./toy

pub type Shortcut = squeeze | warm | next_diver | move_left | move_right | let_go | clock

pub const commands: List<Command<Shortcut>> = [
  Command { id: :squeeze, label: "Squeeze, while it’s held", keys: "s" },
  Command { id: :warm, label: "Turn the warmer on or off", keys: "w" },
  Command { id: :next_diver, label: "Choose the next diver", keys: "e" },
  Command { id: :move_left, label: "Move that diver left", keys: "a" },
  Command { id: :move_right, label: "Move that diver right", keys: "d" },
  Command { id: :let_go, label: "Let go of its ornament", keys: "x" },
  Command { id: :clock, label: "Stop the clock, or carry on", keys: "p" },
]

var listener = shortcuts.Listener()

pub fn press(event: KeyEvent) {
  shortcut = @listener.press(event, commands) else return
  if event.repeat { return }
  match shortcut {
    :squeeze => play.attempt(:grip(:key(event.code)))
    :warm => play.attempt(:set_warming(not levers.is_warming))
    :next_diver => toy.choose(Name.all[(Int(toy.chosen) + 1) % Name.all.size])
    :move_left => play.attempt(:nudge(toy.chosen, :left))
    :move_right => play.attempt(:nudge(toy.chosen, :right))
    :let_go => play.attempt(:handle(:let_go(toy.bottle.lane_of(toy.chosen))))
    :clock => toy.toggle_clock()
  }
}

// A key's code stays the same even if Shift is pressed while it's down.
pub fn release(event: KeyEvent) { levers.release(:key(event.code)) }
