// The bottle plays itself. Each diver has a note, so a long squeeze runs down the scale.
must not panic

import ./avenue { Ornament }
import ./bottle { Bottle }
import ./diver { Name }

table pitch(name: Name) -> Int {
  :pip   => 880
  :mabel => 784
  :otto  => 659
  :juno  => 587
  :bruno => 523
}

const clink = 2093
const home_chord: List<Int> = [523, 659, 784, 1047]

// The notes, in hertz, for what has happened between two moments.
pub fn notes_between(before: Bottle, after: Bottle) -> List<Int> {
  var notes = List<Int>()
  for name in Name.all {
    (was_up, is_up) = (before.team_of(name).is_at_top(), after.team_of(name).is_at_top())
    if was_up and not is_up { notes.push(pitch(name) / 2) }
    if is_up and not was_up { notes.push(pitch(name)) }
  }

  for ornament in Ornament.all {
    was_down = before.place_of(ornament).hold == :on_the_bottom
    if was_down and after.place_of(ornament).hold is :on_hook(_) { notes.push(clink) }
  }

  if after.home_count() > before.home_count() { notes += home_chord }
  notes
}
