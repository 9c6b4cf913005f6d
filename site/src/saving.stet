// The browser remembers one bottle, which is the one that somebody last played with.
import page
import storage
import ./rules/bottle { Bottle }

// A tab reads this as it opens, and then plays with its own bottle.
live slot = storage.slot("bottle", Bottle())

pub fn remembered() -> Bottle { @slot.value }

// Beside the bottle are the id of the tab that was last played in, and a stamp that's new with each
// save. They're read afresh every time, since a tab that was frozen may have missed a change.
const player_key = "saving/player"
pub const stamp_key = "saving/stamp"

var this_tab = page.uuid()

// The stamp on the last save that this tab read or made.
var known_stamp = Storage.get(:local, stamp_key)

pub fn note_play(bottle: Bottle) {
  _ = Storage.set(:local, player_key, @this_tab)
  save(bottle)
}

// A tab that has just opened has the remembered bottle, so it saves that as it moves, until any
// other tab saves. The tab that was last played in always saves.
pub fn keep_up(bottle: Bottle) {
  is_player = Storage.get(:local, player_key) == @this_tab
  if is_player or Storage.get(:local, stamp_key) == @known_stamp { save(bottle) }
}

// If the storage is full or refused, the slot says so.
fn save(bottle: Bottle) {
  @slot.set(bottle)
  stamp = page.uuid()
  if Storage.set(:local, stamp_key, stamp) { @known_stamp = stamp }
}
