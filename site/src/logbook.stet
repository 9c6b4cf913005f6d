// The discoveries that have been made, which the browser remembers, and the one that's being read.
import json { Json }
import storage
import widgets/toasts
import ./lessons { lesson }
import ./rules/discovery { Discovery }

data Logbook { found: List<Discovery> = [] }
Logbook is Json

live saved = storage.slot("logbook", Logbook {})

pub var open = first_missing(Discovery.all) else Discovery.sinking

// The next one that's still to be found, going round from the one that's open.
pub live next = first_missing(Discovery.all[Int(@open)..] + Discovery.all[..Int(@open)])
pub live count = Discovery.all.count(discovery => has(discovery))

fn first_missing(among: [Discovery]) -> Discovery? {
  among.first_where(discovery => not has(discovery))
}

pub fn has(discovery: Discovery) -> Bool { @saved.value.found.has(discovery) }
pub fn turn_to(discovery: Discovery) { @open = discovery }

pub fn record(discovery: Discovery) {
  @saved.change(it => if not it.found.has(discovery) { it.found.push(discovery) })
  toasts.show("Discovered: {lesson(discovery).title}", kind: :success)
}

pub fn forget() {
  @saved.set(Logbook {})
  @open = :sinking
}
