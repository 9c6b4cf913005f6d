// The discoveries that have been made, which the browser remembers, the one that's being read, and
// the search for the rest.
import json { Json }
import storage
import widgets/toasts
import ./lessons { lesson }
import ./rules/bottle { Bottle }
import ./rules/discovery { Discovery, Lookout }
import ./rules/water { Step }

data Logbook { found: List<Discovery> = [] }
Logbook is Json

live saved = storage.slot("logbook", Logbook {})

pub var open = first_missing(Discovery.all) else Discovery.sinking

// The next one that's still to be found, going round from the one that's open.
pub live next = first_missing(Discovery.all[Int(@open)..] + Discovery.all[..Int(@open)])
pub live count = Discovery.all.count(discovery => has(discovery))

fn first_missing(among: [Discovery]) -> Discovery? {
  among.first_where(discovery => not has(discovery))
}

pub fn has(discovery: Discovery) -> Bool { @saved.value.found.has(discovery) }
pub fn turn_to(discovery: Discovery) { @open = discovery }

var lookout = Lookout()
pub live seconds_adrift = @lookout.seconds_adrift()

// This has to be shown every step of the water's time.
pub fn watch(bottle: Bottle, step: Step) { @lookout.watch(bottle, step) }
pub fn watch_afresh() { @lookout = Lookout() }

pub fn search(bottle: Bottle) {
  for discovery in Discovery.all {
    if not has(discovery) and @lookout.sees(discovery, bottle) { record(discovery) }
  }
}

pub fn record(discovery: Discovery) {
  @saved.change(it => if not it.found.has(discovery) { it.found.push(discovery) })
  toasts.show("Discovered: {lesson(discovery).title}", kind: :success)
}

pub fn forget() {
  @saved.set(Logbook {})
  @open = :sinking
}
