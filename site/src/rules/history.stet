// The last minute of what the bottle has been through.
must only panic explicitly

import ./bottle { Bottle }
import ./turning { Turn, homecomings }
import ./water { Step }

// Both are in the water's milliseconds.
const reach = 60_000
const widest_gap = 50

// `time` only counts the steps in which something changed.
pub data Snapshot { time: Size, bottle: Bottle, turns: List<Turn> = [] }

// A turning point, and the position of its snapshot.
pub data Mark { position: Size, turn: Turn }

// The last snapshot is the newest. Unless it's worth keeping, it gives way to the next, so that
// there are about as many of them at any speed and frame rate.
pub type History { pub readonly snapshots: List<Snapshot>, is_newest_kept: Bool = true }
  claim @snapshots.size >= 1
  // They're in order, no more than a twentieth of a second apart, and cover a minute at most.
  claim every i in 1..@snapshots.size { 0 < @snapshots[i].time - @snapshots[i - 1].time <= 50 }
  claim every snapshot in @snapshots {
    0 <= @snapshots[@snapshots.size - 1].time - snapshot.time <= 60_000
  }
  claim @is_newest_kept or @snapshots[@snapshots.size - 1].turns.is_empty()

// Nothing is made up or rewritten. All that's new is this bottle, which comes after the rest.
pub spec fn History.continues(self, earlier: History, bottle: Bottle) -> Bool {
  every snapshot in @snapshots {
    earlier.snapshots.has(snapshot)
      or (snapshot.bottle == bottle and snapshot.time > earlier.newest().time)
  }
}

pub fn History.new(take bottle: Bottle) -> History {
  claim result.snapshots.size == 1 and result.newest().bottle == bottle

  History { snapshots: [Snapshot { time: 0, bottle }] }
}

pub fn History.newest(self) -> read Snapshot { @snapshots[@snapshots.size - 1] }

pub fn History.gap_after(self, position: Size) -> Int {
  require position + 1 < @snapshots.size

  @snapshots[position + 1].time - @snapshots[position].time
}

pub fn History.marks(self) -> List<Mark> {
  claim every mark in result { mark.position < @snapshots.size }

  var marks = List<Mark>()
  for position, snapshot in @snapshots {
    for turn in snapshot.turns { marks.push(Mark { position, turn }) }
  }

  marks
}

// `spotted` is what the teams did in this step.
pub fn History.record(edit self, bottle: Bottle, step: Step, spotted: [Turn]) {
  claim @continues(old self, bottle) and @newest().bottle == bottle

  // Time in which nothing changed is left out, and uses up none of the past.
  claim if bottle == old @newest().bottle {
    @snapshots == old @snapshots
  } else {
    @newest().time == old @newest().time + step
  }

  // Only age can take away a turning point, or any snapshot but the newest.
  claim every i, snapshot in old @snapshots {
    is_spare = i == (old @snapshots).size - 1 and snapshot.turns.is_empty()
    is_spare or @newest().time - snapshot.time > 60_000 or @snapshots.has(snapshot)
  }

  // Wherever the bottle comes to rest is worth keeping, however soon it's disturbed.
  if bottle == @newest().bottle {
    @is_newest_kept = true
    return
  }

  time = Size.of(@newest().time + step) else panic("no game lasts two million years")
  turns =
    (homecomings(@newest().bottle, bottle) + spotted).sorted_by(turn => Int(turn.building(bottle)))
  count = @snapshots.size
  if not @is_newest_kept and count > 1 and time - @snapshots[count - 2].time <= widest_gap {
    @snapshots.truncate(count - 1)
  }

  @snapshots.push(Snapshot { time, bottle, turns })
  @is_newest_kept = not turns.is_empty()
  while time - @snapshots[0].time > reach { @snapshots.remove_range(0, 1) }
}
