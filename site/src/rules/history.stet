// The last minute of what the bottle has been through.
import ./bottle { Bottle }
import ./turning { Turn, homecomings }
import ./water { Step }

// Both are in the water's milliseconds.
const reach = 60_000
const widest_gap = 50

// `time` only counts the steps in which something changed.
pub data Snapshot { time: Int, bottle: Bottle, turns: List<Turn> = [] }

// A turning point, and the position of its snapshot.
pub data Mark { position: Size, turn: Turn }

// The last snapshot is the newest. Unless it's worth keeping, it gives way to the next, so that
// there are about as many of them at any speed and frame rate.
pub type History { pub readonly snapshots: List<Snapshot>, is_newest_kept: Bool = true }
  claim @snapshots.size >= 1

pub fn History.new(take bottle: Bottle) -> History {
  History { snapshots: [Snapshot { time: 0, bottle }] }
}

pub fn History.newest(self) -> read Snapshot { @snapshots[@snapshots.size - 1] }

pub fn History.gap_after(self, position: Size) -> Int {
  require position + 1 < @snapshots.size

  @snapshots[position + 1].time - @snapshots[position].time
}

pub fn History.marks(self) -> List<Mark> {
  var marks = List<Mark>()
  for position, snapshot in @snapshots {
    for turn in snapshot.turns { marks.push(Mark { position, turn }) }
  }

  marks
}

// `spotted` is what the teams did in this step.
pub fn History.record(edit self, bottle: Bottle, step: Step, spotted: [Turn]) {
  // Wherever the bottle comes to rest is worth keeping, however soon it's disturbed.
  if bottle == @newest().bottle {
    @is_newest_kept = true
    return
  }

  time = @newest().time + step
  turns =
    (homecomings(@newest().bottle, bottle) + spotted).sorted_by(turn => Int(turn.building(bottle)))
  count = @snapshots.size
  if not @is_newest_kept and count > 1 and time - @snapshots[count - 2].time <= widest_gap {
    @snapshots.truncate(count - 1)
  }

  @snapshots.push(Snapshot { time, bottle, turns })
  @is_newest_kept = not turns.is_empty()
  while time - @snapshots[0].time > reach { @snapshots.remove_range(0, 1) }
}
