// The last minute of what the bottle has been through.
import ./bottle { Bottle }
import ./water { Step }

// Both are in the water's milliseconds.
const reach = 60_000
const widest_gap = 50

// `time` only counts the steps in which something changed.
pub data Snapshot { time: Int, bottle: Bottle }

// The last snapshot is the newest. Unless it's worth keeping, it gives way to the next, so that
// there are about as many of them at any speed and frame rate.
pub type History { pub readonly snapshots: List<Snapshot>, is_newest_kept: Bool = true }
  claim @snapshots.size >= 1

pub fn History.new(take bottle: Bottle) -> History {
  History { snapshots: [Snapshot { time: 0, bottle }] }
}

pub fn History.newest(self) -> read Snapshot { @snapshots[@snapshots.size - 1] }

pub fn History.gap_after(self, position: Size) -> Int {
  require position + 1 < @snapshots.size

  @snapshots[position + 1].time - @snapshots[position].time
}

pub fn History.record(edit self, bottle: Bottle, step: Step) {
  // Wherever the bottle comes to rest is worth keeping, however soon it's disturbed.
  if bottle == @newest().bottle {
    @is_newest_kept = true
    return
  }

  time = @newest().time + step
  count = @snapshots.size
  if not @is_newest_kept and count > 1 and time - @snapshots[count - 2].time <= widest_gap {
    @snapshots.truncate(count - 1)
  }

  @snapshots.push(Snapshot { time, bottle })
  @is_newest_kept = false
  while time - @snapshots[0].time > reach { @snapshots.remove_range(0, 1) }
}
