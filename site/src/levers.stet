// The squeeze and the warmth that are being asked for. Controls set them through play.stet.
import ./rules/water { Squeeze, Water, coolest, hardest_squeeze, warmest }

// The bottle is squeezed for as long as any finger, mouse or key is holding it.
pub type Grip = pointer(Int) | key(Text) | button_key(Text)
var grips: List<Grip> = []

// The squeeze that stays on when nothing is holding the bottle.
pub var steady_squeeze: Squeeze = 0
pub var is_warming = false

pub live is_gripped = not @grips.is_empty()

pub live wanted = Water {
  squeeze: if @is_gripped { hardest_squeeze } else { @steady_squeeze },
  temperature: if @is_warming { warmest } else { coolest },
}

pub fn has_grip(by: Grip) -> Bool { @grips.has(by) }
pub fn grip(by: Grip) { @grips.push(by) }
pub fn set_steady_squeeze(squeeze: Squeeze) { @steady_squeeze = squeeze }
pub fn set_warming(is_on: Bool) { @is_warming = is_on }

// Controls call this one directly, since ending a squeeze is never refused, and isn't playing.
pub fn release(by: Grip) { @grips.retain(other => other != by) }

// A key that's let go in another window is never reported.
task release_on_leaving {
  loop {
    await Window.wait_for(["blur"])
    @grips.clear()
  }
}
