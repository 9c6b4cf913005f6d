// How fast the water's time goes, compared with ours.
must not panic

const slowdown = 4

// `spare` is the time that was too short to make a whole millisecond for the water. It's carried
// over, or a fast screen would run slow.
pub type Pace { pub readonly is_slow: Bool = false, spare: Int = 0 }
  claim 0 <= @spare < slowdown

pub fn Pace.new() -> Pace { Pace {} }

pub fn Pace.toggle(edit self) { @is_slow = not @is_slow }

// The water's milliseconds, for some of ours.
pub fn Pace.water_time(edit self, real: Size) -> Size {
  claim result <= real and @is_slow == old @is_slow
  claim if @is_slow { 4 * result + @spare == real + old @spare } else { result == real }

  if not @is_slow { return real }
  total = real + @spare
  @spare = total % slowdown
  total / slowdown
}
