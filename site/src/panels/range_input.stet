// The browser's slider, for a page that scrolls. A browser may move its own as soon as a finger
// lands on it, so this one waits to see whether that's a tap, a sideways drag or a scroll.

// In pixels. A browser has made up its own mind about scrolling by the time a finger is this far.
const least_swipe = 16.0

// A finger that isn't being obeyed. `asked` is where the browser would have put the knob.
data Touch { x: F64, y: F64, asked: Int? = none, is_scrolling: Bool = false }

pub view RangeInput(position: Int, on.slide: Int, ...input) {
  var touch: Touch? = none

  fn begin(event: PointerEvent) {
    is_mouse = not event.touch and not event.pen
    @touch = if is_mouse { none } else { Touch { x: event.client_x, y: event.client_y } }
  }

  fn follow(event: PointerEvent) {
    start = @touch else return
    (sideways, up_or_down) = ((event.client_x - start.x).abs(), (event.client_y - start.y).abs())
    if max(sideways, up_or_down) < least_swipe { return }
    if sideways > up_or_down { obey() } else { ignore() }
  }

  fn obey() {
    if @touch?.is_scrolling == false and @touch.take()?.asked is some(asked) { on.slide(asked) }
  }

  fn ignore() {
    if edit @touch is some(touch) { touch.is_scrolling = true }
  }

  // A scroll cancels the pointer, but the browser may go on moving the knob until the touch ends.
  // A pen may never report that end. So a key ends it too, or the key's change would be held back.
  <input
    type="range"
    value={position}
    on.input={if edit @touch is some(touch) { touch.asked = value } else { on.slide(value) }}
    on.pointerdown={begin(event)}
    on.pointermove={follow(event)}
    on.pointerup={obey()}
    on.pointercancel={ignore()}
    on.touchend={@touch = none}
    on.touchcancel={@touch = none}
    on.keydown={@touch = none}
    ...
  />
}
