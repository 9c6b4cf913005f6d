// A button that can be tapped while other fingers are on the screen. A browser makes no click of a
// tap like that.
import browser

// Whether there's been more than one finger on the screen since it was last clear.
var is_crowded = false

// This has to hear every pointer that goes down on the page.
pub fn notice_finger(event: PointerEvent) {
  if event.touch and browser.event_of(event.handle)?.as<browser.PointerEvent>() is some(finger) {
    @is_crowded = not finger.is_primary
  }
}

pub view TapButton(children: view(), on.press, ...button) {
  var is_tapped = false

  // Preventing the touch's end rules out a click as well, in a browser that would have made one.
  <button
    on.click={on.press()}
    on.pointerup={@is_tapped = event.touch and @is_crowded and is_inside(event)}
    on.touchend={
      if not replace(edit @is_tapped, false) { return }
      event.prevent_default()
      on.press()
    }
    ...
  >
    children()
  </button>
}

fn is_inside(event: PointerEvent) -> Bool {
  0.0 <= event.x <= event.width and 0.0 <= event.y <= event.height
}
