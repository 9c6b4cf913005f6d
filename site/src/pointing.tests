// Helpers for the tests that press in the picture, with the mouse or with fingers.
import test_tabs { BrowserTab, css, wait }
import ./spots { Spot }

pub fn move_mouse(tab: BrowserTab, to: Spot) { tab.point_at(css("#scene"), to.0, to.1) }

// This and `drag` leave the button down.
pub fn mouse_down(tab: BrowserTab, spot: Spot) {
  move_mouse(tab, spot)
  tab.pointer_down()
}

pub fn drag(tab: BrowserTab, from: Spot, to: Spot) {
  mouse_down(tab, from)
  move_mouse(tab, to)
}

// This waits for the picture to catch up with whatever letting go did.
pub fn release(tab: BrowserTab) {
  tab.pointer_up()
  wait(2s)
}

pub fn click_at(tab: BrowserTab, spot: Spot, lasting: Duration = 0s) {
  mouse_down(tab, spot)
  wait(lasting)
  tab.pointer_up()
}

pub fn touch(tab: BrowserTab, spot: Spot, finger: Int = 1) {
  tab.finger_down(css("#scene"), spot.0, spot.1, finger: finger)
}

pub fn move_finger(tab: BrowserTab, to: Spot, finger: Int = 1) {
  tab.finger_move(css("#scene"), to.0, to.1, finger: finger)
}
