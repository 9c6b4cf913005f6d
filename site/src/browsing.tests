// Helpers for the page tests.
import test_tabs { BrowserTab, css, open_blank_tab, open_tab, role, wait }
import ./rules/avenue { Ornament }

pub const steady = "Slide for a steady squeeze."
pub const refusal = "Not while the clock is stopped."

// The simulation takes the same small steps at any frame rate, and a low one is quicker to test.
pub fn open_bottle() -> BrowserTab {
  tab = open_tab("/")
  tab.set_frame_rate(5)
  tab
}

pub fn text_of(tab: BrowserTab, selector: Str) -> Text { tab.texts(css(selector)).join(" | ") }

pub fn chosen(tab: BrowserTab) -> Text { text_of(tab, ".inspector [aria-selected=true]") }

// What the list of ornaments says of each one.
pub fn all_whereabouts(tab: BrowserTab) -> List<Text> { tab.texts(css(".whereabouts")) }

pub fn whereabouts(tab: BrowserTab, ornament: Ornament) -> Text {
  all_whereabouts(tab)[Int(ornament)]
}

// Something that a user does, for a test that goes through a list of them. `keys` are pressed one
// after another, and have spaces between them.
pub type Input = click(Text) | slide(Text, to: Text) | keys(Text) | enter_on(Text) | wait(Duration)

pub fn perform(tab: BrowserTab, inputs: [Input]) {
  for input in inputs {
    match input {
      :click(target) => tab.click(target)
      :slide(target, to) => tab.type(target, to)
      :keys(keys) => for key in keys.split(' ') { tab.press(key) }
      :enter_on(target) => tab.press_in(target, "enter")
      :wait(time) => wait(time)
    }
  }
}

pub const flooding: List<Input> = [:click("Flood it again"), :click("Flood it")]

pub const starting_over: List<Input> = [
  :click("For grown-ups"),
  :click("Start from the beginning"),
  :click("Forget them"),
]

// The same inputs, but saying no to the question that they end with.
pub fn canceled(inputs: [Input]) -> List<Input> {
  inputs[..inputs.size - 1] + [Input.click("Cancel")]
}

pub fn squeeze_for(tab: BrowserTab, time: Duration) {
  tab.type(steady, "60")
  wait(time)
  tab.type(steady, "0")
}

// The lane that something is drawn in, from 0, and how many centimeters down.
pub fn drawn_at(tab: BrowserTab, selector: Str) -> (Int, Int) {
  transform = tab.attribute(css(selector), "transform") else panic("it has no transform")
  numbers = transform.replace("translate(", "").replace(")", "")
  [x, y] = numbers.split(' ').list().filter_map(word => word.to_float()) else panic("not a point")
  (whole((x - 160.0) / 60.0), whole((y - 190.0) / 6.0))
}

fn whole(number: F64) -> Int { number.round().to_int() else panic("not a number") }

pub fn diver_depths(tab: BrowserTab) -> List<Int> {
  ["pip", "mabel", "otto", "juno", "bruno"].map(name => drawn_at(tab, "#diver-{name}").1)
}

// Mabel has the cat, Otto the lantern and Juno the postbox. Bruno is stuck below with the bell.
pub fn first_dive() -> BrowserTab {
  tab = open_bottle()
  squeeze_for(tab, 15s)
  wait(15s)
  tab
}

// Otto is the chosen diver, and floats over the inn with its lantern.
pub fn lantern_over_inn() -> BrowserTab {
  tab = first_dive()
  for control in ["Otto", "Move left", "Move left"] { tab.click(control) }
  tab
}

pub fn inn_lit() -> BrowserTab {
  tab = lantern_over_inn()
  tab.click("Let go of the lantern")
  wait(3s)
  tab
}

pub fn hook(tab: BrowserTab, lower: Str, upper: Str) {
  tab.click(role(:tab, lower))
  tab.click("Hook under…")
  tab.click(role(:menuitem, upper))
}

pub fn pass(tab: BrowserTab, giver: Str, taker: Str) {
  tab.click(role(:tab, giver))
  tab.click("Pass it to…")
  tab.click(role(:menuitem, taker))
}

// Under a steady 30 kPa he then hovers, and under any more he sinks.
pub fn unhook_otto_at(kilopascals: Str) -> BrowserTab {
  tab = open_bottle()
  hook(tab, "Otto", "Bruno")
  tab.type(steady, kilopascals)
  wait(10s)
  tab.click("Unhook Otto")
  tab
}

pub fn open_on_phone() -> BrowserTab {
  tab = open_blank_tab()
  tab.add_touch_screen()
  tab.resize(390, 800)
  tab.visit("/")
  tab.set_frame_rate(5)
  tab
}
