# Reviews

## 2027-01-08, after passing was added

There are two small bugs, and two questions for the owner. Nothing broke the spec's three rules, or the two that passing must keep.

### Bugs

**1. A diver who's hovering below the surface is said to leave the top.**

- **Input:** On a first visit, hook Otto under Bruno, set a steady 30 kPa, wait ten seconds and press "Unhook Otto". He hovers at 14 cm, out of reach. Wait a minute, slide to 31 kPa and wait a second. Stop the clock, and press Previous.
- **Right answer:** No sentence says that he leaves the top at that moment. He has been hovering below it for a minute, and that squeeze wouldn't sink him from the top. README.md's exception is only for a diver that "sinks when it's unhooked", and he didn't.
- **What it did:** The sentence to read aloud is "Otto leaves the top at 30.2 kPa, because the squeeze shrank his bubble." Beside it, his card says "Air at 14 cm" and "At the top, sinks at 32 kPa". It needs a freed diver to balance exactly, which is rare, but random play came on it too, with Pip and the lantern.

**2. After a double click on "Pass it to…" or "Hook under…", the open menu ignores the keyboard.**

- **Input:** Make the first dive (60 kPa for 15 seconds, then none for 15), choose Mabel, and double-click either button with a mouse. Wait two seconds. Press Escape, or Down and then Enter.
- **Right answer:** Either the second click closes the menu, or the menu works as it does after one click, when Escape closes it. The ticket has it work by mouse, touch and keyboard.
- **What it did:** The menu stays open, and none of those keys does anything to it. The keys reach the page behind it, so with "Hook under…" open, X dropped Mabel's cat. A click outside closes it.

### For the owner to decide

- **Should a forgotten tab be able to replace newer play?** Set a steady 20 kPa, and leave that tab while Pip is sinking. In a second tab, light the inn, and close it. Look at the first tab for a second, touching nothing, and close that. The next visit has 0 of 5 home, with no warning and no way back. README.md says that the bottle that changed last is remembered, but here it changed by itself.
- **Should warmth be named when letting go wasn't enough without it?** After the first dive, trim Pip to 105 (0.95 ml), and pass him the postbox. If he lets go on the street in cool water, he's stuck. If the water is warmed first, he rises, and the sentence is only "Pip leaves the bottom, because letting go lightened his load." README.md says both that only handling is named if it was enough, and that earlier warmth is named for a team that couldn't have risen in cool water.

### What else was tried, and held

- 150 flooded bottles, each with 250 random deeds, among them passes, stops and reloads, at steps of 4 to 20 ms. Every move agreed with a separate gas law in floating point. No team left the top or the bottom without a turning point, and each of some 8,400 departures and turns had a cause, and figures that pointed the right way.
- In Chromium: 480 random steps, passing back and forth, passing while stopped, the keys after a pass that sinks the taker, letting go of S in an open menu, sliders while stopped, discoveries with full storage, and stopping the clock in an idle second tab.
- The card at 1366 by 768 with a chain of five that's floating, stuck or anchored, and the menu of passes by touch on a phone.

No other browser was tried, and nobody listened to the chimes.
