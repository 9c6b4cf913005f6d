# Reviews

## 2027-01-08, a second look, at fingers and the browser

There are two more bugs, and one more question for the owner. Neither bug breaks one of the spec's three rules. The code hasn't changed since the review below, so its findings are still open.

### Bugs

**1. On a touch screen, the clock can't be stopped while a finger is squeezing.**

- **Input:** On a first visit at 390 by 800, hold one finger on the water, or on "Hold to squeeze". After two seconds, as Pip sinks, keep it there and tap "Stop the clock" with another finger.
- **Right answer:** The clock stops at about 20 kPa, as it does when the mouse holds the bottle and P is pressed. The clock is there to catch that moment, and its ticket says "All of this works by mouse, touch and keyboard". README.md provides for a hold that ends during a stop, which can't happen by touch alone.
- **What it did:** Nothing, and it didn't say why. A second and a half later, the squeeze was at 36 kPa and the clock was still running. "Slow motion" and "Warm the water" ignore a second finger too. Each worked once the first finger was lifted, but that ends the squeeze. So a parent can't stop the clock while a child holds the bottle.

**2. On the street, a tap on one diver's ornament can drop its neighbor's.**

- **Input:** At 1366 by 768, make the first dive (60 kPa for 15 seconds, then none for 15). Choose Mabel and press D three times, which takes her and the cat over the park. Set a steady 20 kPa, and wait ten seconds, until she stands beside the horse. Click the right tip of the rim of Bruno's bell, at pixel (742, 655).
- **Right answer:** Bruno lets go of the bell, since README.md says to drop an ornament by tapping it. Mabel keeps the cat.
- **What it did:** Bruno kept the bell, and Mabel dropped the cat. Only a sliver of the bell does this, but more of the horse does. With the horse on Juno's hook outside the town hall, and Mabel holding the cat beside the postbox at the belfry, a click on the horse's muzzle dropped the cat, on the horse's own doorstep.

### For the owner to decide

- **Should scrolling a phone be able to move a slider?** At 390 by 800, a swipe straight up that began on "Trim the bubble" scrolled the page, and also took Pip's trim from 112 to 145. One that began on the steady squeeze's slider set 49 kPa. That may be just how Chromium's sliders behave, but both are nearly as wide as the page, and a trim is saved with no way to undo it.

### What else was tried, and held

All of it was on the released page, in Chromium.

- **Doing things twice:** double clicks on "Flood it again", "For grown-ups" and a name in a menu, a double tap on that name, and holding Enter on "Flood it again", "Start from the beginning" and "Pass it to…".
- **Changes in mid-gesture:** a diver sinking while its trim is dragged, while its trim has the focus and S is held, or while its name has the focus in a menu. Opening a dialog during a hold, and carrying on during a press.
- **Dragging:** a chain by its lower divers, one chain under another diver, and drops outside the water.
- **Saved play:** Back with and without the browser's cache of pages, a reload while the lantern falls home, a reload after a flood, saved text that's cut short, and storage that's refused.
- **The longest past:** after 85 seconds of diving, the slider reached back 60.0 seconds over 69 turning points. The page ran at 60 frames a second, and at over 30 with the processor slowed four times.
- **Screens:** none of 16 sizes from 320 by 568 to 1920 by 1080 scrolls sideways, phones on their sides included.
- **Chimes:** the first dive started the right notes in the browser's audio, and a replay and a flood started none.

Touch was Chromium's emulation, and not a real screen. No other browser was tried, and nobody listened to the chimes.

## 2027-01-08, after passing was added

There are two small bugs, and two questions for the owner. Nothing broke the spec's three rules, or the two that passing must keep.

### Bugs

**1. A diver who's hovering below the surface is said to leave the top.**

- **Input:** On a first visit, hook Otto under Bruno, set a steady 30 kPa, wait ten seconds and press "Unhook Otto". He hovers at 14 cm, out of reach. Wait a minute, slide to 31 kPa and wait a second. Stop the clock, and press Previous.
- **Right answer:** No sentence says that he leaves the top at that moment. He has been hovering below it for a minute, and that squeeze wouldn't sink him from the top. README.md's exception is only for a diver that "sinks when it's unhooked", and he didn't.
- **What it did:** The sentence to read aloud is "Otto leaves the top at 30.2 kPa, because the squeeze shrank his bubble." Beside it, his card says "Air at 14 cm" and "At the top, sinks at 32 kPa". It needs a freed diver to balance exactly, which is rare, but random play came on it too, with Pip and the lantern.

**2. After a double click on "Pass it to…" or "Hook under…", the open menu ignores the keyboard.**

- **Input:** Make the first dive (60 kPa for 15 seconds, then none for 15), choose Mabel, and double-click either button with a mouse. Wait two seconds. Press Escape, or Down and then Enter.
- **Right answer:** Either the second click closes the menu, or the menu works as it does after one click, when Escape closes it. The ticket has it work by mouse, touch and keyboard.
- **What it did:** The menu stays open, and none of those keys does anything to it. The keys reach the page behind it, so with "Hook under…" open, X dropped Mabel's cat. A click outside closes it.

### For the owner to decide

- **Should a forgotten tab be able to replace newer play?** Set a steady 20 kPa, and leave that tab while Pip is sinking. In a second tab, light the inn, and close it. Look at the first tab for a second, touching nothing, and close that. The next visit has 0 of 5 home, with no warning and no way back. README.md says that the bottle that changed last is remembered, but here it changed by itself.
- **Should warmth be named when letting go wasn't enough without it?** After the first dive, trim Pip to 105 (0.95 ml), and pass him the postbox. If he lets go on the street in cool water, he's stuck. If the water is warmed first, he rises, and the sentence is only "Pip leaves the bottom, because letting go lightened his load." README.md says both that only handling is named if it was enough, and that earlier warmth is named for a team that couldn't have risen in cool water.

### What else was tried, and held

- 150 flooded bottles, each with 250 random deeds, among them passes, stops and reloads, at steps of 4 to 20 ms. Every move agreed with a separate gas law in floating point. No team left the top or the bottom without a turning point, and each of some 8,400 departures and turns had a cause, and figures that pointed the right way.
- In Chromium: 480 random steps, passing back and forth, passing while stopped, the keys after a pass that sinks the taker, letting go of S in an open menu, sliders while stopped, discoveries with full storage, and stopping the clock in an idle second tab.
- The card at 1366 by 768 with a chain of five that's floating, stuck or anchored, and the menu of passes by touch on a phone.

No other browser was tried, and nobody listened to the chimes.
