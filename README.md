# Divers in a Bottle

This page is a toy for explaining to a child why things float. Five glass divers bob in a tall bottle, above a drowned avenue whose ornaments are all in the wrong places. Each diver holds a bubble, which shrinks when you squeeze the bottle. Send the divers down, carry each ornament home, and the avenue lights up. On the way, a guide sets nine things to discover, each with a question to ask and an answer to read aloud.

## Make a first dive

You need Stet, and Node 22.15 or later. Run this in the project's folder, and open http://127.0.0.1:8080.

    stet run --watch

On a first visit, all five divers are floating, and the bottle's label says "Press and hold to squeeze".

1. Drag the slider marked "Slide for a steady squeeze" all the way to the right, and wait 15 seconds. The squeeze climbs to 60 kPa, and the divers sink one by one, from Pip to Bruno.
2. Drag it all the way back, and wait 15 seconds more. Pip comes up with nothing, Mabel with the cat, Otto with the lantern and Juno with the postbox. Bruno stays down with the bell, and the label says "Bruno needs warmth".
3. Press "Warm the water". His bubble swells, and within 15 seconds he has brought the bell up.
4. Click Otto's name, press A twice to move him over the inn, and press X to let go. The lantern falls, the inn lights up, and the list of ornaments says "1 of 5 home".

## How to play

A *team* is one diver, or a chain of divers who are hooked one under another. Each team keeps to a *lane*, which is the water over one building. Its *load* is the weight of its glass and of any ornament on its hook. A diver's *trim* is how much air it holds. *Handling* a team means trimming, moving, hooking, unhooking, passing or letting go.

| To | Do this | Key |
|-|-|-|
| Squeeze | Press and hold the bottle or the button, or slide for a steady squeeze | S |
| Warm the water | Press its button, and again to let it cool | W |
| See why a diver floats | Tap it or its name to choose it, and watch the scales on its card | E |
| Trim its bubble | Use the slider on its card | |
| Move it along | Drag it sideways, or use the arrows | A, D |
| Hook divers together | Drag one under another, or use "Hook under…" | |
| Drop an ornament | Tap it, or press "Let go" | X |
| Pass an ornament to a friend | Press "Pass it to…", and choose a name | |
| Slow it all down | Press "Slow motion" | |
| Stop the clock, or carry on | Press its button | P |
| Look back | Stop the clock, and then slide, press Previous or Next, or play it again | |

## The rules

A rule marked **Proved** holds for every input, and the rest are at most tested. [How it's checked](#how-its-checked) says more. Times are the water's own, so they're longer in slow motion.

### Floating and sinking

- **Proved:** Whether a team rises depends only on its load and the water that it displaces at its present depth. In each step of time it rises just when it displaces more than its load, and sinks just when it displaces less, unless the surface or the street is in the way.
- **Proved:** One squeeze reaches every diver equally. All of them move by the same water, and a squeeze adds the same pressure at every depth. Of two lone divers with empty hooks at the same depth, the one with the higher trim is never the first to sink, whatever their sizes.
- **Proved:** Each step of time takes the squeeze and the warmth toward what's asked for, and never past it. Handling never changes them.
- **Proved:** Squeezing or depth never swells a bubble, and warmth never shrinks it. In cool water, a full squeeze leaves any one diver displacing less than it weighs.
- **Proved:** Nobody is lost for good. From any bottle at all, stop squeezing and leave the warmer on, and after five seconds let go of everything. A minute and a half later, every team is at the top.
- A chain is one body. Its loads add up, and so does the water that it displaces, with each bubble sized at its own depth.
- Warmth only swells the air. The water's own expansion and its vapor are left out.
- There's no momentum, since it would let a diver rise while it's too heavy. The bobbing and twirling are only drawn, so a moving picture trails the truth and overshoots a little. A still picture is exact.

### Handling

- **Proved:** A team can let go at any depth, which changes nobody's depth. All other handling leaves alone every team that's down, so it only works at the top.
- **Proved:** Handling does what was asked whenever it's allowed, and changes no team but the one or two involved. No diver is ever lost or doubled, and the page is given its true lane.
- Floating teams change places, but a lane whose team is down is taken. An unhooked diver goes to the nearest free lane.
- **Proved:** A pass happens just when both teams are at the top, the giver has an ornament and the taker's hook is free. It moves the ornament at once, however far apart they are, and changes nothing else. So a taker who's too small sinks, like any other with that load.
- "Pass it to…" offers the takers from left to right, and a chain under the name of its lowest diver. The taker becomes the chosen diver. The button is disabled if nobody can take the ornament. With nothing to pass it's disabled too, even while the clock is stopped.

### Ornaments

- **Proved:** Each ornament is on the bottom, falling or on exactly one hook, and that's the place that the page is given for it. So none can leave the bottle.
- **Proved:** A loose ornament never rises, and handling never moves it. It falls until it lands, and only a hook that has come down to it can take it away. An empty hook that comes down to a stray one catches it, but one that's home stays home.
- **Proved:** A dropped ornament starts at its hook's depth, and stays in that lane if it's clear.
- One that's dropped over another goes straight to the nearest clear lane, however far off that is, and even if it's the ornament's home.
- **Proved:** A flood leaves fresh divers and water, with each ornament on the street and away from home.

### Advice and discoveries

- **Proved:** A team does what it's judged to be doing, whether that's floating, rising, hovering, sinking or staying on the bottom. That includes one that displaces exactly its load.
- **Proved:** A team that's "on the bottom" can rise all the way once the squeeze ends, if the water doesn't cool meanwhile. One that's "stuck" needs warmth as well, and full warmth is enough. One that's "anchored" can't rise in any water, and has something to let go of.
- **Proved:** With no squeeze and no change in warmth, a team can't rise from its "too deep" line or below, and can from a centimeter or more above it.
- "Make Bruno go first" counts when nobody is trimmed lower than he is, and Pip is trimmed higher. "Hover like a fish" counts the water's seconds.

### The clock

- **Proved:** A running bottle takes just the step that it would with no clock, so its rules hold at either speed. Slow motion gives the water a quarter of the time, and loses none to rounding.
- **Proved:** No frame plays more than a quarter of a second.
- **Proved:** While the clock is stopped, neither time nor handling changes the bottle or its past, and no sliding, visit or replay starts the clock. Carrying on gives the very bottle that was stopped.
- Any diver can be chosen while the clock is stopped, but trying to squeeze, warm or handle anything only says why not.
- The steady squeeze and the warmer last through a stop. Their controls show how the bottle will carry on, even in the past. A hold that ends during a stop eases off only afterward.

### Looking back

- **Proved:** Every moment that can be looked back on is one that this bottle passed through, in that order, and a replay never goes backward.
- **Proved:** The recorder keeps moments at most a twentieth of a second apart, for up to a minute. It skips time in which nothing changed, and only drops a turning point that's over a minute old.
- The slider chooses one of those moments, which the picture, the gauge, the card and the list of ornaments then show. "Play it again" runs from there at either speed, and stays stopped at the present. From the present, it goes back to the start. Sliding or visiting ends a replay.
- The past earns no discovery, rings no chime and is never saved. A reload, a flood or starting from the beginning empties it, and runs the clock at full speed.

### Turning points

A *turning point* is a team leaving the top or the bottom, turning round in between or catching an ornament, or an ornament landing at home. Previous and Next *visit* them in order, and ties go from left to right. A visit chooses the diver concerned, and says what happened and why.

- **Proved:** A diver is only found to leave the top or the bottom if it was there a step before, alone or in a chain. A team whose first diver was at the top is always found to leave it when it goes down, even if it has just been unhooked.
- A pass is no turning point. Nor is settling on the street after letting go, or an unhooked diver's rise to the top. Nor is setting off, up or down, after only hovering since being unhooked or letting go on the street.
- The cause that's given is whatever tipped the scales at that moment. If handling was enough in the water as it then was, only that is named, even if that water had been warmed and cool water wouldn't have done. If it took a change in the water, the squeeze and the warmth are both named if both helped. Only then is earlier warmth named too, for a team that couldn't have risen in cool water.
- **Proved:** The squeeze is only given as a cause if it had just changed the right way, and the team wouldn't have gone without a change in the water. If less squeeze is given, but the team couldn't have risen in cool water, warmth is given too.
- **Proved:** A team that sinks as soon as it's passed an ornament has the pass given as a cause, and not trimming.
- When a visit's sentence gives the squeeze, the squeeze's reading gives the same figure, to a tenth of a kilopascal. At other times it's in whole kilopascals, rounded down.

### Presses, fingers and small screens

- A press on a name only chooses that diver. One on a team that's down squeezes the bottle, and stays a squeeze even if the team comes up. Only a short tap there drops its ornament.
- A press that begins while the clock is stopped does no more than choose a diver, even if it ends after "Carry on".
- A tap on a held ornament drops that one and no other, and a tap on a loose one drops nothing.
- Each diver and ornament can be hit across a lane's width. Between two, the tap is for the one whose side is nearer, and where two overlap, the one whose middle is.
- "Stop the clock", "Carry on", "Slow motion" and "Warm the water" act once for a tap, whatever other fingers are down. The picture, "Hold to squeeze" and the sliders take a second finger too.
- A swipe that scrolls the page changes no slider. So a finger only sets one when it lifts from a tap, or once it has gone 16 pixels sideways.
- A narrow or short screen shows only the newest notice, over the title. A phone has a second pair of scales, beside the bottle.

### Saving and starting again

- The browser remembers the bottle and the discoveries. A reload turns off the steady squeeze and the warmer.
- Tabs share the discoveries, but each has its own bottle. The one that somebody last played with is remembered, and goes on being saved as it moves, also after a reload. A bottle that only moves by itself never replaces another tab's newer play.
- *Playing* is squeezing, turning the warmer on or off, handling, flooding or starting from the beginning. A press on the trim's slider counts even if it leaves the trim as it was. A press on a team that's down only counts once it has lasted half a second, since a tap may just be choosing.
- Opening a tab, looking at it, choosing a diver and using the clock aren't playing, and nor is whatever is refused or can't be done.
- "Flood it again" shuffles the ornaments. "Start from the beginning" gives this tab the first bottle and forgets the discoveries, though other tabs' bottles may discover things again.
- **Proved:** The page asks before it floods the bottle or forgets the discoveries, and a yes to a flood doesn't allow forgetting. Nothing writes to the browser's storage but the code that saves those two. This doesn't rule out replacing the bottle in some other way, as another tab does when it saves.

## Known limits

- Stet's pages are experimental, and this one has only been tried in Chromium.
- Some controls ignore a second finger, since a browser makes no click of that tap. They are the tabs, buttons and menus of the diver's card and the guide, Previous, Next, "Play it again", the toolbar, the dialogs and a notice's buttons.
- After a double click on "Hook under…" or "Pass it to…", the open menu ignores the keyboard, and keys such as X reach the page behind it. A click outside closes it.
- S and W do nothing on a Cyrillic keyboard layout.

## How it's checked

    stet prove    # takes about a minute
    stet test     # takes several minutes, and needs Chromium

### What is proved

Beside the rules that are marked above, it's proved that nothing that's done to the bottle panics. Nor does finding a diver or an ornament, working out the advice, choosing the chimes, bobbing, or telling whether a discovery has been made.

The proofs stop at the rules' answers. They don't show that a button calls the right rule or leaves the steady squeeze and the warmer as they're set, or that the page draws what it's given. Those about handling and time don't cover a flood or a reload, which replace the whole bottle. They say which way a team goes, and little about how fast. Those about asking first, the storage and a frame's length rest on Stet's experimental model of a page.

### What is only tested

- The physics' numbers are compared with sums done by hand and the textbook's formulas. The claims can't vouch for them, since they share the code's functions for load, depth, pressure, the gas law and lift.
- Each of the 309 avenues that a flood can leave is played to the end, and so are bottles that have been played with at random.
- Tests cover the unproved rules about handling, discoveries, the clock, looking back, presses and saving. They also cover which buildings are lit, where an arrow moves to, and the sentences for judgments and advice.
- A diver who's passed the cat goes just as one who dived for it, and handling a running bottle through its clock is the same as handling it directly.
- A hidden tab carries on from where it was, a replay keeps time, and the water keeps the same time at 4, 30 and 144 frames a second.
- The recorder and the code that finds turning points are shown every step, and judge the right team and water. Tests also cover the other turning points, their order, causes and sentences, and which one Previous or Next visits.
- Tests make the first dive above, and read back what the page shows. The bottle, the scales and the clock fit at 390 by 800 and at 1366 by 768, where the diver's whole card does too. The right chimes are played, but their sound, the colors, the scenery and the twirling aren't tested.

### What is checked as it runs

A saved bottle is checked as it's read. If it has lost or doubled a diver or an ornament, it's set aside for a fresh one.

Panics aren't ruled out in the views, the handlers or the count of seconds spent hovering. For instance, when a view asks a team about one of its divers, it's checked on each call that the diver is in that team.

## The code

It's all in site/src.

- rules/ has the bottle, its clock and its past, with no vars or views. Its counting.stet and rescue.stet are only there for the proofs.
- toy.stet holds that bottle and works its clock, and levers.stet holds the squeeze and the warmth that are asked for.
- frames.stet lets time pass, logbook.stet looks for discoveries, and saving.stet decides which tab's bottle is remembered.
- gestures.stet and keys.stet say what each press and key does, picture/ draws the bottle, and panels/ has the cards.

Whatever a control does to the bottle is a `Deed` in play.stet, whose `attempt` refuses it or counts it as playing. Claims in app.stet stop a control from handling, squeezing or warming in any other way.

The other claims are in rules/, apart from those about asking first and the storage, in app.stet, and a frame's length, in frames.stet. What handling has to leave alone is claimed on the type `Bottle`, so that also binds any method that's added later.

Tests are beside their code, and their shared helpers are in browsing.tests, pointing.tests, spots.tests and rules/playing.tests.

The page uses Stet's look, icons, tabs, menus, dialogs, toasts, tooltips and shortcuts. It doesn't use extra/data_table, since the five ornaments are a short illustrated list, with no columns and nothing to sort. Nor does it use extra/undo, which puts an old value back where looking back mustn't, or widgets/range_slider, which has two thumbs.
