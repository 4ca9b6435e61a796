# Skating Among the Plates

A plate spinner on roller skates has twenty plates to keep turning, and no brakes. Each pass trades some of her speed for a plate's spin. An act lasts about two minutes, and never more than three. The finale draws her route on the floor as a loop, which you can turn into a rosette and save.

It's a web page of HTML and SVG, written in Stet. Stet's pages are experimental, and this one has only been tried in Chromium.

    stet run --watch    # serves it at http://127.0.0.1:8080, with Node 22.15 or later
    stet test           # runs the tests, some of them in Chromium
    stet prove          # proves the claims

## How to play

Skate through the ring round a pole, the way that its arrows point. The ring's edge shows how much spin is left, and it turns red when the plate wobbles.

| To | Mouse | Keys | Touch |
|-|-|-|-|
| Steer | She follows the pointer | ← → or A D | She follows a finger, or use the two left pads |
| Hook a pole | Hold the button | Hold Space | Hold Hook |
| Pause | The pause button | P or Escape | The pause button |
| Mute | The speaker button | M | The speaker button |

- **Figures.** A correct pass stars a plate, for 10 applause, and a wrong one takes the star and its applause back. When every spinning plate has a star, the figure closes for 20 more a plate, and a new one begins. New poles go up in an outward spiral, so the figures have to grow.
- **The assistant** waits while she's within 130 cm of the place for a pole. After 3 seconds of that, he takes it to the innermost other place on his spiral that has room. If there's no other, he waits until she leaves or one comes free.
- **The curtain** falls 15 seconds after the last plate goes up, or after 3 minutes of skating, whichever comes first. Pauses don't count, and a sign counts down the last 15 seconds. It falls at once if no plate is spinning or waiting. Each plate that's still spinning earns 100, and one that never went up stays waiting and earns nothing.
- **The finale** colors her route by how many plates had gone up, and makes a rosette of any one stretch. Its legend and the rosette's choices run from 3 to the number that went up.
- **Three bills** differ in her top speed, and in how fast the plates run down. The browser keeps your best for each. You can also watch the understudy, whose score isn't kept.
- Leaving the window pauses your act, and time picks up gently when you go on.

## The rules that it keeps

### Proved
- **Plates spinning, broken and waiting always total twenty.** The number waiting never rises, and the number broken never falls. Only a plate with no spin left breaks.
- **The side and speed of a pass decide what it does.** It costs a third of her speed above 1 m/s. On the correct side, the plate gains 80% of full spin for each m/s that she paid, and on the wrong side it loses 40%, within the limits of full and none. So a correct pass never harms a plate, a wrong one never helps it, and a faster one never does less.
- **Each pass counts once.** A pass counts when she's first reported alongside a pole. No other counts there until she's been reported far from it, and the pass touches no other plate. Working out where she is, and which side she's on, is only tested.
- **Poles go up only where there's skating room.** Standing poles are always at least 148 cm apart and 92 cm from the rim, which leaves a 36 cm lane outside every ring. A pole is also refused within 130 cm of where the skater is said to be, and a waiting plate is refused for no other reason. That the act gives her true position, to the nearest centimeter, is only tested.
- **However she's steered, an act is over within 3 minutes of skating.** It ends sooner only if 15 seconds have gone by since the last plate went up, or all twenty are broken. The countdown gives the last 15 seconds before the curtain is due, and never jumps back up. This is proved in ticks. That the page plays sixty a second, none in a pause, and then shows the finale, is only tested.
- **A figure closes exactly when every spinning plate is in it,** provided that there's at least one.

### Only tested
- She never stops, stays on the stage, and slips past a pole that she's aimed at. A hook turns her more tightly than carving does, and all its laps are one pass.
- The assistant's spiral has room for all twenty, and on a sample stage the understudy keeps them all up on each bill.
- The assistant gives a place 3 seconds before he tries another. With the pointer resting in the middle, a plate goes up at least every 20 seconds.
- The finale's line is the route that she was seen to skate. A thin white curve, which she didn't skate, joins its end to its start.
- What the page shows: the tally, gauges, arrows, applause, countdown, review and legend. Also the keys, pointer, touch, pausing, saved scores and phone layouts.

Nobody has listened to the sound. A test only checks that Chromium plays the chimes and the fanfare without an error. The difficulty was tuned with programmed skaters, and not with people.

## The code

- site/src/rules/ is the game, with no vars or views. Start with pass.stet, plate.stet and plates.stet, which have most of the claims. act.stet puts them together, in sixty fixed ticks a second.
- site/src/ has the page's state: show.stet runs the clock, and the others keep the controls, reactions, records and sound.
- site/src/views/ draws it all, with the styles in site/styles/.

It uses Stet's look, icons, dialog, tabs, tooltips and shortcuts. The steering keys aren't shortcuts, since those report a press and these are held. The ringmaster's remarks aren't toasts, which stack up and run on the wall clock, where a remark has to replace the last one and wait through a pause.
