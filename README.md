# Skating Among the Plates

A plate spinner on roller skates has twenty plates to keep turning, and no brakes. Each pass trades some of her speed for a plate's spin. An act lasts about two minutes, and never more than three. The finale draws her route on the floor as a loop, which you can turn into a rosette and save.

It's a web page of HTML and SVG, written in Stet. Stet's pages are experimental, and this one has only been tried in Chromium, and not in Safari or Firefox, or on a real phone.

    stet run --watch    # serves it at http://127.0.0.1:8080, with Node 22.15 or later
    stet test           # runs the tests, some of them in Chromium. --scripts adds those in test/
    stet prove          # proves the claims

## How to play

Skate through the ring round a pole, the way that its arrows point. The ring's edge shows how much spin is left, and it turns red when the plate wobbles.

| To | Mouse | Keys | Touch |
|-|-|-|-|
| Steer | She follows the pointer | ← → or A D | She follows a finger, or use the two left pads |
| Hook a pole | Hold the button | Hold Space | Hold Hook |
| Pause | The pause button | P or Escape | The pause button |
| Mute | The speaker button | M | The speaker button |
| Hide or show the ghost | A button in the interval | G | A button in the interval |

- **Figures.** A correct pass stars a plate, for 10 applause, and a wrong one takes the star and its applause back. When every spinning plate has a star, the figure closes for 20 more a plate, and a new one begins. A crash closes it too, if it leaves at least one plate spinning and all of those have stars. New poles go up in an outward spiral, so the figures have to grow.
- **The assistant** waits while she's within 130 cm of the place for a pole, measured from her position to the nearest centimeter. After 3 seconds of that, he takes it to the innermost other place on his spiral that has room. If there's no other, he waits until she leaves or one comes free. Chasing him may keep plates waiting until 3:00.
- **The curtain** falls 15 seconds after the last plate goes up, or after 3 minutes of skating, whichever comes first. Pauses don't count, and a sign counts down the last 15 seconds. It falls at once if no plate is spinning or waiting. Each plate that's still spinning earns 100, and one that never went up stays waiting and earns nothing.
- **The finale** colors her route by how many plates had gone up, and makes a rosette of any one stretch. Its legend and the rosette's choices run from 3, or 16 in a rehearsal, to the number that went up. It ignores taps and clicks for its first second and a half, so that a late one can't dismiss it.
- **Three bills** differ in her top speed, and in how fast the plates run down. The browser keeps your best for each, including any from before the 3-minute limit. You can also watch the understudy, whose score isn't kept.
- **A pause** lets go of every key, button and finger, and so of her hook. A key or finger that's still down has to be pressed again, and lifting it presses nothing in the interval. Time picks up gently when you go on.
- **Leaving or hiding the page** in any way pauses your act, but not the understudy's. If the browser brings the page back, the interval is up, with the act as you left it. If it loads the page afresh, the title opens.
- **Pause and Mute** each work once for a tap, whatever other fingers are down, and muting leaves those steering. A finger has to come down on the button and lift on it, so one that slides onto it or off it doesn't press it. The speaker button works in the interval too, and leaves the act paused. Any other press outside the card ends the pause.
- **Zooming.** The cards can be pinched larger. An act that begins or goes on like that stays zoomed in, and a pinch anywhere on it zooms out. Once the page is at its normal size, fingers in an act never zoom or scroll it.
- **The cards** are the title, the interval and the review. In any window from 360×560 or 667×320 up, each opens at its top, and the title shows the name, the three lessons, the bills and "Take the stage" without scrolling. Enter begins the act. A card says "Scroll for more" while it has more below, and a press goes through that sign to any button under it.
- **The sound.** Each pass, hook, new plate, crash and closed figure makes its sound, and so does the curtain. The act behind the title is silent. A muted page starts no sound, and muting cuts off any that's playing. The press that begins an act, goes on from a pause or unmutes starts the sound, or wakes it if the browser has stopped it. While it's stopped or refused, the act plays on in silence, and what was missed isn't played later.
- **The output never passes 0.7 of full scale.** Plates that fall at the same moment share one crash. A sound that would make the whole too loud is played more softly, or left out if there's no room at all, so nothing is clipped.

### Stages
- **A stage has a number,** from 1 to 999,999, which always gives the same twenty places and sides, on every bill. The interval and the review show it. The same stage, bill and steering always give the same act, with a ghost or without.
- **The title's "Stage" field** chooses one, for you, for a rehearsal or for "Watch the understudy", and Enter there begins your whole act. It takes digits, and ignores commas and spaces. With nothing else in it, the stage is drawn by chance. Anything else, or a number out of range, gets a message, and no act begins. The field keeps what you put there until the page is reloaded.
- **"Skate again", "Your turn" and "Start a new act"** keep the stage and bill. The review's "A new stage" begins your act on a different one, with the same bill.
- **"Copy the link"** copies the page's address, ending like `?stage=4217&bill=gala`, or shows it if copying is refused. The other bills are `matinee` and `evening`. Opening it shows the title with both chosen. A bad part is ignored, with a message that stays until you choose or begin something. The title's messages take the place of the line about the bill, so that its essentials stay in view.

### The ghost
- **Your best act** that reached its curtain is kept for each stage and bill. The first is always kept, and only higher applause replaces it, so a kept best never falls. The understudy's acts, rehearsals and abandoned acts count for nothing.
- **"Your stages"** lists the twenty pairs of stage and bill on which you last finished an act, better or not, latest first and with each best. Only those are kept. Choosing one sets the field and the bill. The title has no list until there's something in it.
- **A pale ghost** skates the kept act in step with yours, within 5 cm of where you were and with exactly the applause that you had. It's drawn under the rings, so it hides no arrows. It waits through a pause, and leaves when its own act ended. It makes no pass and no sound, and the assistant never waits for it. The understudy has no ghost.
- **Its readout** is your applause less the ghost's at the same moment, as "+40", "−120" or "Level", without either curtain bonus. Once the ghost has left, its last applause stands.
- **The review** compares the full scores, or with no earlier act there says "Your ghost will skate here next time". If another tab has kept an act meanwhile, the better one stays, and the review still compares with the ghost that you raced, if there was one.
- **Hiding the ghost** hides its readout too, and is remembered. Acts are kept and compared either way. G works on every screen, as M does.
- **A kept act that can't be read** is ignored, and the others aren't harmed. If a first or better act can't be saved, the review says so in place of the comparison, and the earlier ones stay.

### Rehearsals
- **"Rehearse the ending"** is on the title, where it obeys the field and the bill, and on the review of a whole act, yours or the understudy's, for that stage and bill. You always skate it yourself.
- **It always opens with sixteen plates spinning,** on the stage's sixteen innermost places, each with its usual side and a new plate's spin. Four are waiting, and you have no stars and no applause. From there it goes as a whole act does.
- **She starts where she does in a whole act,** unless one of the sixteen would be within 130 cm of her, as it would on about one stage in seven. There she starts about 2 m farther round the rim, toward the audience, and facing the same way.
- **It's only practice.** It has no ghost and no readout for one, and it never changes a best, a ghost or "Your stages".
- **The interval and the review** add "Rehearsal" after the stage and bill. The review is headed "End of the rehearsal", and says nothing of a best or a ghost. Its link is to the stage and bill, as any other is.
- **"Start a new act", "Skate again" and "A new stage"** each begin another rehearsal. The review has "Skate the whole act" in place of "Rehearse the ending", for the same stage and bill.

## The rules that it keeps

### Proved
These hold for every stage, bill and steering, in a whole act or a rehearsal. They're about the game's rules, which move in ticks, sixty to a second. Two jobs that they rely on are only tested:

- **Spotting a pass.** She passes a pole when she comes *alongside* it. It's proved that this happens only within its 56 cm ring, and so never at two poles at once. That skating through a ring does count as alongside, and which side she's then on, is only tested.
- **The page round the rules.** That it hands on your steering, begins the stage and the kind of act that you chose, keeps time, stops in a pause and draws what happened is only tested.

The rules are these:

- **Plates spinning, broken and waiting always total twenty.** The number waiting never rises, and the number broken never falls. Every plate runs down at the bill's rate, and breaks just when it has no spin left.
- **The side and speed of a pass decide what it does.** It costs a third of her speed above 1 m/s. On the correct side, the plate gains 80% of full spin for each m/s that she paid, and on the wrong side it loses 40%, within the limits of full and none. So a correct pass never harms a plate, a wrong one never helps it, and a faster one never does less. Nothing else adds to a plate's spin.
- **Each pass counts once.** It counts as soon as she's alongside a pole, is tallied as correct or wrong, and touches no other plate. No other counts there until she's been more than 70 cm away.
- **Poles go up only where there's skating room.** Standing poles are always at least 148 cm apart and 92 cm from the rim, which leaves a 36 cm lane outside every ring. The assistant puts none up within 130 cm of her position, taken to the nearest centimeter. Once he's at the place, a waiting plate is held back for no other reason.
- **The assistant sets off for the innermost place that has room,** among his twenty. After 3 seconds of waiting there, he takes the innermost other one, or goes on waiting until there is one. That he arrives, and that the twenty make a spiral, is only tested.
- **She stays on the stage,** at least 13 cm inside the rim, whether she's carving, dodging or hooked. Her speed stays between 1 m/s and the bill's best. She hooks a pole only from alongside it, and only while the hook is held. That she goes where she's steered, and that a hook catches and holds, is only tested.
- **However she's steered, an act is over within 3 minutes of skating.** It ends sooner only if 15 seconds have gone by since the twentieth plate went up, or all twenty are broken. The countdown gives the last 15 seconds before the curtain is due, and never jumps back up.
- **A figure closes exactly when every spinning plate has a star,** provided that there's at least one. A pass gives or takes its own plate's star and no other, and a new plate has none. Each figure that closes is counted, and the size of the largest is kept.
- **The applause is just what "How to play" says:** 10 a star, 20 a plate for a figure, and 100 at the curtain for each plate that's spinning. It's never negative, and what a closed figure earned is never taken back.
- **A ghost is the act as she skated it.** Each recorded moment has her place, to a centimeter each way, and exactly her applause, and never changes afterward. After its last moment the ghost is gone, and its applause stands. Her lead is her applause less the ghost's, without the curtain bonus. That the page records the whole act, saves it and reads it back is only tested.
- **While a stage and bill are in "Your stages", their best never falls.** The first act is kept, and only higher applause replaces it. A finished act puts its stage and bill first in the list, the others keep their order, and only a twenty-first pushes out the last. That only your own finished acts count, and that the list survives storage and other tabs, is only tested. So is the best for each bill.
- **"A new stage" is a different one,** on the same bill.
- **A rehearsal opens with sixteen plates spinning, and a whole act with three.** Each has a new plate's spin and no star, none is within 130 cm of her, and she has no applause. That they all fit is checked each time that an act opens. That they're on the innermost places, with their usual sides, is only tested.
- **No best or ghost is saved at the end of a rehearsal.** Apart from those two, the page saves only your choices to mute and to hide the ghost. This proof rests on Stet's experimental model of a page. That a rehearsal shows no ghost, and isn't recorded for a later act to save, is only tested.

The compiler also checks that every sound starts or plays by way of the two functions that look at the mute. That they obey it is only tested.

### Checked as it runs
- The proof that she stays on the stage rests on the rim stopping her, and on a check in each tick that her position is a number within 10 km. Only a bug could fail that, and it would halt the act.
- That an act's opening plates all have room, and that one of her two starting places is clear of them, is checked as it opens. A test opens a rehearsal on each of the 999,999 stages, and none fails.
- A ghost is recorded a tick at a time, with none skipped or repeated. That's checked at each tick.

### Only tested
- In whole acts and rehearsals on drawn stages, with drawn steering, she never stops or jumps, turns before the rim has to stop her, and slips past the poles. A hook catches the pole that she passes, and holds until it's let go or that pole falls.
- In those acts a referee, who sees only where she goes, agrees on every pass and its side, on each plate's spin, on the score, and on the crashes and figures that are announced.
- A hook turns her more tightly than carving does, and all its laps are one pass.
- The assistant's spiral has room for all twenty. With the pointer resting in the middle, a plate goes up at least every 20 seconds.
- The understudy keeps all twenty up, on drawn stages and on each bill. By hand, she also did so on the first 200,000 stages of the gala, and the first 60,000 of each other bill, though she was tuned on half of those at most. There are 999,999, so she may yet drop a plate on one.
- The finale's line is the route that she was seen to skate. A thin white curve, which she didn't skate, joins its end to its start.
- What the page shows: the tally, gauges, arrows, applause, countdown, review and legend. Also the keys, pointer, touch, pausing, saved scores and phone layouts.
- No sign or button lies where a ring could be, in twelve windows from 360×560 and 667×320 up. The ghost's readout is tried in 193.
- Holding a key does no more to a button or a pause than tapping it, and a late tap or click doesn't dismiss the finale.
- Pause and Mute are tapped with each choice of four steering fingers down.
- test/zoom.py pinches the built site, at 21 places in three windows, both zoomed in and not.
- test/pausing.py presses on and around the speaker button in the interval, by finger and by mouse. It also leaves an act by Back, by another address, by another tab and by minimizing the window, and comes back to it.
- The field and the link, and that stage 4217 has the same twenty places and sides on each bill and from one version to the next. A refused copy is tested with a stand-in for the clipboard.
- An act is the same with a ghost as without. `Act.advance` is never given the ghost, and a page test compares the two. Page tests also follow the ghost, its readout, the review and the list through whole acts, with full and damaged storage, and with two tabs.
- Where she starts a rehearsal, which buttons begin one, and what its interval and review show. Its buttons are tried by keys alone, and by touch at 360×560 and 667×320.
- test/ghosts.py plays the built site with twenty three-minute acts in its storage, which come to 2 million characters. Saving then takes about a seventh of a second, at the curtain.
- The cards' rules, in 35 windows. A browser that has no scroll-state queries hides the sign by clipping it, and may show part of it when only the card's margin is left below. That way was only looked at by hand, in Chromium with those queries taken out.
- The sound's rules. Page tests count the sounds of whole acts against their reviews. test/sound.py plays the built site in a Chromium that's made to start its sound only during a press. It stops and refuses the sound, and measures that something comes out, and that nothing does once it's muted.
- The limit of 0.7. Drawn crowds of voices are added up at every millisecond. test/loudness.py records every sample of the built site, in drawn acts and rehearsals at up to 33 times their speed, and checks that a lone sound keeps its level.

Nobody has listened to the sound. The difficulty was tuned with programmed skaters, and not with people.

## Known limits

- When the browser's storage is blocked or full, its notice covers buttons on a phone until it's dismissed.
- In some touch windows, such as 667×480, a readout, a pad or the countdown can reach a ring.
- A pointer that comes to rest in an act's first half second leads her up to about 40 px astray, until it moves again.
- M, P and G do nothing on a Russian layout, since they go by the letter that's typed.
- A pen can't lead her by touching without also hooking, and a touch laptop has no pads, so it can't hook by touch. With large text, such as 20 px on a phone, the title is wider than its card.
- The interval's own buttons, such as "Skate on", take no tap while another finger is down.

## The code

- site/src/rules/ is the game, with no vars or views. Start with pass.stet, plate.stet and plates.stet. act.stet puts them together, in sixty fixed ticks a second, and its claims use tick.stet to say what a tick should do. referee.tests judges acts from outside. A rehearsal is an `Act` whose `Program` gives it a different opening. booking.stet has the stages' numbers and links, ghost.stet records an act, and repertoire.stet decides which are kept.
- site/src/ has the page's state: show.stet runs the clock, and the others keep the title's choice, and the controls, reactions, records, ghosts, zoom and sound. sound.stet decides what's heard, headroom.stet how loudly it may be played, and speaker.stet is the only file that may use the browser's audio.
- site/src/views/ draws it all, with the styles in site/styles/.

It uses Stet's look, icons, dialog, tabs, tooltips and shortcuts. An act has no tooltips, since one would take the Escape that pauses it. The steering keys aren't shortcuts, since those report a press and these are held. The ringmaster's remarks aren't toasts, which stack up and run on the wall clock, where a remark has to replace the last one and wait through a pause. "Your stages" isn't a data table, since it's a list of buttons in one fixed order, with nothing to sort or filter. Nor is it a combobox under the field, since it's to be read on the title without typing.
