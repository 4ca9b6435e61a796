# Skating Among the Plates

This is a game about a plate spinner on roller skates, who has twenty plates to keep turning and no brakes. You steer her past each pole, and some of her speed becomes that plate's spin. An act lasts about two minutes, and its finale draws her route on the floor.

It's a web page of HTML and SVG, written in Stet. To start it, run this with Node 22.15 or later, and open http://127.0.0.1:8080.

    stet run --watch

## Your first act

1. Choose "Matinée", which is the gentlest of the three bills, and press "Take the stage".
2. Lead her through the ring round a pole, the way that its arrows point. That spins the plate and gives it a star. Going against the arrows slows it.
3. Star every plate to close a figure, and then go round again. An assistant keeps bringing more plates.
4. Watch each ring's edge, which shows how much spin is left, and turns red when the plate wobbles. If you need a tighter turn, hook a pole.

| To | Mouse | Keys | Touch |
|-|-|-|-|
| Steer | She follows the pointer | ← → or A D | She follows a finger, or use the two left pads |
| Hook a pole | Hold the left button | Hold Space | Hold Hook |
| Pause | The pause button | P or Escape | The pause button |
| Mute | The speaker button | M | The speaker button |
| Hide or show the ghost | A button in the interval | G | A button in the interval |

To see it done well, open http://127.0.0.1:8080/?stage=7&bill=matinee and press "Watch the understudy". She's the computer's skater, and there she keeps all twenty plates up and earns 4,650 applause.

## The rules

The game has three cards. The *title* opens it, the *interval* is up during a pause, and the *review* follows an act.

### Skating
- She stays at least 13 cm inside the rim, and her speed stays between 1 m/s and the bill's best. The bills differ in that speed, and in how fast the plates run down.
- She never stops or jumps. She turns before the rim has to stop her, and slips past the poles.
- She hooks a pole only from alongside it, and only while the hook is held. The hook catches the pole that she passes, turns her more tightly than carving does, and holds until it's let go or that pole falls. All its laps are one pass.

### Plates and passes
- Plates spinning, broken and waiting always total twenty. The number waiting never rises, and the number broken never falls. Every plate runs down at the bill's rate, and breaks just when it has no spin left.
- A pass counts as soon as she's alongside a pole, within its 56 cm ring, so never at two poles at once. It's tallied as correct or wrong, and touches no other plate. No other pass counts there until she's been more than 70 cm away.
- A pass costs a third of her speed above 1 m/s. For each m/s that she paid, the plate gains 80% of full spin on the correct side, or loses 40% on the wrong side, within the limits of full and none. So a correct pass never harms a plate, a wrong one never helps it, and a faster one never does less. Nothing else adds spin.
- A whole act opens with three plates spinning, and a rehearsal with sixteen. Each has a new plate's spin and no star, none is within 130 cm of her, and she has no applause.

### The assistant
- He has twenty places, in an outward spiral with room for them all, so the figures have to grow. He sets off with each plate for the innermost place that has room.
- Standing poles are always at least 148 cm apart and 92 cm from the rim, which leaves a 36 cm lane outside every ring.
- Once he's at the place, he waits only while she's within 130 cm of it, with her position taken to the nearest centimeter. After 3 seconds of that, he takes the pole to the innermost other place that has room. If there's none, he waits until she leaves or one comes free.
- Chasing him may keep plates waiting until the curtain. If the pointer just rests in the middle, a plate goes up at least every 20 seconds.

### Applause and the curtain
- A correct pass stars its plate for 10 applause, and a wrong one takes that star and its applause back. A new plate has no star.
- A figure closes exactly when at least one plate is spinning and every spinning plate has a star, so a crash can close it too. It earns 20 more a plate, and a new one begins. The figures are counted, and the size of the largest is kept.
- Applause is never negative, and what a closed figure earned is never taken back.
- The curtain falls 15 seconds after the last plate goes up, or after 3 minutes of skating, whichever comes first. It falls at once if all twenty plates are broken. A sign counts down the last 15 seconds before it's due, and never jumps back up.
- At the curtain, each plate that's spinning earns 100. One that never went up stays waiting, and earns nothing.

### The review
- The finale draws the route that she skated, colored by how many plates had gone up, and a thin white curve joins its end to its start. You can make a rosette of any one stretch, and save either pattern. The legend and the rosettes run from the number of plates that opened the act to the number that went up.
- The review ignores taps and clicks for its first second and a half, so that a late one can't dismiss it.
- "Skate again" and "Your turn" keep the stage and bill, as the interval's "Start a new act" does. "A new stage" begins your act on a different stage, with the same bill.
- "Copy the link" copies the page's address, ending like `?stage=4217&bill=gala`, or shows it if copying is refused. The other bills are `matinee` and `evening`.

### Stages
- A stage has a number from 1 to 999,999, which the interval and the review show. It gives the same twenty places and sides on every bill, and from one version to the next. The same stage, bill and steering always give the same act, with a ghost or without.
- The title's "Stage" field chooses one for you, for a rehearsal or for the understudy. It takes digits, and ignores commas and spaces. With nothing else in it, the stage is drawn by chance. Anything else, or a number out of range, gets a message, and no act begins. The field keeps what you put there until the page is reloaded.
- Opening a link shows the title with its stage and bill chosen. A bad part is ignored, with a message that stays until you choose or begin something. The title's messages take the place of the line about the bill.
- Enter begins your whole act from a newly opened title, but only until something else there takes the focus. It also does so in the "Stage" field.

### Your bests and your ghost
- Only your own whole acts that reach the curtain are kept. The understudy's acts, rehearsals and abandoned acts count for nothing.
- The browser keeps your best score for each bill, including any from before the 3-minute limit. It also keeps your best act for each stage and bill. The first is always kept, and only higher applause replaces it. Apart from those, the page saves only your choices to mute and to hide the ghost.
- "Your stages" lists the twenty pairs of stage and bill on which you last finished an act, better or not, latest first and with each best. Only those are kept, and only a twenty-first pushes out the last. Choosing one sets the field and the bill. The title has no list until there's something in it.
- A pale ghost skates the kept act in step with yours, with exactly the applause that you had. It's recorded to a centimeter each way, and drawn within 5 cm of where you were, under the rings. It waits through a pause, and leaves when its own act ended. It makes no pass and no sound, and the assistant never waits for it. The understudy has no ghost.
- Its readout is your applause less the ghost's at the same moment, as "+40", "−120" or "Level", without either curtain bonus. Once the ghost has left, its last applause stands.
- The review compares the full scores, or with no earlier act says "Your ghost will skate here next time". If another tab has kept an act meanwhile, the better one stays, and the review still compares with the ghost that you raced, if there was one.
- Hiding the ghost hides its readout too, and acts are kept and compared either way. G works on every screen, as M does.
- A kept act that can't be read is ignored, and the others aren't harmed. If a first or better act can't be saved, the review says so in place of the comparison, and the earlier ones stay.

### Rehearsals
- "Rehearse the ending" is on the title, for the chosen stage and bill, and on the review of a whole act, yours or the understudy's, for that one's. You always skate it yourself, with no ghost and no readout for one.
- Its sixteen plates are on the stage's innermost places, with their usual sides, and four are waiting. From there it goes as a whole act does.
- She starts in her usual place, unless one of the sixteen would be too near it, as on about one stage in seven. There she starts about 2 m farther round the rim, toward the audience, and facing the same way.
- The interval and the review add "Rehearsal" after the stage and bill. The review is headed "End of the rehearsal", and says nothing of a best or a ghost. Its link is just to the stage and bill.
- "Start a new act", "Skate again" and "A new stage" each begin another rehearsal. The review has "Skate the whole act" in place of "Rehearse the ending", for the same stage and bill.

### Pausing
- A pause stops the act's clock, and lets go of every key, button and finger, and so of her hook. A key or finger that's still down has to be pressed again, and lifting it presses nothing in the interval. Time picks up gently when you go on.
- Holding a key does no more to a button or a pause than tapping it does.
- Leaving or hiding the page in any way pauses your act, but not the understudy's. If the browser brings the page back, the interval is up, with the act as you left it. If it loads the page afresh, the title opens.
- Pause and Mute each work once for a tap, whatever other fingers are down, and muting leaves those steering. A finger has to come down on the button and lift on it, so one that slides onto it or off it doesn't press it.
- The speaker button works in the interval too, and leaves the act paused. Any other press outside the card ends the pause.

### The screen
- In any window from 360×560 or 667×320 up, each card opens at its top, and the title shows the name, the three lessons, the bills and "Take the stage" without scrolling. No sign or button lies where a ring could be, apart from the windows under "Known limits".
- A card says "Scroll for more" while it has more below, and a press goes through that sign to any button under it. A browser with no scroll-state queries may show part of the sign when only the card's margin is left.
- The cards can be pinched larger. An act that begins or goes on like that stays zoomed in, and a pinch anywhere on it zooms out. At the normal size, fingers in an act never zoom or scroll the page.

### The sound
- Each pass, hook, new plate, crash and closed figure makes its sound, and so does the curtain. Plates that fall at the same moment share one crash. The act behind the title is silent.
- A muted page starts no sound, and muting cuts off any that's playing.
- The press that begins an act, goes on from a pause or unmutes starts the sound, or wakes it if the browser has stopped it. While it's stopped or refused, the act plays on in silence, and what was missed isn't played later.
- The output never passes 0.7 of full scale, and nothing is clipped. A sound that would make the whole too loud is played more softly, or left out if there's no room at all. A lone sound keeps its level.

## What's proved, and what's only tested

The proofs hold for every stage, bill and steering, in a whole act or a rehearsal. They're about the game itself, which moves in sixty ticks a second. That the page hands on your steering, begins the act that you chose, keeps time, pauses and draws what happened is only tested.

- **Skating.** Her limits of place and speed are proved, and so is when she may hook. That she goes where she's steered, how she turns and dodges, and that a hook catches and holds, are only tested.
- **Plates and passes.** Those rules are proved. That skating through a ring does count as being alongside its pole, and which side she's then on, is only tested.
- **The assistant.** The room round the poles, the place that he chooses and how long he waits are proved. That he arrives, how often he does, and that his places make a spiral with room for twenty, is only tested.
- **Applause and the curtain.** Those rules are proved, so no steering can make an act last more than 3 minutes.
- **The ghost.** It's proved that each recorded moment has her place and applause and never changes, that the ghost is gone after its last one, and that her lead on it is right. That the page records the whole act, saves it and reads it back is only tested.
- **What's kept.** Which acts stay in "Your stages", and in what order, is proved, so a best never falls while it's listed. So is that the end of a rehearsal saves no best or ghost, which rests on Stet's experimental model of a page. The rest of which acts count, the best for each bill, and what storage and other tabs may do, are only tested.
- **"A new stage"** is proved to be a different one, on the same bill.

The compiler also checks that the page saves only bests, ghosts and the two choices, and that every sound goes by way of the two functions that look at the mute. That they obey it is only tested.

Three things are checked as the game runs, and a failure would halt the act. The proof that she stays on the stage rests on the rim stopping her, and on a check in each tick that her position is a number within 10 km. An act checks as it opens that its plates have room and are clear of her, and a test finds that a rehearsal's do on all 999,999 stages. A ghost checks that no tick is skipped or repeated.

Every other rule is only tested, in a simulated browser or in Chromium. Stet's pages are experimental, and this one hasn't been tried in Safari or Firefox, or on a real phone. The layout is tested only in a sample of windows, and the sign without scroll-state queries was only looked at by hand. The sound has been measured, but nobody has listened to it.

The difficulty was tuned with programmed skaters, and not with people. The understudy keeps all twenty up in the tests. She also did so on the first 200,000 stages of the gala and the first 60,000 of each other bill, having been tuned on half of those at most, but she may yet drop a plate on another.

## Known limits

- When the browser's storage is blocked or full, its notice covers buttons on a phone until it's dismissed.
- In some touch windows, such as 667×480, a readout, a pad or the countdown can reach a ring.
- A pointer that comes to rest in an act's first half second leads her up to about 40 px astray, until it moves again. The stage is still sliding into place then, and a finger that lands beside it doesn't steer until it's put down again.
- M, P and G do nothing on a Russian layout, since they go by the letter that's typed.
- A pen can't lead her by touching without also hooking, and a touch laptop has no pads, so it can't hook by touch. With large text, such as 20 px on a phone, the title is wider than its card.
- The interval's own buttons, such as "Skate on", take no tap while another finger is down.

## The code

    stet test     # runs the tests, some of them in Chromium. --scripts adds those in test/
    stet prove    # proves the claims

- site/src/rules/ is the game, with no vars or views. Start with pass.stet, plate.stet and plates.stet. act.stet puts them together, and its claims use tick.stet to say what a tick should do. referee.tests judges acts from outside. floor.stet has the stage's measurements, and booking.stet its number and link. ghost.stet records an act, and repertoire.stet decides which are kept.
- site/src/ has the page's state, and show.stet runs its clock. sound.stet decides what's heard, headroom.stet how loudly, and speaker.stet is the only file that may use the browser's audio. The page tests share helpers.tests.
- site/src/views/ draws it all. The styles are in site/styles/, and site/style.css names their colors.
- test/ has scripts that play the built site in Chromium, and they share harness.py. Twenty of the longest acts take 2 million characters of storage, and test/ghosts.py times saving them, which takes about a seventh of a second.

It uses Stet's look, icons, dialog, tabs, tooltips and shortcuts. An act has no tooltips, since one would take the Escape that pauses it. The steering keys aren't shortcuts, since those report a press and these are held. The ringmaster's remarks aren't toasts, which stack up and run on the wall clock, where a remark has to replace the last one and wait through a pause. "Your stages" isn't a data table, since it has nothing to sort or filter, or a combobox, since it's to be read without typing.
