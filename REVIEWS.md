# Reviews

## 2027-01-09, of 99a447f

### Bugs, worst first

**1. Plates that fall together in a rehearsal make a blast of distorted sound.**
- Input: with the sound on, open `?stage=4217&bill=gala`, press "Rehearse the ending", and steer nothing. Listen at 25 seconds, when the plates that she hasn't passed all fall, as the ticket's case 2 says they must.
- Right: a crash that's near the level of the game's other sounds, and never past full scale (1.0), where it distorts. A player has set her volume by those sounds, perhaps in headphones.
- Seen: the output peaked at 2.99, with up to a fifth of its samples past full scale. That's 13 times a single crash (0.23), and ten times the curtain's fanfare (0.31). With the pointer resting near the middle, it peaked at 3.2. The loudest moment in the first 42 seconds of an idle whole act there was 0.55. These were measured at the built site's audio output, and not by ear.

**2. On a touch screen, Pause and Mute do nothing while another finger is steering.**
- Input: on a 390×800 touch screen, take the stage. Keep one finger on the stage, on "Hook" or on "Carve left", and tap the pause button with another. Try the speaker button in the same way.
- Right: the interval opens, or the page is muted. README.md gives these buttons as the only way to pause or mute by touch, and says that a pause "lets go of every key, button and finger, and so of her hook". She has no brakes, so a finger is down for most of an act.
- Seen: nothing happened in any of the six tries, even once the first finger had lifted, and the act ran on. Three taps in a row did no better. The same tap on Pause worked with no other finger down. This was Chromium's emulated touch, and not a real phone.

### For the owner to decide
- **A notice covers the controls when storage is blocked.** At 360×560, muting in an act puts "Your changes couldn't be saved on this device" over all three pads, which take no presses until it's dismissed. After a new best, it covers "Skate again" there, and half of it at 667×320. Full storage raises the same notice.
- **Readouts lie on rings in some windows that aren't among the twelve tested.** In 33 of 348 touch windows, a readout, a pad or the countdown reaches floor where a ring could be. At 667×480 on stage 3, "Figure" covers an eighth of a ring, and part of her as she goes by. That was the worst on eight stages. No window without touch did this.
- **An idle rehearsal can keep all twenty up.** On stage 4217 of the Matinée it earns 2,010, and an idle whole act earns 1,000. That follows from the ticket, but it gives no practice at rescuing plates.
- **On about one stage in seven, a rehearsal starts her 2 m from her usual place,** as README.md says. The ticket says that everything else goes as in a whole act. I saw no harm in it from the code.
- **M doesn't mute on a Russian layout,** where that key types "ь". P and G are read in the same way, though A and D go by their place.

### Tried, with nothing wrong
These were on the built site in Chromium, but for the understudy's last thousand stages.
- A steered act with a pause, then a rehearsal, then the same steering against the ghost. The ghost stayed within 1 cm and "Level" throughout. The rehearsal showed no ghost, and left the storage as it was.
- Sixteen odd links, damaged ghosts and records, and playing on with full or blocked storage.
- Double clicks and taps on the buttons that begin, pause and leave an act. Escape again and again, and letting go of the mouse in a pause.
- The title in 348 windows, with touch and without. Three kinds of review showed their score in all of those, and their main button in each that's up to 600 wide or 560 high.
- The rosette's slider in a rehearsal, and that its drawing is well-formed SVG.
- The understudy earns 4,890 on stage 4217 of the gala. She keeps all twenty up on stages 999,000 to 999,999 of each bill, which hadn't been tried.

## 2027-01-09, a second review, of 17653d4

The code is the same as above, and that review's findings weren't tried again. All of this was on the built site in headless Chromium, with emulated touch, and not on a real phone.

### Bugs, worst first

**1. A player who pinches the title larger can't zoom out again in the act, and loses its buttons.**
- Input: on an 844×390 touch screen, open `?stage=4217`. Spread two fingers on the lessons until the page is 1.5 times as large, and tap "Take the stage", which is still in view. Then try to get the whole page back.
- Right: the act is shown whole, or the pinch that zoomed in also zooms out. README.md gives the buttons as the only way to hook, pause or mute by touch.
- Seen: the act ran zoomed in, with Pause, Mute, Hook, "Carve left", the applause and part of the stage off the screen. Pinching and dragging at five heights did nothing to the view, and nor did a double tap. The same pinch on the title zoomed out at once. It was the same at 1024×768. At 390×800, only the lowest of the five pinches worked, in the strip below the stage.

**2. Going Back and then Forward doesn't pause the act, and leaves a key stuck down.**
- Input: come to the game from another page, begin an act, and hold ←. Press the mouse's Back button, let go of the key, and press Forward three seconds later.
- Right: the interval is up, and nothing is held. README.md says "Leaving the window pauses your act", and that a pause "lets go of every key". Switching tabs did pause it.
- Seen: the act was running as soon as the page came back, with no interval. She carved left with no key down, and ignored the mouse. That was still so 27 seconds later, and lasted until ← was pressed again. With Space in place of ←, she hooked a pole with nothing held. A browser with a real window wasn't tried.

**3. A pointer that comes to rest in an act's first half second leads her to the wrong place.** This is a small one, since any later move puts it right.
- Input: at 390×800, tap "Take the stage", and about 0.2 seconds later put a finger at (195, 360) and hold it still.
- Right: she's led to the finger, as she is when it comes down after 0.6 seconds.
- Seen: three seconds later, the mark that she follows was still 40 px below the finger, where a ring is 36 px wide. It was 42 px off at 844×390, and 31 px off with a mouse at 1280×800.

### For the owner to decide
- **In the interval, the speaker button doesn't mute, and ends the pause.** It's dimmed but in plain view, and a press on it counts as one outside the dialog. The interval has no mute of its own, so a touch player can only mute an act while it's running. The first review's bug 2 makes that hard too.
- **A touch laptop has no way to hook by touch.** Where the main pointer is a mouse, a finger leads her, but there are no pads.
- **A stylus on a tablet can't lead her by touching without also hooking.** Its touch counts as the mouse's button, though the Hook pad is showing. README.md doesn't mention pens.
- **Enter doesn't begin the act once a bill or the background has been clicked.** README.md says "Enter begins the act", which holds for a newly opened title.
- **With the browser's text at 20 px, the title is wider than its card** at 390×700. It scrolls sideways, and the end of "Take the stage" is cut off.

### Tried, with nothing wrong
- Steering keys pressed just after each of the four keys that end a pause, and P and Escape in quick succession. Caps Lock and Shift with P, Space after a click on Mute, Space and Enter at the curtain, and M, G and P typed in the field.
- Once the stage is still, the mark is exactly under the mouse or finger, in five shapes of window.
- An idle act gives the same review at 4, 30, 60 and 144 frames a second.
- A page that was away in the history, while another tab saved a best and muted, came back muted and compared its act with that one.
- The saved route and rosette, downloaded and opened by themselves, and the link in the real clipboard.
- The light, forced-colors and reduced-motion settings, by eye. Thirteen acts in a row left under 5 MB of heap, and no growth in elements after the fifth.
- 1,600 random keys, clicks, waits and resizes, down to 100×130. There was no error, and the tally always came to twenty.
