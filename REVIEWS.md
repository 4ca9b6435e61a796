# Reviews

## 2027-01-09, of 99a447f

### Bugs, worst first

**1. Plates that fall together in a rehearsal make a blast of distorted sound.**
- Input: with the sound on, open `?stage=4217&bill=gala`, press "Rehearse the ending", and steer nothing. Listen at 25 seconds, when the plates that she hasn't passed all fall, as the ticket's case 2 says they must.
- Right: a crash that's near the level of the game's other sounds, and never past full scale (1.0), where it distorts. A player has set her volume by those sounds, perhaps in headphones.
- Seen: the output peaked at 2.99, with up to a fifth of its samples past full scale. That's 13 times a single crash (0.23), and ten times the curtain's fanfare (0.31). With the pointer resting near the middle, it peaked at 3.2. The loudest moment in the first 42 seconds of an idle whole act there was 0.55. These were measured at the built site's audio output, and not by ear.

**2. On a touch screen, Pause and Mute do nothing while another finger is steering.**
- Input: on a 390×800 touch screen, take the stage. Keep one finger on the stage, on "Hook" or on "Carve left", and tap the pause button with another. Try the speaker button in the same way.
- Right: the interval opens, or the page is muted. README.md gives these buttons as the only way to pause or mute by touch, and says that a pause "lets go of every key, button and finger, and so of her hook". She has no brakes, so a finger is down for most of an act.
- Seen: nothing happened in any of the six tries, even once the first finger had lifted, and the act ran on. Three taps in a row did no better. The same tap on Pause worked with no other finger down. This was Chromium's emulated touch, and not a real phone.

### For the owner to decide
- **A notice covers the controls when storage is blocked.** At 360×560, muting in an act puts "Your changes couldn't be saved on this device" over all three pads, which take no presses until it's dismissed. After a new best, it covers "Skate again" there, and half of it at 667×320. Full storage raises the same notice.
- **Readouts lie on rings in some windows that aren't among the twelve tested.** In 33 of 348 touch windows, a readout, a pad or the countdown reaches floor where a ring could be. At 667×480 on stage 3, "Figure" covers an eighth of a ring, and part of her as she goes by. That was the worst on eight stages. No window without touch did this.
- **An idle rehearsal can keep all twenty up.** On stage 4217 of the Matinée it earns 2,010, and an idle whole act earns 1,000. That follows from the ticket, but it gives no practice at rescuing plates.
- **On about one stage in seven, a rehearsal starts her 2 m from her usual place,** as README.md says. The ticket says that everything else goes as in a whole act. I saw no harm in it from the code.
- **M doesn't mute on a Russian layout,** where that key types "ь". P and G are read in the same way, though A and D go by their place.

### Tried, with nothing wrong
These were on the built site in Chromium, but for the understudy's last thousand stages.
- A steered act with a pause, then a rehearsal, then the same steering against the ghost. The ghost stayed within 1 cm and "Level" throughout. The rehearsal showed no ghost, and left the storage as it was.
- Sixteen odd links, damaged ghosts and records, and playing on with full or blocked storage.
- Double clicks and taps on the buttons that begin, pause and leave an act. Escape again and again, and letting go of the mouse in a pause.
- The title in 348 windows, with touch and without. Three kinds of review showed their score in all of those, and their main button in each that's up to 600 wide or 560 high.
- The rosette's slider in a rehearsal, and that its drawing is well-formed SVG.
- The understudy earns 4,890 on stage 4217 of the gala. She keeps all twenty up on stages 999,000 to 999,999 of each bill, which hadn't been tried.
