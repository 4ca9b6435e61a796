// A game about a plate spinner on roller skates. Its rules are in rules/, and its drawings in
// views/.
import widgets/shortcuts
import widgets/tooltips
import ./controls
import ./copier { BrowserCopier, Copier }
import ./ghosts
import ./reactions
import ./records
import ./show
import ./sound
import ./speaker { Speaker, WebAudio }
import ./views/finale { Finale }
import ./views/interval { Interval }
import ./views/pads { Pads }
import ./views/readouts { Readouts }
import ./views/scene { Scene }
import ./views/tent { Tent }
import ./views/title { Title }
import ./views/toolbar { Toolbar }
import ./zoom

with Speaker = WebAudio {}
with Copier = BrowserCopier {}

// Nothing wakes or plays the speaker, except the two functions that check the mute.
claim never uses Speaker.play except [sound.emit]
claim never uses Speaker.wake except [sound.wake]

// A best or a ghost is saved only by `show.keep`, which is never given a rehearsal.
claim never uses records.submit except [show.keep]
claim never uses ghosts.finish except [show.keep]
claim never uses Storage.set except [show.keep, ghosts.toggle_hiding, sound.toggle_mute]

type Shortcut = pause | mute | ghost

const commands = [
  shortcuts.Command { id: Shortcut.pause, label: "Pause", keys: "p" },
  shortcuts.Command { id: Shortcut.pause, label: "Pause", keys: "escape" },
  shortcuts.Command { id: Shortcut.mute, label: "Mute", keys: "m" },
  shortcuts.Command { id: Shortcut.ghost, label: "Hide or show the ghost", keys: "g" },
]

var listener = shortcuts.Listener()

fn press_key(event: KeyEvent) {
  if show.is_steering { controls.press_key(event) }
  if event.repeat {
    // The browser would close the dialog, or press a button that got the focus during the hold.
    if event.key is "Escape" | "Enter" | " " { event.prevent_default() }
    return
  }

  shortcut = @listener.press(event, commands) else return
  match shortcut {
    :pause => if show.phase == :paused { show.resume() } else { show.pause() }
    :mute => sound.toggle_mute()
    :ghost => ghosts.toggle_hiding()
  }
}

view Page() {
  <main
    class="theater dark"
    class.skating={show.phase == :skating}
    class.zoomed={zoom.is_zoomed}
    on.keydown={press_key(event)}
    on.keyup={controls.release_key(event)}
  >
    <Stage/>
    match show.phase {
      :title => <Title/>
      :skating | :paused => <Readouts
        act={show.act}
        lead={show.lead_on_ghost}
        remark={reactions.remark}
      />
      :finale => <Finale act={show.act}/>
    }
    if show.is_steering { <Pads/> }
    <Toolbar/>
    // A key that's pressed in a dialog never reaches the handler above.
    if show.phase == :paused { <Interval on.keydown={press_key(event)}/> }
    // A tooltip keeps Escape for itself, and an act needs that key for pausing.
    if show.phase is :title | :finale { <tooltips.Tooltips/> }
  </main>
}

view Stage() {
  <div
    class="stage"
    on.pointerdown={if show.is_steering { controls.press_stage(event) }}
    on.pointermove={if show.is_steering { controls.point(event) }}
    on.pointerup={controls.release_pointer(event)}
    on.pointercancel={controls.release_pointer(event)}
  >
    <Tent is_cheering={reactions.is_cheering}/>
    if show.phase != :finale {
      <Scene
        act={show.act}
        skater={show.drawn_skater}
        ghost={show.drawn_ghost}
        highlights={reactions.highlights}
        target={if show.is_steering { controls.target } else { none }}
      />
    }
  </div>
}
