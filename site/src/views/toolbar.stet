// The buttons that mute and pause.
import browser
import icons { Icon }
import ../show
import ../sound

pub view Toolbar() {
  live is_paused = show.phase == :paused

  // In a pause there are two toolbars. The speaker button still has to work, so it moves to one
  // that's above the interval. Pause stays behind, and is shifted down a row to keep its place.
  if @is_paused { <ToolbarAboveInterval/> }
  <div class="toolbar" class.second-row={@is_paused}>
    if not @is_paused { <Mute/> }
    if show.phase is :skating | :paused {
      <Tool aria-label="Pause" on.press={show.pause()}><Icon name={icons.pause}/></Tool>
    }
  </div>
}

// Nothing behind a modal dialog can be pressed. `show_above_modals` lifts a popover over it, but
// only one that's its parent's only child, which is all that the outer <div> is for.
view ToolbarAboveInterval() {
  <div>
    <div class="toolbar" popover="manual" on.mount={Window.show_above_modals(element)}>
      <Mute/>
    </div>
  </div>
}

view Mute() {
  <Tool
    aria-label="Mute"
    aria-pressed={sound.is_muted}
    data-tip={if sound.is_muted { "Unmute" } else { "Mute" }}
    data-tip-keys="M"
    on.press={sound.toggle_mute()}
  >
    <Icon name={if sound.is_muted { icons.volume_x } else { icons.volume_2 }}/>
  </Tool>
}

// A browser sends no click while several fingers are down, so this spots a tap for itself: a finger
// that comes down on it, and lifts on it.
view Tool(on.press, children: view(), ...button) {
  var tool: HTMLElement? = none
  var fingers = Set<Int>()

  // Whether the finger that has just lifted tapped it. This is one of three things that keep a
  // finger from before a pause idle after it, which are listed at `dropped` in controls.stet.
  var was_tapped = false

  fn lift(event: PointerEvent) {
    @was_tapped = @fingers.swap_remove(event.id)
      and 0.0 <= event.x <= event.width
      and 0.0 <= event.y <= event.height
    if not @was_tapped { return }

    // It takes the focus, as it would from a click.
    @tool?.focus(focus_visible: false)
    on.press()
  }

  <button
    class="icon"
    on.mount={@tool = element}
    on.pointerdown={if event.touch { @fingers.add(event.id) }}
    on.pointerup={lift(event)}
    on.pointercancel={@fingers.swap_remove(event.id)}
    // A lone finger's click would press it again, or press the interval that has opened over it.
    on.touchend={if @was_tapped { event.prevent_default() }}
    on.click={on.press()}
    ...
  >
    children()
  </button>
}
