// Buttons for two thumbs. The styles show them only on a touch screen.
import icons { Icon }
import ../controls { Control }

pub view Pads() {
  <div class="pads">
    <Pad control={:left} aria-label="Carve left"><Icon name={icons.rotate_ccw}/></Pad>
    <Pad control={:right} aria-label="Carve right"><Icon name={icons.rotate_cw}/></Pad>
    <Pad control={:hook}>"Hook"</Pad>
  </div>
}

// The empty handler for moves makes a pad keep its pointer, so it hears a thumb that slides off.
view Pad(control: Control, children: view(), ...button) {
  <button
    class="pad pad-{control.name}"
    class.held={controls.is_held(control)}
    tabindex="-1"
    on.pointerdown={controls.press_pad(event, control)}
    on.pointermove={}
    on.pointerup={controls.release_pointer(event)}
    on.pointercancel={controls.release_pointer(event)}
    on.contextmenu.prevent={}
    ...
  >
    children()
  </button>
}
