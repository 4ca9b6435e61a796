// The dialog that's up while the act is paused.
import browser
import widgets/dialog
import ../ghosts
import ../show
import ./card { CardBody }
import ./title { Instructions }

pub view Interval(...dialog) {
  // Whether it has been pressed since it opened. This is one of three things that keep a finger
  // from before a pause idle after it, which are listed at `dropped` in controls.stet.
  var is_touched = false

  // As a finger that was steering lifts, it may click whatever has opened under it.
  fn ignore_earlier_fingers(card: HTMLElement) {
    card.on_click(click => {
      if not @is_touched and click.pointer_type == "touch" { click.stop_propagation() }
    }, capture: true)
  }

  <dialog.Dialog
    class="interval"
    aria-labelledby="interval"
    on.pointerdown={@is_touched = true}
    on.mount={ignore_earlier_fingers(element)}
    on.close={show.resume()}
    ...
  >
    <CardBody>
      <h2 id="interval">"Interval"</h2>
      <p>"Every plate is holding its breath."</p>
      <p class="billing">{show.caption}</p>
      <button class="primary" autofocus on.click={show.resume()}>"Skate on"</button>
      <button on.click={show.skate_again()}>"Start a new act"</button>
      <button on.click={ghosts.toggle_hiding()}>
        if ghosts.is_hidden { "Show the ghost" } else { "Hide the ghost" }
      </button>
      <button class="ghost" on.click={show.return_to_title()}>"Leave the stage"</button>
      <Instructions/>
    </CardBody>
  </dialog.Dialog>
}
