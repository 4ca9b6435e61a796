// The dialog that's up while the act is paused.
import widgets/dialog
import ../ghosts
import ../show
import ./card { CardBody }
import ./title { Instructions }

pub view Interval(...dialog) {
  <dialog.Dialog class="interval" aria-labelledby="interval" on.close={show.resume()} ...>
    <CardBody>
      <h2 id="interval">"Interval"</h2>
      <p>"Every plate is holding its breath."</p>
      <p class="billing">{show.caption}</p>
      <button class="primary" autofocus on.click={show.resume()}>"Skate on"</button>
      <button on.click={show.skate_again()}>"Start a new act"</button>
      <button on.click={ghosts.toggle_hiding()}>
        if ghosts.is_hidden { "Show the ghost" } else { "Hide the ghost" }
      </button>
      <button class="ghost" on.click={show.return_to_title()}>"Leave the stage"</button>
      <Instructions/>
    </CardBody>
  </dialog.Dialog>
}
