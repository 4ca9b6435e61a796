// What the title, the interval and the review have in common.
import icons { Icon }

// Holds all that's on a card, and shows a sign while some of it is below the card's edge. The
// styles decide when, so nothing has to be measured.
pub view CardBody(children: view()) {
  <div class="card-body">
    children()
    <div class="more" aria-hidden="true">"Scroll for more"<Icon name={icons.chevrons_down}/></div>
  </div>
}
