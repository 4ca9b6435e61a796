import ./rules/act { Act }
import ./views/scene { Scene }
import ./views/tent { Tent }

var opening = Act(:evening, 1)

view Page() {
  <main class="theater dark">
    <div class="stage">
      <Tent/>
      <Scene act={@opening}/>
    </div>
  </main>
}
