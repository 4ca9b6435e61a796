import ./show
import ./views/scene { Scene }
import ./views/tent { Tent }

view Page() {
  <main class="theater dark">
    <div class="stage">
      <Tent/>
      <Scene act={show.act} skater={show.drawn_skater}/>
    </div>
  </main>
}
