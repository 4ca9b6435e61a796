// The end of the act: her route on the floor, and the review beside it.
import ../rules/act { Act }
import ../rules/commentary
import ../show
import ./pattern { Floor, Spark, WholeRoute }
import ./readouts { Tally }

pub view Finale(act: Act) {
  <div class="stage lights-down">
    <Floor><WholeRoute skated={act.route} plates={act.plates}/></Floor>
    <Spark skated={act.route}/>
  </div>
  <section class="poster review" aria-labelledby="verdict">
    <hgroup>
      <p class="billing">
        {act.bill.title} if show.is_watching { " · The understudy" }
      </p>
      // The heading takes the focus. If a button did, a late try at a hook would press it.
      <h1 id="verdict" tabindex="-1" autofocus>{commentary.verdict(act.plates.spinning.size)}</h1>
    </hgroup>
    <p class="score"><strong>{act.applause().with_commas()}</strong> " applause"</p>
    <Tally plates={act.plates}/>
    <Notices act={act}/>
    <button class="primary" on.click={show.begin(false)}>
      if show.is_watching { "Your turn" } else { "Skate again" }
    </button>
    <button class="ghost" on.click={show.return_to_title()}>"Leave the stage"</button>
  </section>
}

view Notices(act: Act) {
  <dl class="notices">
    <div><dt>"Correct passes"</dt><dd>{act.correct_passes}</dd></div>
    <div><dt>"Wrong side"</dt><dd>{act.wrong_passes}</dd></div>
    <div><dt>"Figures closed"</dt><dd>{act.figures.closed}</dd></div>
    <div><dt>"Largest figure"</dt><dd>{act.figures.largest}</dd></div>
    <div><dt>"Curtain bonus"</dt><dd>{act.ovation().with_commas()}</dd></div>
    <div><dt>"Skated"</dt><dd>"{act.route.meters().to_fixed(0)} m"</dd></div>
  </dl>
}
