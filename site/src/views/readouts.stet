// The figures in the corners of the screen.
import ../rules/act { Act }
import ../rules/pass
import ../rules/plates { Plates }

fn signed(lead: Int) -> Text {
  if lead == 0 {
    "Level"
  } else {
    "{if lead > 0 { "+" } else { "−" }}{lead.abs().with_commas()}"
  }
}

// `lead` is her applause less the ghost's, if one is showing.
pub view Readouts(act: Act, lead: Int?, remark: Str) {
  live spinning = act.plates.spinning.size
  live stars = act.figures.count_stars(act.plates.spinning)

  <div class="readout plates"><Tally plates={act.plates}/></div>
  <div class="readout applause">
    <span>"Applause"</span>
    <strong>{act.applause().with_commas()}</strong>
  </div>
  if lead is some(difference) {
    <div class="readout lead" class.behind={difference < 0}>
      <span>"Vs ghost"</span>
      <strong>{signed(difference)}</strong>
    </div>
  }
  <div class="readout figure">
    <span>"Figure"</span>
    <strong>"★ {@stars} of {@spinning}"</strong>
    <Bar filled={@stars} whole={max(@spinning, 1)}/>
  </div>
  <div class="readout speed">
    <span>"Speed"</span>
    <strong>"{(F64(act.skater.speed) / 1000.0).to_fixed(1)} m/s"</strong>
    // The bar shows the speed that she has to spare, which is what a pass draws on.
    <Bar filled={act.skater.speed - pass.slowest} whole={act.bill.top_speed - pass.slowest}/>
  </div>
  <div class="ringmaster">
    if act.countdown() is some(seconds) { <p class="countdown">"Curtain in {seconds}"</p> }
    <p role="status">
      if not remark.is_empty() { <span>{remark}</span> }
    </p>
  </div>
}

view Bar(filled: Int, whole: Int) {
  <div class="bar" aria-hidden="true"><i style.width="{filled * 100 / whole}%"></i></div>
}

// Every one of the twenty plates, as a dot and in a count.
pub view Tally(plates: Plates) {
  <div class="dots" aria-hidden="true">
    for plate in plates.spinning {
      <i class="spinning" class.wobbling={plate.is_wobbling()}></i>
    }
    for _ in 0..plates.waiting { <i class="waiting"></i> }
    for _ in 0..plates.broken.size { <i class="broken"></i> }
  </div>
  <dl class="tally">
    <div><dt>"Spinning"</dt><dd>{plates.spinning.size}</dd></div>
    <div><dt>"Waiting"</dt><dd>{plates.waiting}</dd></div>
    <div><dt>"Broken"</dt><dd>{plates.broken.size}</dd></div>
  </dl>
}
