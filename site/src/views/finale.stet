// The end of the act: her route on the floor, and the review beside it.
import browser
import icons { Icon }
import widgets/tabs
import ../copier { Copier }
import ../ghosts { Outcome }
import ../records
import ../rules/act { Act }
import ../rules/commentary
import ../show
import ./card { CardBody }
import ./pattern { Floor, Rosette, Spark, WholeRoute }
import ./readouts { Tally }

// The review appears under hands that are still steering, so it takes no presses for this long.
const settling_time = 1500ms

table Design | label: Str {
  route      | "Her route"
  rosette    | "Rosette"
}

fn save_pattern() {
  drawing = document.element("svg#pattern")
  source = XMLSerializer().serialize_to_string(drawing)
  Files.download(File([source], "skating-among-the-plates.svg", type: "image/svg+xml"))
}

fn headline_of(act: Act) -> Text {
  match act.program {
    :whole_act => commentary.headline(act.plates.spinning.size)
    :rehearsal => "End of the rehearsal"
  }
}

fn account_of(outcome: Outcome) -> Text {
  match outcome {
    :first => "Your ghost will skate here next time"
    :raced(0) => "Level with your ghost"
    :raced(lead) if lead > 0 => "{lead.with_commas()} ahead of your ghost"
    :raced(lead) => "{(-lead).with_commas()} behind your ghost"
    :unsaved => "Your ghost couldn't be saved in this browser"
  }
}

pub view Finale(act: Act) {
  var design = Design.route
  var plates_up = act.plates.raised()
  live stretch = act.route.stretch_at(@plates_up)
  var is_settling = true

  task settle {
    await sleep(settling_time)
    @is_settling = false
  }

  <div class="stage lights-down">
    <Floor>
      if @design == :route {
        <WholeRoute skated={act.route} plates={act.plates}/>
      } else if @stretch is some(stretch) {
        <Rosette stretch={stretch}/>
      }
    </Floor>
    if @design == :route { <Spark skated={act.route}/> }
  </div>
  <section class="poster review" class.settling={@is_settling} aria-labelledby="headline">
    <CardBody>
      <hgroup>
        <p class="billing">
          {show.caption}
          if show.is_watching { " · The understudy" }
        </p>
        // The heading takes the focus. If a button did, a late try at a hook would press it.
        <h1 id="headline" tabindex="-1" autofocus>{headline_of(act)}</h1>
      </hgroup>
      <p class="score"><strong>{act.applause().with_commas()}</strong> " applause"</p>
      if show.is_record {
        <p class="aside record">"A new best!"</p>
      } else if not show.is_rehearsing and records.best(act.bill) > 0 {
        <p class="aside">"Your best is {records.best(act.bill).with_commas()}"</p>
      }
      if ghosts.outcome is some(outcome) { <p class="race">{account_of(outcome)}</p> }
      <Tally plates={act.plates}/>
      <Notices act={act}/>
      <Designs
        opening={act.program.opening_plates}
        raised={act.plates.raised()}
        design={edit @design}
        plates_up={edit @plates_up}
      />
      <div class="encore">
        <button class="primary" on.click={show.skate_again()}>
          if show.is_watching { "Your turn" } else { "Skate again" }
        </button>
        <button on.click={show.skate_a_new_stage()}>"A new stage"</button>
      </div>
      <div class="afterward">
        if show.is_rehearsing {
          <button class="ghost" on.click={show.skate(show.booking, :whole_act)}>
            "Skate the whole act"
          </button>
        } else {
          <button class="ghost" on.click={show.skate(show.booking, :rehearsal)}>
            "Rehearse the ending"
          </button>
        }
        <CopyLink/>
      </div>
      <div class="afterward">
        <button class="ghost" on.click={save_pattern()}>
          <Icon name={icons.download}/>"Save the pattern"
        </button>
        <button class="ghost" on.click={show.return_to_title()}>"Leave the stage"</button>
      </div>
    </CardBody>
  </section>
}

type Copying = untried | copied | refused(link: Text)

view CopyLink() {
  var copying = Copying.untried

  action copy_link() {
    skip if running

    link = "{window.location.origin}{window.location.pathname}{show.booking.query()}"
    @copying = if await Copier.write(link) is :copied { :copied } else { :refused(link) }
    if @copying is :refused(_) { Window.scroll_into_view("link") }
  }

  <div class="sharing">
    <button class="ghost" on.click={copy_link()}><Icon name={icons.link}/>"Copy the link"</button>
    <span role="status">
      if @copying == :copied { "Copied" }
    </span>
    if @copying is :refused(link) {
      <label>
        "This browser wouldn't copy it, so here it is."
        <textarea id="link" readonly autofocus value={link} on.mount={element.select()}></textarea>
      </label>
    }
  </div>
}

view Notices(act: Act) {
  <dl class="notices">
    <div><dt>"Correct passes"</dt><dd>{act.correct_passes}</dd></div>
    <div><dt>"Wrong side"</dt><dd>{act.wrong_passes}</dd></div>
    <div><dt>"Figures closed"</dt><dd>{act.figures.closed}</dd></div>
    <div><dt>"Largest figure"</dt><dd>{act.figures.largest}</dd></div>
    <div><dt>"Curtain bonus"</dt><dd>{act.ovation().with_commas()}</dd></div>
    <div><dt>"Skated"</dt><dd>"{act.route.meters().to_fixed(0)} m"</dd></div>
  </dl>
}

view Designs(opening: Int, raised: Int, edit design: Design, edit plates_up: Int) {
  <tabs.Tabs
    id="designs"
    aria-label="Floor pattern"
    items={Design.all}
    selected={@design}
    on.select={@design = value}
  >
    view label(choice) { {choice.label} }
  </tabs.Tabs>
  <tabs.Panel id="designs">
    match @design {
      :route => <p class="legend">
        "{opening} plates"
        <i
          aria-label="to"
          role="img"
          style.--first-hue={pattern.hue(opening)}
          style.--last-hue={pattern.hue(raised)}
        ></i>
        "{raised} plates"
      </p>
      :rosette => <label class="legend">
        "At {@plates_up} plates"
        <input type="range" min={opening} max={raised} value={edit @plates_up}/>
      </label>
    }
  </tabs.Panel>
}
