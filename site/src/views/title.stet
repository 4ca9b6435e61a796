// The poster that opens the show, and explains it.
import browser
import ../choice
import ../ghosts
import ../records
import ../rules/act { Bill, Program }
import ../rules/booking { Booking }
import ../show
import ./card { CardBody }
import ./poles

// What's been chosen. If the field is wrong it's none, and the player is shown why.
fn book() -> Booking? {
  if choice.book() is some(booked) { return booked }
  Window.focus("stage-number")
  Window.scroll_into_view("message")
  none
}

fn skate(program: Program) {
  if book() is some(booked) { show.skate(booked, program) }
}

fn watch_understudy() {
  if book() is some(booked) { show.watch_understudy(booked) }
}

pub view Title() {
  <section class="poster title" aria-labelledby="title">
    <CardBody>
      <hgroup>
        <p class="billing">"One skater · Twenty plates · No brakes"</p>
        <h1 id="title">"Skating " <em>"among the "</em> "Plates"</h1>
      </hgroup>
      <Lessons/>
      <div id="bills" class="segmented" role="group" aria-label="Difficulty">
        for bill in Bill.all {
          <button aria-pressed={bill == choice.bill} on.click={choice.choose_bill(bill)}>
            {bill.title}
          </button>
        }
      </div>
      // A small phone has no room for another line above "Take the stage".
      if choice.message is some(message) {
        <p id="message" class="aside problem" role="alert">{message}</p>
      } else {
        best = records.best(choice.bill)
        <p class="aside">
          {choice.bill.difficulty}
          if best > 0 { " · Your best is {best.with_commas()}" }
        </p>
      }
      <div class="entrance">
        <StageField/>
        // `autofocus` would scroll past the lessons, wherever this button is out of view.
        <button
          id="take-the-stage"
          class="primary"
          on.mount={element.focus(prevent_scroll: true)}
          on.click={skate(:whole_act)}
        >
          "Take the stage"
        </button>
      </div>
      <div class="side-doors">
        <button class="ghost" on.click={skate(:rehearsal)}>"Rehearse the ending"</button>
        <button class="ghost" on.click={watch_understudy()}>"Watch the understudy"</button>
      </div>
      <Instructions/>
      if not ghosts.kept.ghosts.is_empty() { <YourStages/> }
    </CardBody>
  </section>
}

view StageField() {
  <label class="stage-field">
    "Stage"
    <input
      id="stage-number"
      inputmode="numeric"
      enterkeyhint="go"
      autocomplete="off"
      placeholder="Any"
      aria-invalid={choice.is_mistyped}
      aria-describedby={if choice.message is not none { "message" }}
      value={choice.stage_text}
      on.input={choice.type_stage(value)}
      on.keydown.enter={skate(:whole_act)}
    />
  </label>
}

// The list is far down the card, so this goes back up to show what was chosen.
fn choose_from_list(booked: Booking) {
  choice.choose(booked)
  Window.focus("take-the-stage")
  Window.scroll_into_view("bills")
}

view YourStages() {
  <section class="your-stages" aria-labelledby="your-stages">
    <h2 id="your-stages" class="billing">"Your stages"</h2>
    <ul>
      for kept in ghosts.kept.ghosts key kept.booking {
        <li>
          <button class="ghost" on.click={choose_from_list(kept.booking)}>
            <span>"Stage {kept.booking.stage} · {kept.booking.bill.title} "</span>
            <b>{kept.score.with_commas()}</b>
          </button>
        </li>
      }
    </ul>
  </section>
}

view Lessons() {
  <ul class="lessons">
    <li>
      <Diagram route="M-78-30Q0-56 62-38m-16-15l16 15l-21 8" tone="correct"/>
      <p><b>"Go with the arrows. "</b> "Skate through a ring, and your speed becomes its spin."</p>
    </li>
    <li>
      <Diagram route="M78-30Q0-56-62-38m16-15l-16 15l21 8" tone="wrong"/>
      <p><b>"Never against them. "</b> "The wrong side slows a plate, and one that stops falls."</p>
    </li>
    <li>
      <Diagram route="M-78-42H0A42 42 0 0 1 0 42H-66m19-13l-19 13l19 13" tone="correct"/>
      <p><b>"Hook a pole "</b> "to whip round it. Let go to fly off."</p>
    </li>
  </ul>
}

// A ring from above, with a route through it.
view Diagram(route: Literal, tone: Literal) {
  <svg class="diagram right" viewBox="-84 -64 168 128" aria-hidden="true">
    <circle class="edge" r="56"/>
    for n in 0..3 {
      <path class="arrows" d={poles.arrow} transform="rotate({n * 120}) scale(0.68)"/>
    }
    <circle class="foot" r="6"/>
    <path class="way {tone}" d={route}/>
  </svg>
}

pub view Instructions() {
  <p class="instructions for-keys">
    "Lead her with the pointer, or carve with " <kbd>"←"</kbd> " " <kbd>"→"</kbd>
    <br/>
    "Hold the mouse button or " <kbd>"Space"</kbd> " to hook"
    <br/>
    <kbd>"P"</kbd> " pauses, " <kbd>"M"</kbd> " mutes, " <kbd>"G"</kbd>
    if ghosts.is_hidden { " shows the ghost" } else { " hides the ghost" }
  </p>
  <p class="instructions for-touch">
    "Lead her with a finger, or use the buttons below the stage."
  </p>
}
