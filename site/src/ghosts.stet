// The player's best acts, which the browser keeps between visits, and her race with one of them.
import storage
import ./rules/act { Act }
import ./rules/booking { Booking }
import ./rules/ghost { Ghost }
import ./rules/repertoire { Repertoire }

const key = "ghosts"

pub var kept = read_kept()
live other_tabs = storage.watch(key, on.outside_change: @kept = read_kept())

// A tab that was frozen misses another's saves, so each act reads again at its start and its end.
fn read_kept() -> Repertoire { Repertoire.read(Storage.get(:local, key) else "") }

// The player's act so far, and the kept one that she's racing. The understudy has neither.
var recording: Ghost? = none
var rival: Ghost? = none

live saved_hiding = storage.slot("is_ghost_hidden", false)
pub live is_hidden = @saved_hiding.value
pub live shown: Ghost? = if @is_hidden { none } else { @rival }

pub fn toggle_hiding() { @saved_hiding.set(not @is_hidden) }

// How her last act came out. `lead` is her score less the ghost's.
pub type Outcome = first | raced(lead: Int) | unsaved
pub var outcome: Outcome? = none

// Forgets the act that's under way, which counts for nothing.
pub fn dismiss() {
  @recording = none
  @rival = none
  @outcome = none
}

pub fn begin(booked: Booking) {
  @kept = read_kept()
  @recording = Ghost(booked)
  @rival = @kept.ghost_for(booked)
}

// Called after each tick.
pub fn follow(act: Act) {
  if edit @recording is some(made) { made.follow(act) }
}

// Called at the curtain.
pub fn finish() {
  finished = @recording.take() else return
  @kept = read_kept()
  ghost_score = @rival?.score else @kept.ghost_for(finished.booking)?.score

  var updated = copy @kept
  is_best = updated.add(finished)
  is_saved = Storage.set(:local, key, updated.text())
  if is_saved { @kept = updated }

  @outcome = if is_best and not is_saved {
    :unsaved
  } else if ghost_score is some(score) {
    :raced(finished.score - score)
  } else {
    :first
  }
}
