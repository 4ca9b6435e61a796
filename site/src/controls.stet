// What the player is holding down or pointing at, and the steering that it adds up to.
import ./rules/act { Steering }
import ./rules/floor { Point }
import ./rules/skater { Skater }
import ./views/camera

pub type Control = left | right | hook

// A control is held for as long as anything that pressed it is still down.
type Source = key(code: Text) | pointer(id: Int)
var held = Map<Source, Control>()

// What was still down when everything was let go. A key's repeats don't take hold again, and nor
// do a finger's moves.
//
// A finger from before a pause does nothing afterward. It could act in three ways, so three things
// keep that true, and pausing.tests tries them all:
// - This keeps it from steering as it moves.
// - `is_touched` in views/interval.stet keeps it from clicking the interval as it lifts.
// - `was_tapped` in views/toolbar.stet does that for the finger that tapped Pause.
var dropped = Set<Source>()

// The place on the floor that she's following, if she's being led and not turned.
pub var target: Point? = none

// Where each finger that's on the stage is, since one that's at rest doesn't say so again.
var fingers = Map<Int, Point>()

// Keys go by their place, so that A and D are under the left hand on any keyboard.
table control_for(code: Str) -> Control? {
  "ArrowLeft" or "KeyA"  => :left
  "ArrowRight" or "KeyD" => :right
  "Space"                => :hook
  else                   => none
}

pub fn is_held(control: Control) -> Bool { @held.any((_, other) => other == control) }

fn is_turned_by_hand() -> Bool { is_held(:left) or is_held(:right) }

pub fn steering(performer: Skater) -> Steering {
  by_hand = (if is_held(:right) { 1.0 } else { 0.0 }) - (if is_held(:left) { 1.0 } else { 0.0 })
  turn = if @target is some(point) { performer.turn_toward(point) } else { by_hand }
  Steering { turn, wants_hook: is_held(:hook) }
}

fn hold(take source: Source, control: Control) {
  @dropped.swap_remove(source)
  @held[source] = control
  if control != :hook { @target = none }
}

pub fn release_all() {
  for source, _ in @held { @dropped.add(source) }
  for id, _ in @fingers { @dropped.add(:pointer(id)) }
  @held = Map()
  @fingers = Map()
  @target = none
}

pub fn press_key(event: KeyEvent) {
  if event.ctrl or event.meta or event.alt { return }
  control = control_for(event.code) else return
  event.prevent_default()
  if event.repeat and @dropped.has(:key(event.code)) { return }
  hold(:key(event.code), control)
}

pub fn release_key(event: KeyEvent) {
  // Some browsers press the focused button when Space comes up.
  if @held.swap_remove(:key(event.code)) is not none { event.prevent_default() }
}

// A pointer mustn't take over from a key that's being held, as it would if the mouse were nudged.
pub fn point(event: PointerEvent) {
  if event.touch and @dropped.has(:pointer(event.id)) { return }
  pixel = Point { x: event.x, y: event.y }
  place = camera.floor_under(pixel, Point { x: event.width, y: event.height })
  if event.touch { @fingers[event.id] = place }
  if not is_turned_by_hand() { @target = place }
}

// A finger has to be down just to lead her, so only a mouse or a pen hooks by pressing.
pub fn press_stage(event: PointerEvent) {
  @dropped.swap_remove(:pointer(event.id))
  point(event)
  if event.button == 0 and not event.touch { hold(:pointer(event.id), :hook) }
}

pub fn press_pad(event: PointerEvent, control: Control) { hold(:pointer(event.id), control) }

// When a finger lifts, from the stage or a pad, one that's still on the stage leads her.
pub fn release_pointer(event: PointerEvent) {
  _ = @held.swap_remove(:pointer(event.id))
  if not event.touch { return }
  _ = @fingers.swap_remove(event.id)
  @target = if is_turned_by_hand() { none } else { @fingers.values().last() }
}
