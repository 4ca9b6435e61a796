import ./pass { Side }
import ./understudy

// An act with one plate in the middle, and the skater 1.5 m to its left, heading past it at 3 m/s.
fn run_up(side: Side, miss: F64) -> Act {
  skater = Skater { position: Point { x: -150.0, y: miss }, heading: 0.0, speed: 3000 }
  var plates = Plates()
  expect plates.raise(Spot { x: 0, y: 0 }, side, Spot.nearest(skater.position))
  plates.slow_down(40_000)
  Act { bill: :evening, plates, skater, assistant: Assistant(1), route: Route(skater.position, 1) }
}

fn play(edit act: Act, ticks: Int, steering: Steering = Steering {}) -> List<Event> {
  var events = List<Event>()
  for _ in 0..ticks { events.append(act.advance(steering)) }
  events
}

fn spin_changes(events: [Event]) -> List<Int> {
  events.filter_map(event => if event is :passed(counted) { counted.spin_change } else { none })
}

test "an act opens with three plates up" (bill: Bill, stage: Int) {
  expect Act(bill, stage).plates.spinning.size == 3
}

const usual_start = Skater { position: Point { x: -420.0, y: 260.0 }, heading: 0.0, speed: 1400 }

test "a rehearsal opens with the sixteen plates that he'd bring first, and nothing earned" (
  bill: Bill,
  stage: Int,
) {
  var assistant = Assistant(stage), brought = Plates()
  while brought.raised() < 16 { _ = assistant.advance(edit brought, Spot { x: 540, y: 540 }) }

  act = Act(bill, stage, program: :rehearsal)
  expect act.plates.spinning == brought.spinning and act.plates.waiting == 4
  expect act.applause() == 0 and act.figures.count_stars(act.plates.spinning) == 0
  expect act.route.stretches.map(stretch => stretch.plates) == [16]
}

test "she starts in her usual place, unless a rehearsal has a pole within 130 cm of it" {
  var moved = List<Int>()
  for stage in 1..=2000 {
    expect Act(:evening, stage).skater == usual_start
    act = Act(:evening, stage, program: :rehearsal)
    spots = act.plates.spinning.map(plate => plate.spot.point())
    is_crowded = spots.any(spot => (spot - usual_start.position).length() < 130.0)
    expect spots.size == 16 and spots.all(spot => (spot - act.skater.position).length() >= 130.0)
    position = if is_crowded { Point { x: -260.0, y: 420.0 } } else { usual_start.position }
    expect act.skater == Skater { ..usual_start, position }
    if is_crowded { moved.push(stage) }
  }

  expect moved.size == 302 and moved[..3] == [6, 7, 15]
}

test "in an idle rehearsal the sixteen fall together, and he brings the last four as usual" {
  var act = Act(:gala, 4217, program: :rehearsal)
  var passed = Set<Int>(), fell_at = Map<Int, Int>(), raised_at = Map<Int, Int>()
  while not act.is_over() {
    for event in act.advance(Steering {}) {
      if event is :passed(counted) { passed.add(counted.plate.number) }
      if event is :broke(plate) { fell_at[plate.number] = act.ticks }
      if event is :raised(plate) { raised_at[plate.number] = act.ticks }
    }
  }

  expect passed.size < 16
  for number in 1..=16 {
    expect passed.has(number) or 25 * 60 < (fell_at.get(number) else 0) < 26 * 60
  }

  expect raised_at.keys() == [17, 18, 19, 20] and raised_at.get(20) == act.ticks - 15 * 60
}

test "a rehearsal is long enough to close a figure of twenty, which scores as usual" (bill: Bill) {
  var act = Act(bill, 4217, program: :rehearsal)
  while not act.is_over() { _ = act.advance(understudy.steering(act)) }
  expect (act.figures.closed, act.figures.largest) == (1, 20)
  stars = 20 + act.figures.count_stars(act.plates.spinning)
  expect act.applause() == 10 * stars + 20 * 20 + 100 * 20
}

test "skating through a ring on the correct side counts once, and slows her" {
  var act = run_up(:right, -30.0)
  expect spin_changes(play(edit act, 31)) == [666 * 80]
  expect act.skater.speed < 2400

  // With one plate up, that pass is a whole figure.
  expect (act.correct_passes, act.wrong_passes, act.applause()) == (1, 0, 30)
  expect play(edit act, 60).is_empty()
}

test "skating through a ring on the wrong side slows the plate" {
  var act = run_up(:left, -30.0)
  expect spin_changes(play(edit act, 60)) == [-666 * 40]
  expect (act.correct_passes, act.wrong_passes, act.applause()) == (0, 1, 0)
}

test "skating by outside the ring does nothing" {
  var act = run_up(:right, -57.0)
  expect play(edit act, 60).is_empty()
  expect act.plates.spinning[0].spin == 30_000 - 60 * 28
}

test "a hook holds her for as long as it's wanted, and its laps are all one pass" {
  var act = run_up(:right, -45.0)
  events = play(edit act, 600, steering: Steering { wants_hook: true })
  expect spin_changes(events).size == 1 and events.count(event => event == :hooked) == 1
  expect act.skater.position.length() < 35.0 and act.skater.speed == pass.slowest

  _ = play(edit act, 60)
  expect act.skater.position.length() > 70.0
}

test "pumping the hook doesn't make more passes" {
  var act = run_up(:right, -30.0), events = List<Event>()
  for _ in 0..30 {
    events.append(play(edit act, 9, steering: Steering { wants_hook: true }))
    events.append(play(edit act, 1))
  }

  expect spin_changes(events).size == 1
}

test "she's let go when the pole that she has hooked falls" {
  var act = run_up(:left, -30.0)
  _ = play(edit act, 60, steering: Steering { wants_hook: true })
  expect act.skater.hook is not none
  _ = play(edit act, 70, steering: Steering { wants_hook: true })
  expect act.plates.broken.size == 1 and act.skater.hook is none
}

test "a crash closes the figure if the three plates that are left have stars" {
  var act = run_up(:right, -200.0)
  act.plates.slow_down(29_990)
  for x in [-200, 0, 200] {
    expect act.plates.raise(Spot { x, y: 200 }, :left, Spot.nearest(act.skater.position))
  }

  for plate in act.plates.spinning[1..] {
    act.figures.record(Pass { plate, is_correct: true, spin_change: 0 })
  }

  expect (act.plates.spinning.size, act.applause()) == (4, 30)
  expect play(edit act, 1) is [:broke(_), :closed_figure(3)]
  expect act.applause() == 30 + 60 and act.figures.count_stars(act.plates.spinning) == 0
}

test "the act ends fifteen seconds after the last plate goes up, and then stays as it is" {
  var act = Act(:matinee, 5)
  while act.countdown() is none { _ = act.advance(Steering {}) }
  expect act.countdown() == 15 and act.plates.raised() == 20
  _ = play(edit act, 15 * 60 - 1)
  expect act.countdown() == 1 and not act.is_over()
  expect act.applause() == act.figures.applause
  _ = play(edit act, 1)
  expect act.is_over() and act.plates.spinning.size > 0
  expect act.applause() == act.figures.applause + 100 * act.plates.spinning.size

  ended = copy act
  expect play(edit act, 10).is_empty() and act.skater == ended.skater
}

const three_minutes = 3 * 60 * 60

fn led_to(act: Act, pointer: Point) -> Steering {
  Steering { turn: act.skater.turn_toward(pointer) }
}

// The pointer keeps a little ahead of her, on a circle of 110 cm.
fn led_round(act: Act, middle: Point) -> Steering {
  angle = floor.angle_of(act.skater.position - middle) + 0.5
  led_to(act, middle + floor.direction(angle) * 110.0)
}

// Where the assistant will take his first pole.
fn first_place(act: Act) -> Spot {
  act.assistant.free_mark(act.plates)?.spot else panic("there's no room")
}

// The place that he's standing beside with a pole, if he is.
fn place_of_wait(act: Act) -> Spot? {
  :carrying(mark, _) = act.assistant.errand else return none
  is_beside = (mark.spot.point() - act.assistant.position).length() < 30.0
  if is_beside and not act.assistant.is_walking { mark.spot } else { none }
}

fn play_until(edit act: Act, tick: Int, steer: fn(Act) -> Steering) {
  for _ in act.ticks..tick { _ = act.advance(steer(act)) }
}

test "with the pointer resting in the middle, the act is over by 3:00" (bill: Bill, stage: Int) {
  var act = Act(bill, stage)
  play_until(edit act, three_minutes, now => led_to(now, Point.zero()))
  expect act.is_over()
}

test "with the pointer resting in the middle, a plate goes up at least every 20 seconds" (
  bill: Bill,
  stage: Int,
) {
  var act = Act(bill, stage), last_raised = 0
  while act.plates.waiting > 0 and not act.is_over() {
    if act.advance(led_to(act, Point.zero())).any(event => event is :raised(_)) {
      last_raised = act.ticks
    }

    expect act.ticks - last_raised < 20 * 60
  }
}

test "with the left key held from 0:20, the act is over by 3:00" {
  var act = Act(:evening, each(0..20))
  play_until(edit act, 20 * 60, understudy.steering)
  play_until(edit act, three_minutes, _ => Steering { turn: -1.0 })
  expect act.is_over()
}

test "led round the assistant's first place, she has a fourth plate by 0:20, and ends by 3:00" {
  var act = Act(:evening, each(0..20))
  place = first_place(act).point()
  play_until(edit act, 20 * 60, now => led_round(now, place))
  expect act.plates.raised() >= 4
  play_until(edit act, three_minutes, now => led_round(now, place))
  expect act.is_over()
}

test "if she skates off after keeping him waiting for two seconds, the pole goes up there" {
  var act = Act(:evening, each(0..20))
  place = first_place(act)
  while place_of_wait(act) is none { _ = act.advance(led_round(act, place.point())) }
  play_until(edit act, act.ticks + 2 * 60, now => led_round(now, place.point()))
  expect act.plates.raised() == 3
  _ = play(edit act, 60)
  expect act.plates.raised() == 4 and act.plates.spinning.last()?.spot == place
}

// An act at `tick` with one new plate up in the middle, `waiting` to come, and the rest broken.
fn late_act(tick: Int, waiting: Int) -> Act {
  skater = Skater { position: Point { x: -420.0, y: 0.0 }, heading: 0.0, speed: 3000 }
  var plates = Plates()
  while plates.waiting > waiting {
    for _ in 0..2 { plates.slow_down(60_000) }
    _ = plates.drop_stopped()
    expect plates.raise(Spot { x: 0, y: 0 }, :left, Spot.nearest(skater.position))
  }

  route = Route(skater.position, plates.raised())
  Act { bill: :evening, plates, skater, assistant: Assistant(1), route, ticks: tick }
}

// She circles out of everyone's way, and the assistant never gets to the end of his rest.
fn stall_until(edit act: Act, tick: Int) {
  while act.ticks < tick and not act.is_over() {
    act.assistant = Assistant(1)
    _ = act.advance(Steering { turn: 1.0 })
  }
}

test "with four plates waiting, the countdown starts at 2:45, and they earn nothing" {
  var act = late_act(165 * 60 - 1, 4)
  expect act.countdown() is none
  stall_until(edit act, 165 * 60)
  expect act.countdown() == 15
  stall_until(edit act, three_minutes - 1)
  expect act.countdown() == 1 and not act.is_over() and act.ovation() == 0
  stall_until(edit act, three_minutes)
  expect act.is_over() and act.ovation() == 100 and act.applause() == 100
  expect (act.plates.spinning.size, act.plates.waiting, act.plates.broken.size) == (1, 4, 15)
}

// Plays on to `tick`, and has the assistant put a plate up in just that one.
fn raise_at(edit act: Act, tick: Int) {
  stall_until(edit act, tick - 1)
  var ready = Assistant(1), trial = copy act.plates
  while not ready.advance(edit trial, Spot.nearest(act.skater.position)) { act.assistant = ready }
  _ = act.advance(Steering { turn: 1.0 })
}

test "a plate that goes up as the curtain falls earns its bonus, and has a rosette" {
  var act = late_act(179 * 60, 4)
  raise_at(edit act, three_minutes - each(0..3))
  stall_until(edit act, three_minutes)
  expect act.plates.raised() == 17 and act.ovation() == 200
  expect act.route.stretch_at(17)?.points.size == 2 and act.route.stretch_at(18) is none
}

test "a last plate that goes up at 2:50 doesn't put the curtain back" {
  var act = late_act(160 * 60, 1)
  raise_at(edit act, 170 * 60)
  expect act.plates.waiting == 0

  for seconds in reverse 1..=10 {
    expect act.countdown() == seconds and not act.is_over()
    _ = play(edit act, 60, steering: Steering { turn: 1.0 })
  }

  expect act.is_over() and act.ticks == three_minutes
}

test "the act ends early once no plate is spinning or waiting, and not while one waits" {
  waiting = each(0, 1)
  var act = late_act(60 * 60, waiting)
  for _ in 0..2 { act.plates.slow_down(60_000) }
  _ = play(edit act, 1)
  expect act.plates.spinning.is_empty() and act.is_over() == (waiting == 0)
}

// Ways to get in his way, each of which she keeps up for six seconds.
type Antic = rest_pointer(x: i8, y: i8) | hold_key(is_left: Bool) | hook | hound_him

fn steering_for(antic: Antic, act: Act) -> Steering {
  match antic {
    :rest_pointer(x, y) => led_to(act, Point { x: F64(x), y: F64(y) } * 3.0)
    :hold_key(is_left) => Steering { turn: if is_left { -1.0 } else { 1.0 } }
    :hook => Steering { wants_hook: true }
    :hound_him => match act.assistant.errand {
      :carrying(mark, _) => led_round(act, mark.spot.point())
      :resting(_) => led_to(act, Point.zero())
    }
  }
}

// His twenty marks don't crowd each other, so unless nineteen plates are up, a second one has room.
test "in any act, he waits up to three seconds at a place, and no pole goes up on top of her" (
  bill: Bill,
  stage: Int,
  antics: List<Antic>,
) {
  var act = Act(bill, stage), waited = 0
  routine = antics + [Antic.hound_him]
  while not act.is_over() {
    waited_at = place_of_wait(act)
    for event in act.advance(steering_for(routine[act.ticks / 360 % routine.size], act)) {
      :raised(plate) = event else continue

      // Her position is rounded to a centimeter before the rule sees it.
      expect (plate.spot.point() - act.skater.position).length() > 129.0
      expect waited_at is none or plate.spot == waited_at
    }

    if place_of_wait(act) is not none {
      waited += 1
      expect waited <= 3 * 60 or act.plates.spinning.size == 19
    } else {
      // If he's still holding the pole, he has given up on that place.
      if waited > 0 and act.assistant.errand is :carrying(_, _) { expect waited >= 3 * 60 }
      waited = 0
    }
  }

  expect act.ticks <= three_minutes
}
