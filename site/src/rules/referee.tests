// Acts and rehearsals, skated in all sorts of ways, and judged from outside by where she goes.
import ./act { Act, Bill, Event, Program, Steering }
import ./floor { Point, Spot }
import ./plate { Plate }
import ./understudy

type Aim =
  | carve(turn: i8)
  | like_the_understudy
  | at_the_nearest_pole(miss: i8)
  | round_the_newest_pole(is_clockwise: Bool)
  | at_the_rim

// She keeps a move up for as little as a tick, or for about four seconds.
data Move { aim: Aim, wants_hook: Bool, extra_ticks: u8 }

fn distance_to(plate: Plate, point: Point) -> F64 { (plate.spot.point() - point).length() }

// Steers for a point that's `miss` to one side of a pole.
fn turn_past(act: Act, plate: Plate?, miss: F64) -> F64 {
  pole = plate?.spot.point() else Point.zero()
  toward = (pole - act.skater.position).normalize_or_zero()
  act.skater.turn_toward(pole + Point { x: toward.y, y: -toward.x } * miss)
}

fn steering_for(move: Move, act: Act) -> Steering {
  here = act.skater.position
  turn = match move.aim {
    :carve(turn) => F64(turn) / 50.0
    :like_the_understudy => understudy.steering(act).turn
    :at_the_nearest_pole(miss) => {
      nearest = act.plates.spinning.min_by(plate => distance_to(plate, here).to_int_clamped())
      turn_past(act, nearest, F64(miss) / 2.0)
    }
    :round_the_newest_pole(is_clockwise) => {
      turn_past(act, act.plates.spinning.last(), if is_clockwise { 50.0 } else { -50.0 })
    }
    :at_the_rim => act.skater.turn_toward(here * 2.0)
  }

  Steering { turn, wants_hook: move.wants_hook }
}

// A move for each tick, to be repeated until the curtain. It ends with three that reach the
// outermost pole, hook it and leave, so that even an empty routine has passes, hooks and dodges.
fn ticks_of(routine: [Move]) -> List<Move> {
  ending = [
    Move { aim: :round_the_newest_pole(true), wants_hook: true, extra_ticks: 200 },
    Move { aim: :at_the_rim, wants_hook: false, extra_ticks: 60 },
    Move { aim: :at_the_nearest_pole(0), wants_hook: false, extra_ticks: 120 },
  ]
  (routine + ending).flat_map(move => List.filled(Int(move.extra_ticks) + 1, move))
}

// What's drawn for each test.
data Plan { bill: Bill, stage: Int, routine: List<Move> }

// An act that's being skated to a plan.
data Trial { act: Act, moves: List<Move> }

// Each plan is tried both as a whole act and as a rehearsal.
fn Trial.new(plan: Plan) -> Trial {
  program = each(Program.whole_act, Program.rehearsal)
  Trial { act: Act(plan.bill, plan.stage, program: program), moves: ticks_of(plan.routine) }
}

// A tick that has just been played. She went from `was` to `here`.
data Tick { move: Move, was: Point, here: Point, events: List<Event> }

// Plays a tick. It's none once the curtain has fallen.
fn Trial.next(edit self) -> Tick? {
  if @act.is_over() { return none }
  move = @moves[@act.ticks % @moves.size]
  was = @act.skater.position
  events = @act.advance(steering_for(move, @act))
  Tick { move, was, here: @act.skater.position, events }
}

test "among poles, hooked or not, she keeps moving, never jumps, and hits no pole or rim" (
  plan: Plan,
) {
  set_time_limit(2m)
  var trial = Trial(plan)
  while trial.next() is some(tick) {
    // A tick is 1.67 cm at her slowest, and 5.67 at her fastest. A hook also pulls her in a little.
    expect 1.6 < (tick.here - tick.was).length() < 6.1
    expect trial.act.plates.spinning.all(plate => distance_to(plate, tick.here) > 10.0)

    // The rim would stop her dead at 526 cm, but she has always turned before that.
    expect tick.here.length() < 525.0
  }
}

test "a hook that's held out catches the pole that she passes, and holds until that one falls" (
  plan: Plan,
) {
  set_time_limit(2m)
  var trial = Trial(plan), pole: Spot? = none
  while trial.next() is some(tick) {
    for event in tick.events {
      if event is :passed(counted) { pole = counted.plate.spot }
      if event is :broke(plate) and plate.spot == pole { pole = none }
    }

    if tick.move.wants_hook and pole is not none { expect trial.act.skater.hook?.pole == pole }
    pole = trial.act.skater.hook?.pole
    hooked = pole else continue
    expect tick.move.wants_hook and (hooked.point() - tick.here).length() <= 56.0
    expect trial.act.plates.spinning.any(plate => plate.spot == hooked)
  }
}

// The referee works from README.md's numbers, and calls none of the rules. He knows her speed and
// her direction only from how far she has moved in a tick.
data Watched { number: Int, pole: Point, is_clockwise: Bool, spin: Int, is_visited: Bool = false }
data Call { number: Int, is_correct: Bool, spin_change: Int, speed_left: Int }
data Referee { drag: Int, standing: List<Watched>, broken: List<Int> = [], calls: List<Call> = [] }

fn watched(plate: Plate) -> Watched {
  is_clockwise = plate.side == :right
  Watched { number: plate.number, pole: plate.spot.point(), is_clockwise, spin: 70_000 }
}

fn referee_for(act: Act) -> Referee {
  drag = match act.bill {
    :matinee => 17
    :evening => 28
    :gala => 46
  }

  Referee { drag, standing: act.plates.spinning.map(watched) }
}

// A pass is the first tick of a visit in which she's inside the ring, and has stopped closing in.
fn Watched.judge(edit self, was: Point, here: Point) -> Call? {
  (outward, stride) = (here - @pole, here - was)
  if outward.length() > 70.0 { @is_visited = false }
  if @is_visited or outward.length() > 56.0 or outward.dot(stride) < 0.0 { return none }
  @is_visited = true

  // With y toward the audience, an angle grows clockwise.
  swept = outward.y.atan2(outward.x) - (was - @pole).y.atan2((was - @pole).x)
  is_correct = (swept.sin() > 0.0) == @is_clockwise
  speed = (stride.length() * 600.0).round().to_int_clamped()
  paid = (speed - 1000) / 3
  spin = if is_correct { min(@spin + 80 * paid, 100_000) } else { max(@spin - 40 * paid, 0) }
  call = Call { number: @number, is_correct, spin_change: spin - @spin, speed_left: speed - paid }
  @spin = spin
  call
}

// Follows one tick, and returns the passes that should have counted in it.
fn Referee.follow(edit self, was: Point, here: Point) -> List<Call> {
  var calls = List<Call>()
  for edit plate in @standing {
    if plate.judge(was, here) is some(call) { calls.push(call) }
    plate.spin -= @drag
    if plate.spin <= 0 { @broken.push(plate.number) }
  }

  @standing.retain(plate => plate.spin > 0)
  @calls.extend(calls)
  calls
}

fn calls_in(events: [Event], act: Act) -> List<Call> {
  events.filter_map(event => {
    :passed(counted) = event else return none
    Call {
      number: counted.plate.number,
      is_correct: counted.is_correct,
      spin_change: counted.spin_change,
      speed_left: act.skater.speed,
    }
  })
}

test "a referee agrees on every pass, its side, and what it does to her and to the plate" (
  plan: Plan,
) {
  set_time_limit(2m)
  var trial = Trial(plan)
  var referee = referee_for(trial.act)
  while trial.next() is some(tick) {
    expect calls_in(tick.events, trial.act) == referee.follow(tick.was, tick.here)

    for event in tick.events {
      if event is :raised(plate) { referee.standing.push(watched(plate)) }
    }

    expect trial.act.plates.spinning.map(plate => (plate.number, Int(plate.spin)))
      == referee.standing.map(plate => (plate.number, plate.spin))
  }

  expect trial.act.plates.broken.map(plate => plate.number) == referee.broken
  expect trial.act.correct_passes == referee.calls.count(call => call.is_correct)
  expect trial.act.wrong_passes == referee.calls.count(call => not call.is_correct)
}

// The referee's score card. `stars` has the plates' numbers, and `figures` the sizes of those
// closed.
data Card { stars: List<Int> = [], figures: List<Int> = [], applause: Int = 0 }

fn Card.note(edit self, call: Call) {
  if @stars.has(call.number) { @applause -= 10 }
  @stars.retain(number => number != call.number)
  if not call.is_correct { return }
  @stars.push(call.number)
  @applause += 10
}

// Returns the size of the figure, if it closes.
fn Card.close(edit self, standing: [Watched]) -> Int? {
  if standing.is_empty() or standing.any(plate => not @stars.has(plate.number)) { return none }
  @stars.clear()
  @figures.push(standing.size)
  @applause += 20 * standing.size
  standing.size
}

test "a referee agrees on the stars, the figures and the applause, and on what's announced" (
  plan: Plan,
) {
  set_time_limit(2m)

  // Few figures would close without the understudy, who gets twenty seconds in each routine.
  helping =
    List.filled(20 * 60, Move { aim: :like_the_understudy, wants_hook: false, extra_ticks: 0 })
  var trial = Trial(Plan { ..plan, routine: helping + plan.routine })
  var referee = referee_for(trial.act), card = Card {}, crashes = List<Int>()
  expect trial.act.applause() == 0

  while trial.next() is some(tick) {
    for call in referee.follow(tick.was, tick.here) { card.note(call) }

    var cheered: Int? = none
    closed = card.close(referee.standing)
    for event in tick.events {
      match event {
        :raised(plate) => referee.standing.push(watched(plate))
        :broke(plate) => crashes.push(plate.number)
        :closed_figure(size) => cheered = size
        :passed(_) | :hooked => {}
      }
    }

    expect cheered == closed and crashes == referee.broken
    expect trial.act.is_over() or trial.act.applause() == card.applause
    expect trial.act.figures.count_stars(trial.act.plates.spinning)
      == referee.standing.count(plate => card.stars.has(plate.number))
  }

  // Her twenty seconds are sure to close a figure of three, but not one of sixteen.
  expect card.figures.size > 0 or trial.act.program == :rehearsal
  expect (trial.act.figures.closed, trial.act.figures.largest)
    == (card.figures.size, card.figures.max() else 0)
  expect trial.act.applause() == card.applause + 100 * referee.standing.size
}

test "her route has where she was at every other tick, in the stretch for the plates then up" (
  plan: Plan,
) {
  set_time_limit(2m)
  var trial = Trial(plan), seen = List<(Point, Int)>()
  (start, at_first) = (trial.act.skater.position, trial.act.plates.spinning.size)
  var raised = at_first
  while trial.next() is some(tick) {
    if trial.act.ticks % 2 == 1 { continue }
    seen.push((tick.here, raised))
    raised = trial.act.plates.spinning.size + trial.act.plates.broken.size
  }

  expect trial.act.route.points() == [start] + seen.map(sight => sight.0)
  for stretch in trial.act.route.stretches {
    expect stretch.points[1..]
      == seen.filter(sight => sight.1 == stretch.plates).map(sight => sight.0)
  }

  // The finale offers a rosette for each number of plates that went up.
  for plates in at_first..=trial.act.plates.raised() {
    expect (trial.act.route.stretch_at(plates)?.points.size else 0) >= 2
  }
}
