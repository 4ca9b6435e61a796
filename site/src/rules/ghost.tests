import random
import ./act { Bill, Steering }
import ./understudy

// What a spectator saw after a tick.
data Seen { skater: Skater, applause: Int }

// The understudy skates, but now and then someone else takes over, to hook and to go wrong.
fn skated(booked: Booking, seed: Int) -> (Ghost, List<Seen>, Act) {
  var act = booked.opening(), ghost = Ghost(booked), rng = random.new(seed)
  var seen: List<Seen> = [Seen { skater: act.skater, applause: 0 }], meddling: Steering? = none
  while not act.is_over() {
    if act.ticks % 45 == 0 {
      wild = Steering { turn: rng.float() * 2.0 - 1.0, wants_hook: rng.chance(0.5) }
      meddling = if rng.chance(0.3) { wild } else { none }
    }

    _ = act.advance(meddling else understudy.steering(act))
    ghost.follow(act)
    seen.push(Seen { skater: act.skater, applause: act.applause() - act.ovation() })
  }

  (ghost, seen, act)
}

test "a ghost that was saved is at each moment where she was, with her applause, and then leaves" {
  seed = each(0..9)
  (made, seen, act) = skated(Booking { stage: 1 + seed * 111, bill: Bill.all[seed % 3] }, seed)
  ghost = json.decode<Ghost>(json.encode(made))
  expect ghost.is_whole() and ghost.score == act.applause() and act.ovation() > 0
  for tick, was in seen {
    drawn = ghost.skater_at(tick) else panic("it left at tick {tick}")
    expect (drawn.position - was.skater.position).length() < 0.71

    // The page draws both of them up to a stride ahead.
    step = drawn.forward() * drawn.stride() - was.skater.forward() * was.skater.stride()
    expect step.length() < 0.2
    expect ghost.applause_at(tick) == was.applause
  }

  expect ghost.skater_at(act.ticks + 1) is none
  expect ghost.applause_at(act.ticks + 600) == act.figures.applause
  expect seen[1..].any(was => was.skater.hook is not none) and act.wrong_passes > 0
}

fn with_poses(poses: List<u8>) -> Ghost {
  Ghost { booking: Booking { stage: 1, bill: :gala }, score: 0, poses, cheers: [] }
}

test "a ghost that's off the stage, too fast or never there isn't whole" {
  expect with_poses([4, 56, 0, 0, 255, 240]).is_whole()
  expect not with_poses([4, 57, 0, 0, 255, 240]).is_whole()
  expect not with_poses([4, 56, 0, 0, 255, 241]).is_whole()
  expect not with_poses([]).is_whole()
}
