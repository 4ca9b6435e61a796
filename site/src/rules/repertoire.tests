import ./act { Bill }

// A ghost of one moment. `mark` tells it from another with the same score.
fn ghost_of(stage: Int, bill: Bill, score: Int, mark: u8 = 0) -> Ghost {
  poses = json.encode([u8(0), 0, 0, 0, mark, 0])
  booked = json.encode(Booking { stage, bill })
  json.decode<Ghost>("\{\"booking\":{booked},\"score\":{score},\"poses\":{poses},\"cheers\":[]}")
}

fn stages_of(kept: Repertoire) -> List<Int> { kept.ghosts.map(ghost => ghost.booking.stage) }

test "the first act is kept even with no applause, and an equal one doesn't replace it" {
  var kept = Repertoire {}
  expect kept.add(ghost_of(7, :gala, 0))
  expect not kept.add(ghost_of(7, :gala, 0, mark: 1)) and kept.ghosts == [ghost_of(7, :gala, 0)]
  expect kept.add(ghost_of(7, :gala, 10)) and kept.ghosts == [ghost_of(7, :gala, 10)]
  expect kept.ghost_for(Booking { stage: 7, bill: :matinee }) is none
}

data Finish { stage: Int where 1 <= it <= 9, bill: Bill, score: Int where 0 <= it <= 3 }

// The model remembers when each stage and bill was last played, and forgets the stalest.
test "it agrees with a diary of her acts, however often it's saved and read" (
  finishes: List<Finish>,
) {
  var kept = Repertoire {}, diary = Map<Booking, (Int, Ghost)>()
  opening = List.filled_by(19, n => Finish { stage: n / 3 + 1, bill: Bill.all[n % 3], score: 1 })
  for day, finish in opening + finishes {
    made = ghost_of(finish.stage, finish.bill, finish.score, mark: u8.wrap(day))
    _ = kept.add(made)
    if day >= opening.size { kept = Repertoire.read(kept.text()) }

    best = diary.get(made.booking)?.1 else made
    diary[made.booking] = (day, if made.score > best.score { made } else { best })
    if diary.size > 20 {
      stalest = diary.values().map(entry => entry.0).min()
      diary.retain((_, entry) => entry.0 != stalest)
    }
  }

  expect kept.ghosts == diary.values().sorted_by(entry => -entry.0).map(entry => entry.1)
}

test "a ghost that can't be read is ignored, and the others are kept" {
  [first, second, third] = [1, 2, 3].map(n => json.encode(ghost_of(n, :gala, 50))) else panic("")
  for damaged in [
    "",
    "smashed",
    "null",
    second[..second.size - 9],
    second.replace("score", "scone"),
    second.replace("cheers", "jeers"),
    second.replace("gala", "opera"),
    second.replace(":2,", ":0,"),
    second.replace(":50", ":-50"),
    second.replace("AAAAAAAA", "AAAA"),
    second.replace("AAAAAAAA", "////////"),
    second.replace("AAAAAAAA", ""),
    second.replace("[]", `[{"tick":5,"applause":10}]`),
  ] {
    expect stages_of(Repertoire.read("{first}\n{damaged}\n{third}")) == [1, 3]
  }

  expect stages_of(Repertoire.read("{first}\n{second}\n{third}")) == [1, 2, 3]
}
