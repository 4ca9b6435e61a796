// The acts that are kept: her best on each stage and bill where she has lately finished one.
import json
import ./booking { Booking }
import ./ghost { Ghost }

const most_kept = 20

// The ghosts are in the order that she last finished an act with each, latest first.
pub type Repertoire { pub readonly ghosts: List<Ghost> = [] }
  claim @ghosts.size <= 20
  claim every later in 0..@ghosts.size {
    every earlier in 0..later { @ghosts[earlier].booking != @ghosts[later].booking }
  }

pub fn Repertoire.ghost_for(self, booking: Booking) -> Ghost? {
  claim if result is some(found) { found.booking == booking and @ghosts.has(found) }
  claim every kept in @ghosts {
    if kept.booking == booking { result == kept }
  }

  @ghosts.first_where(kept => kept.booking == booking)
}

// Takes in an act that has reached its curtain. Returns true if it's now the one that's kept there.
pub fn Repertoire.add(edit self, finished: Ghost) -> Bool {
  spec earlier = (old self).ghost_for(finished.booking)
  spec others = (old @ghosts).filter(kept => kept.booking != finished.booking)

  // The first act is always kept, and only higher applause replaces it.
  claim result == (every kept in old @ghosts {
    if kept.booking == finished.booking { finished.score > kept.score }
  })

  // Better or not, its stage goes to the front, and only a twenty-first stage pushes one out.
  claim @ghosts.first() == if result { some(finished) } else { earlier }
  claim @ghosts[1..] == others[..min(others.size, 19)]

  // While a stage and bill are kept, their best never falls.
  claim every was in old @ghosts {
    every now in @ghosts {
      if now.booking == was.booking { now.score >= was.score }
    }
  }

  at = @ghosts.find_where(kept => kept.booking == finished.booking)
  replaced = if at is some(index) { @ghosts.remove(index) } else { none }
  is_best = if replaced is some(kept) { finished.score > kept.score } else { true }
  @ghosts.insert(0, if not is_best and replaced is some(kept) { kept } else { finished })
  @ghosts.truncate(most_kept)
  is_best
}

// Each ghost has a line to itself, so that one that's damaged takes no other with it.
pub fn Repertoire.text(self) -> Text { @ghosts.map(kept => json.encode(kept)).join("\n") }

pub fn Repertoire.read(text: Str) -> Repertoire {
  var found = Repertoire {}
  for _, line in reverse text.lines() {
    if json.try_decode<Ghost>(line) is some(kept) and kept.is_whole() { _ = found.add(kept) }
  }

  found
}
