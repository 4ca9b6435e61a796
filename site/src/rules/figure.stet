// The score. A figure is a tour that takes in every spinning plate, and the audience loves one.
import ./plate { Pass, Plate }

pub const applause_for_joining = 10
pub const applause_for_closing = 20
pub const applause_at_curtain = 100

pub type Figures {
  // The numbers of the plates that the present figure has taken in.
  joined: Set<Int> = Set(),
  pub readonly closed: Int = 0,
  pub readonly largest: Int = 0,
  pub readonly applause: Int = 0,
}
  // Every star has been paid for, so taking stars back never leaves her below nothing.
  claim @applause >= 10 * @joined.size
  claim @closed >= 0 and @largest >= 0 and (@closed == 0) == (@largest == 0)

  // What a closed figure earned is never taken back.
  claim every method {
    @applause - 10 * @joined.size >= old @applause - 10 * old @joined.size
      and @closed >= old @closed
      and @largest >= old @largest
  }

pub fn Figures.new() -> Figures {
  claim (result.closed, result.largest, result.applause) == (0, 0, 0)
  claim every plate: Plate { not result.includes(plate) }

  Figures {}
}

pub fn Figures.includes(self, plate: Plate) -> Bool { @joined.has(plate.number) }

// How many of these plates the present figure has taken in.
pub fn Figures.progress(self, spinning: [Plate]) -> Int {
  spinning.count(plate => @includes(plate))
}

// Whether a plate would have a star after this pass, if there is one.
pub spec fn Figures.stars(self, plate: Plate, counted: Pass?) -> Bool {
  if counted is some(made) and made.plate.number == plate.number {
    made.is_correct
  } else {
    @includes(plate)
  }
}

// The applause that a pass would win, or lose.
pub spec fn Figures.worth_of(self, counted: Pass?) -> Int {
  match counted {
    some(made) if made.is_correct and not @includes(made.plate) => 10
    some(made) if not made.is_correct and @includes(made.plate) => -10
    else => 0
  }
}

// Whether this is the score that comes of a pass, or of none, in a figure that stays open.
pub spec fn Figures.has_recorded(self, counted: Pass?, was: Figures) -> Bool {
  (every plate: Plate { @includes(plate) == was.stars(plate, counted) })
    and @applause == was.applause + was.worth_of(counted)
    and @closed == was.closed
    and @largest == was.largest
}

// The same, where the figure then closes with `size` plates.
pub spec fn Figures.has_closed(self, size: Int, counted: Pass?, was: Figures) -> Bool {
  (every plate: Plate { not @includes(plate) })
    and @applause == was.applause + was.worth_of(counted) + 20 * size
    and @closed == was.closed + 1
    and @largest == max(was.largest, size)
}

// A correct pass brings its plate into the figure. A wrong one puts it out and takes its applause
// back, so there's nothing to be had from going to and fro at one pole.
pub fn Figures.record(edit self, counted: Pass) {
  claim @includes(counted.plate) == counted.is_correct
  claim @applause - old @applause == (@joined.size - old @joined.size) * applause_for_joining

  // No other plate gains or loses a star.
  claim every other: Plate {
    other.number == counted.plate.number or @includes(other) == (old self).includes(other)
  }

  claim @has_recorded(counted, old self)

  if counted.is_correct == @includes(counted.plate) { return }
  if counted.is_correct {
    @joined.add(counted.plate.number)
    @applause += applause_for_joining
  } else {
    @joined.swap_remove(counted.plate.number)
    @applause -= applause_for_joining
  }
}

// Closes the figure if it has taken in every spinning plate, and then begins another.
pub fn Figures.close(edit self, spinning: [Plate]) -> Bool {
  spec is_whole = every plate in spinning { (old @joined).has(plate.number) }
  claim result == (spinning.size > 0 and is_whole)
  claim if result {
    @applause == old @applause + spinning.size * 20
      and @joined.is_empty()
      and @closed == old @closed + 1
      and @largest == max(old @largest, spinning.size)
  } else {
    identical(self, old self)
  }

  if spinning.is_empty() or not spinning.all(plate => @includes(plate)) { return false }
  @joined = Set()
  @closed += 1
  @largest = max(@largest, spinning.size)
  @applause += spinning.size * applause_for_closing
  true
}
