// The score. A figure is a tour that takes in every spinning plate, and the audience loves one.
// A plate has a star once the present figure has taken it in.
import ./plate { Pass, Plate }

pub const applause_for_star = 10
pub const applause_for_closing = 20
pub const applause_at_curtain = 100

pub type Figures {
  // The numbers of the plates that have stars.
  stars: Set<Int> = Set(),
  pub readonly closed: Int = 0,
  pub readonly largest: Int = 0,
  pub readonly applause: Int = 0,
}
  // Every star has been paid for, so taking stars back never leaves her below nothing.
  claim @applause >= 10 * @stars.size
  claim @closed >= 0 and @largest >= 0 and (@closed == 0) == (@largest == 0)

  // What a closed figure earned is never taken back.
  claim every method {
    @applause - 10 * @stars.size >= old @applause - 10 * old @stars.size
      and @closed >= old @closed
      and @largest >= old @largest
  }

pub fn Figures.new() -> Figures {
  claim (result.closed, result.largest, result.applause) == (0, 0, 0)
  claim every plate: Plate { not result.has_star(plate) }

  Figures {}
}

pub fn Figures.has_star(self, plate: Plate) -> Bool { @stars.has(plate.number) }

pub fn Figures.count_stars(self, spinning: [Plate]) -> Int {
  spinning.count(plate => @has_star(plate))
}

// Whether a plate would have a star after this pass, if there is one.
pub spec fn Figures.has_star_after(self, plate: Plate, counted: Pass?) -> Bool {
  if counted is some(made) and made.plate.number == plate.number {
    made.is_correct
  } else {
    @has_star(plate)
  }
}

// The applause that a pass would win, or lose.
pub spec fn Figures.worth_of(self, counted: Pass?) -> Int {
  match counted {
    some(made) if made.is_correct and not @has_star(made.plate) => 10
    some(made) if not made.is_correct and @has_star(made.plate) => -10
    else => 0
  }
}

// Whether this is the score that comes of a pass, or of none, in a figure that stays open.
pub spec fn Figures.has_recorded(self, counted: Pass?, was: Figures) -> Bool {
  (every plate: Plate { @has_star(plate) == was.has_star_after(plate, counted) })
    and @applause == was.applause + was.worth_of(counted)
    and @closed == was.closed
    and @largest == was.largest
}

// The same, where the figure then closes with `size` plates.
pub spec fn Figures.has_closed(self, size: Int, counted: Pass?, was: Figures) -> Bool {
  (every plate: Plate { not @has_star(plate) })
    and @applause == was.applause + was.worth_of(counted) + 20 * size
    and @closed == was.closed + 1
    and @largest == max(was.largest, size)
}

// A correct pass gives its plate a star. A wrong one takes the star and its applause back, so
// there's nothing to be had from going to and fro at one pole.
pub fn Figures.record(edit self, counted: Pass) {
  claim @has_star(counted.plate) == counted.is_correct
  claim @applause - old @applause == (@stars.size - old @stars.size) * applause_for_star

  // No other plate gains or loses a star.
  claim every other: Plate {
    other.number == counted.plate.number or @has_star(other) == (old self).has_star(other)
  }

  claim @has_recorded(counted, old self)

  if counted.is_correct == @has_star(counted.plate) { return }
  if counted.is_correct {
    @stars.add(counted.plate.number)
    @applause += applause_for_star
  } else {
    @stars.swap_remove(counted.plate.number)
    @applause -= applause_for_star
  }
}

// Closes the figure if every spinning plate has a star, and then begins another.
pub fn Figures.close(edit self, spinning: [Plate]) -> Bool {
  spec is_whole = every plate in spinning { (old @stars).has(plate.number) }
  claim result == (spinning.size > 0 and is_whole)
  claim if result {
    @applause == old @applause + spinning.size * 20
      and @stars.is_empty()
      and @closed == old @closed + 1
      and @largest == max(old @largest, spinning.size)
  } else {
    identical(self, old self)
  }

  if spinning.is_empty() or not spinning.all(plate => @has_star(plate)) { return false }
  @stars = Set()
  @closed += 1
  @largest = max(@largest, spinning.size)
  @applause += spinning.size * applause_for_closing
  true
}
