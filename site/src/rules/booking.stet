// Which stage an act is skated on, and on which bill.
import ./act { Act, Bill }

pub const stages = 999_999
pub type StageNumber = Int where 1 <= it <= stages

pub data Booking { stage: StageNumber, bill: Bill }

// The number is all that the assistant's twenty places and sides are made from.
pub fn Booking.opening(self) -> Act { Act(@bill, @stage) }

// Each of the other stages has one `roll` that gives it, so they're all as likely.
pub fn Booking.on_another_stage(self, roll: Int) -> Booking {
  require 0 <= roll < stages - 1

  claim result.stage != @stage and result.bill == @bill

  Booking { stage: if roll + 1 < @stage { roll + 1 } else { roll + 2 }, bill: @bill }
}

// What someone has given as a stage.
pub type Entry = blank | numbered(StageNumber) | mistake

pub fn read_entry(text: Str) -> Entry {
  var digits = ""
  for c in text.chars {
    if c != ',' and not c.is_space() { digits.push_char(c) }
  }

  if digits.is_empty() { return :blank }
  number = digits.parse_digits(10) else return :mistake
  :numbered(StageNumber.of(number) else return :mistake)
}
