// Which stage an act is skated on, and on which bill.
import json { Json }
import ./act { Act, Bill, Program }

pub const stages = 999_999
pub type StageNumber = Int where 1 <= it <= stages

pub data Booking { stage: StageNumber, bill: Bill }
Booking is Json

// The number is all that the assistant's twenty places and sides are made from.
pub fn Booking.opening(self, program: Program = :whole_act) -> Act {
  Act(@bill, @stage, program: program)
}

// Each of the other stages has one `roll` that gives it, so they're all as likely.
pub fn Booking.on_another_stage(self, roll: Int) -> Booking {
  require 0 <= roll < stages - 1

  claim result.stage != @stage and result.bill == @bill

  Booking { stage: if roll + 1 < @stage { roll + 1 } else { roll + 2 }, bill: @bill }
}

// What someone has given as a stage.
pub type Entry = blank | numbered(StageNumber) | mistake

pub fn read_entry(text: Str) -> Entry {
  var digits = ""
  for c in text.chars {
    if c != ',' and not c.is_space() { digits.push_char(c) }
  }

  if digits.is_empty() { return :blank }
  number = digits.parse_digits(10) else return :mistake
  :numbered(StageNumber.of(number) else return :mistake)
}

// The end of a link to this stage and bill.
pub fn Booking.query(self) -> Text { "?stage={@stage}&bill={@bill.name}" }

// What a link asks for. A part that's missing or bad is none, and only a bad one has a complaint.
pub data Invitation { stage: StageNumber?, bill: Bill?, complaint: Text? }

pub fn read_link(stage_part: Str?, bill_part: Str?) -> Invitation {
  stage = if read_entry(stage_part else "") is :numbered(number) { number } else { none }
  bill = Bill.from_name(bill_part else "")
  is_stage_bad = stage_part is not none and stage is none
  is_bill_bad = bill_part is not none and bill is none
  Invitation { stage, bill, complaint: complaint(is_stage_bad, is_bill_bad) }
}

table complaint(is_stage_bad: Bool, is_bill_bad: Bool) -> Text? {
  true  | true  => "The link's bad stage and bill were ignored."
  true  | false => "The link's bad stage was ignored."
  false | true  => "The link's bad bill was ignored."
  false | false => none
}
