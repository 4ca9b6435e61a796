// The stage and bill that are chosen on the title.
import ./rules/act { Bill }
import ./rules/booking { Booking, stages }

pub var bill = Bill.evening

// What's in the "Stage" field.
pub var stage_text = ""
live entry = booking.read_entry(@stage_text)

pub live is_mistyped = @entry == :mistake

pub live message: Text? = if @is_mistyped {
  "A stage is a number from 1 to {stages.with_commas()}."
} else {
  none
}

pub fn choose_bill(chosen: Bill) { @bill = chosen }

pub fn type_stage(text: Str) { @stage_text = text }

// What to skate, with the stage drawn now if the field is empty. It's none if the field is wrong.
pub fn book() -> Booking? {
  match @entry {
    :numbered(stage) => Booking { stage, bill: @bill }
    :blank => Booking { stage: 1 + Random.below(stages), bill: @bill }
    :mistake => none
  }
}
