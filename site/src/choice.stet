// The stage and bill that are chosen on the title.
import router
import ./rules/act { Bill }
import ./rules/booking { Booking, stages }

// What the address asked for when the page was opened.
var invitation = booking.read_link(router.query("stage"), router.query("bill"))

pub var bill = @invitation.bill else :evening

// What's in the "Stage" field.
pub var stage_text = if @invitation.stage is some(stage) { "{stage}" } else { "" }
live entry = booking.read_entry(@stage_text)

pub live is_mistyped = @entry == :mistake

pub live message: Text? = if @is_mistyped {
  "A stage is a number from 1 to {stages.with_commas()}."
} else {
  @invitation.complaint
}

pub fn choose_bill(chosen: Bill) {
  @bill = chosen
  @invitation.complaint = none
}

pub fn type_stage(text: Str) {
  @stage_text = text
  @invitation.complaint = none
}

pub fn choose(booked: Booking) {
  type_stage("{booked.stage}")
  choose_bill(booked.bill)
}

// What to skate, with the stage drawn now if the field is empty. It's none if the field is wrong.
pub fn book() -> Booking? {
  @invitation.complaint = none
  match @entry {
    :numbered(stage) => Booking { stage, bill: @bill }
    :blank => Booking { stage: 1 + Random.below(stages), bill: @bill }
    :mistake => none
  }
}
