// What a failed try at booking a way means, and what's remembered from one try to the next.
import calls { CallError, CallErrorKind }
import time

// What the desk has typed of the caller, whether or not it's valid.
pub data Typed { name: Text = "", email: Text = "" }

// `refusal` is why the open dialog's way was refused, and `kept` is what the next dialog starts
// with. `day_in_doubt` is that of a try which may have been saved. It outlasts a dialog, since the
// list may be wrong too.
pub type Tries {
  pub readonly refusal: Text? = none,
  pub readonly kept: Typed = Typed {},
  pub readonly day_in_doubt: time.Date? = none,
}

pub fn Tries.new() -> Tries { Tries {} }

pub type Outcome =
  | refused         // The server turned it down, and nobody was moved or booked.
  | in_doubt        // It may have been saved.
  | held_back       // The page didn't send it, since an earlier try may have been saved.
  | still_in_doubt  // It wasn't saved, but an earlier try may have been, and be what's in the way.
  | failed          // It wasn't saved, and nothing is known to be wrong with the way.

table outcome(kind: CallErrorKind, is_from_server: Bool, has_doubt: Bool) -> Outcome {
  :uncertain or :failed  | _     | _     => :in_doubt
  :invalid or :not_found | false | _     => :held_back
  :invalid or :not_found | true  | false => :refused
  :invalid or :not_found | true  | true  => :still_in_doubt
  :unreachable           | _     | true  => :still_in_doubt
  _                      | _     | _     => :failed
}

// Remembers how a try for this day failed.
pub fn Tries.record(edit self, failure: CallError, day: time.Date) -> Outcome {
  found = outcome(failure.kind, failure.status is not none, @day_in_doubt is not none)
  match found {
    :refused => @refusal = failure.message
    :in_doubt | :held_back => @day_in_doubt = day
    :still_in_doubt | :failed => {}
  }

  found
}

// What was typed is only kept after a refusal, so that it can't pass to the next caller.
pub fn Tries.leave_dialog(edit self, typed: Typed) {
  @kept = if @refusal is not none { typed } else { Typed {} }
  @refusal = none
}

pub fn Tries.forget_caller(edit self) { @kept = Typed {} }

pub fn Tries.forget_doubt(edit self) { @day_in_doubt = none }

test "no try is called refused while an earlier one may have been saved" {
  expect outcome(each(CallErrorKind.all), each(true, false), true) is not :refused
}
