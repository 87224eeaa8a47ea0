// Why a row is refused. If several reasons apply, the first is given.
pub table Reason    | description: Str {
  wrong_width       | "it isn't as wide as the layout"
  wrong_character   | "a character doesn't match the layout"
  no_such_month     | "there's no such month"
  no_such_day       | "the month has no such day"
  no_such_hour      | "there's no such hour"
  no_such_minute    | "there's no such minute"
  no_such_second    | "there's no such second"
  no_such_offset    | "there's no such offset from universal time"
  too_far_for_unit  | "it's too far from 1970 to count in nanoseconds"
  year_does_not_fit | "its year is outside those that the layout can show"
}

// Rows are numbered from 0.
pub data Refusal { row: Size, reason: Reason }

Refusal is Shown {
  fn text(self) -> Text { "row {@row} is refused: {@reason.description}" }
}

// A set of reasons, with a bit for each, so that a lane can collect them without branching.
pub type Faults = u16

pub inline fn fault_if(is_faulty: Bool, reason: Reason) -> Faults {
  if is_faulty { u16(1) << Int(reason) } else { 0 }
}

pub fn first_reason(faults: Faults) -> Reason {
  require faults != 0

  Reason.all[faults.trailing_zeros()]
}

// What became of a row, in a byte: `accepted`, or one more than the position of its Reason.
pub type Verdict = u8 where it <= 10

pub const accepted: Verdict = 0

pub inline fn refused(reason: Reason) -> Verdict { u8(Int(reason) + 1) }

pub inline fn check(row: Size, verdict: Verdict) fails Refusal {
  if verdict != accepted { fail Refusal { row, reason: Reason.all[verdict - 1] } }
}
