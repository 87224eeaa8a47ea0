import masks

// Why a row is refused. If several reasons apply, the first is given.
pub table Reason    | description: Str {
  wrong_width       | "it isn't as wide as the layout"
  wrong_character   | "a character doesn't match the layout"
  no_such_month     | "there's no such month"
  no_such_day       | "the month has no such day"
  no_such_hour      | "there's no such hour"
  no_such_minute    | "there's no such minute"
  no_such_second    | "there's no such second"
  no_such_offset    | "there's no such offset from universal time"
  too_far_for_unit  | "it's too far from 1970 to count in nanoseconds"
  year_does_not_fit | "its year is outside those that the layout can show"
}

// Rows are numbered from 0.
pub data Refusal { row: Size, reason: Reason }

Refusal is Shown {
  fn text(self) -> Text { "row {@row} is refused: {@reason.description}" }
}

// What became of a row, in a byte: `accepted`, or one more than the position of its Reason.
pub type Verdict = u8 where it <= 10

pub const accepted: Verdict = 0

pub inline fn refused(reason: Reason) -> Verdict { u8(Int(reason) + 1) }

pub inline fn check(row: Size, verdict: Verdict) fails Refusal {
  if verdict != accepted { fail Refusal { row, reason: Reason.all[verdict - 1] } }
}

// Calls `visit` with each refused row, in order.
inline fn each_refused(verdicts: [Verdict], visit: fn(Size)) {
  whole = verdicts.size / 64 * 64
  for first in 0..whole by 64 {
    group = verdicts[first..][..64]
    var rows = masks.bitmask_x64(row => group[row] != accepted)
    while rows != 0 {
      visit(first + masks.first_set_bit(rows))
      rows = masks.clear_first_set_bit(rows)
    }
  }

  for row in whole..verdicts.size {
    if verdicts[row] != accepted { visit(row) }
  }
}

pub simd fn list(verdicts: [Verdict]) -> List<Refusal> {
  var found = List<Refusal>()
  count = verdicts.count(verdict => verdict != accepted)
  if count == 0 { return found }

  found.reserve_exact(count)
  each_refused(verdicts, row => found.push(Refusal { row, reason: Reason.all[verdicts[row] - 1] }))
  found
}
