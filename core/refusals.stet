part proofs/refusals

import masks

// Why a row is refused. If several reasons apply, the first is given.
pub table Reason    | description: Str {
  wrong_width       | "it isn't as wide as the layout"
  wrong_character   | "a character doesn't match the layout"
  no_such_month     | "there's no such month"
  no_such_day       | "the month has no such day"
  wrong_weekday     | "the date falls on another weekday"
  no_such_hour      | "there's no such hour"
  no_such_minute    | "there's no such minute"
  no_such_second    | "there's no such second"
  no_such_offset    | "there's no such offset from universal time"
  too_far_for_unit  | "it's too far from 1970 to count in nanoseconds"
  year_does_not_fit | "its year is outside those that the layout can show"
}

// Rows are numbered from 0.
pub data Refusal { row: Size, reason: Reason }

Refusal is Shown {
  fn text(self) -> Text { "row {@row} is refused: {@reason.description}" }
}

// What became of a row, in a byte: `accepted`, or one more than the position of its Reason.
pub type Verdict = u8 where it <= last_verdict

pub const accepted: Verdict = 0
pub const last_verdict = Reason.all.size

pub inline fn refused(reason: Reason) -> Verdict { u8(Int(reason) + 1) }

// The verdict that stands for this reason, or for none.
pub spec fn verdict_for(reason: Reason?) -> Int {
  if reason is some(given) { Int(given) + 1 } else { 0 }
}

pub inline fn check(row: Size, verdict: Verdict) fails Refusal {
  claim succeeds == (verdict == accepted)
  claim if fails refusal {
    refusal.row == row and verdict == verdict_for(refusal.reason)
  }

  if verdict != accepted { fail Refusal { row, reason: Reason.all[verdict - 1] } }
}

// Says that `found` lists the refused rows that come before `end`: each once, in order, and with
// its verdict's reason.
pub spec fn lists(found: [Refusal], verdicts: [Verdict], end: Int) -> Bool {
  0 <= end <= verdicts.size
    and (every each in found {
      each.row < end and verdicts[each.row] == verdict_for(each.reason)
    })
    and (every j in 0..found.size {
      every i in 0..j { found[i].row < found[j].row }
    })
    and every row in 0..end {
      verdicts[row] == accepted or any each in found { each.row == row }
    }
}

pub simd fn list(verdicts: [Verdict]) -> List<Refusal> {
  claim lists(result, verdicts, verdicts.size)

  var found = List<Refusal>()
  count = verdicts.count(verdict => verdict != accepted)
  if count == 0 { return found }

  found.reserve_exact(count)
  groups = verdicts.size / 64
  for group in 0..groups { add_group(edit found, verdicts, 64 * group) }

  for row in 64 * groups..verdicts.size {
    if verdicts[row] != accepted { add(edit found, verdicts, row, proof_only(row)) }
  }

  found
}

// Adds the refused rows among the 64 that begin with `first`.
inline fn add_group(edit found: List<Refusal>, verdicts: [Verdict], first: Size) {
  require first + 64 <= verdicts.size
  proved require lists(found, verdicts, first)
  claim lists(found, verdicts, first + 64)

  group = verdicts[first..][..64]
  var rows = masks.bitmask_x64(row => group[row] != accepted)
  spec var done = 0
  while rows != 0 {
    decreases rows
    invariant 0 <= done <= 64 and lists(found, verdicts, first + done)
    invariant every k in 0..64 {
      has_bit(rows, k) == (k >= done and verdicts[first + k] != accepted)
    }

    next = masks.first_set_bit(rows)
    add(edit found, verdicts, first + next, proof_only(first + done))
    rows = masks.clear_first_set_bit(rows)
    spec done = next + 1
  }
}

inline fn add(edit found: List<Refusal>, verdicts: [Verdict], row: Size, done: ProofOnly<Int>) {
  proved require row < verdicts.size and verdicts[row] != accepted
  proved require done <= row and lists(found, verdicts, done)
  proved require every skipped in done..row { verdicts[skipped] == accepted }
  claim lists(found, verdicts, row + 1)

  found.push(Refusal { row, reason: Reason.all[verdicts[row] - 1] })
}

// Says that `all` is `earlier` and then `later`, whose rows are counted from `first`.
pub spec fn is_joined(all: [Refusal], earlier: [Refusal], later: [Refusal], first: Int) -> Bool {
  all.size == earlier.size + later.size
    and (every at in 0..earlier.size { all[at] == earlier[at] })
    and every at in earlier.size..all.size {
      all[at].row == first + later[at - earlier.size].row
        and all[at].reason == later[at - earlier.size].reason
    }
}

// The reason that a list gives for a row, if it has that row.
pub spec fn reason_for(found: [Refusal], row: Int) -> Reason? {
  found.first_where(each => each.row == row)?.reason
}
