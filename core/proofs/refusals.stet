part of refusals

// A list of refusals is as long as the number of rows that aren't accepted.
pub proof fn are_counted<T: Exact>(
  found: [Refusal],
  verdicts: [Verdict],
  rows: [T],
  is_accepted: fn(T) -> Bool,
) {
  require lists(found, verdicts, rows.size)
  require every at, row in rows { is_accepted(row) == (verdicts[at] == accepted) }
  claim found.size + rows.count(is_accepted) == rows.size
  decreases rows.size

  if rows.size > 0 {
    last = rows.size - 1
    if verdicts[last] == accepted {
      are_counted(found, verdicts, rows[..last], is_accepted)
    } else {
      prove found.size > 0 and found[found.size - 1].row == last
      are_counted(found[..found.size - 1], verdicts, rows[..last], is_accepted)
    }
  }
}
