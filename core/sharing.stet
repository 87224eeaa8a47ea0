// Shares a large call's rows among the cores. Each part writes straight into the result.

import parallel
import ./refusals { Refusal, Verdict, accepted, lists }

// Fewer rows than this are done sooner than their answers could come from another core.
pub const least_shared_rows = 4096

// Unless they're spread over this many bytes, since several cores fetch memory faster than one.
pub const least_shared_bytes = 64 * 1024

// A part has a multiple of this many rows, so that only the last one ends within a block.
const part_step = 256
const most_parts = 16

pub type ItemCount = Size where it > 0
type PartCount = Int where 0 <= it <= most_parts

// A call's work, which can be done for any run of its rows.
pub trait Job<T: Plain> {
  rows(self) -> Size uses nothing
  items_per_row(self) -> ItemCount uses nothing

  // Does the rows from `first` on that there's room for, and returns their refusals, with rows
  // counted from `first`.
  run(self, first: Size, edit items: [T], edit verdicts: [Verdict]) -> List<Refusal> uses nothing
    proved require first + verdicts.size <= @rows() and (first == 0 or first < @rows())
    proved require items.size == verdicts.size * @items_per_row()
    claim lists(result, verdicts, verdicts.size)
    claim every row in 0..verdicts.size { verdicts[row] == @verdict(first + row) }
    claim every at in 0..items.size { @is_item(first * @items_per_row() + at, items[at]) }

  // The right answers, which don't depend on how the rows are divided.
  spec verdict(self, row: Int) -> Int
  spec is_item(self, at: Int, item: T) -> Bool
}

pub data Filled<T: Plain> { items: List<T>, verdicts: List<Verdict>, refusals: List<Refusal> }

pub inline fn fill<T: Plain, J: Job<T>>(job: J, zero: T, is_shared: Bool) -> Filled<T> {
  claim result.verdicts.size == job.rows() and result.items.size == job.rows() * job.items_per_row()
  claim lists(result.refusals, result.verdicts, job.rows())
  claim every row in 0..job.rows() { result.verdicts[row] == job.verdict(row) }
  claim every at in 0..result.items.size { job.is_item(at, result.items[at]) }

  (rows, items_per_row) = (job.rows(), job.items_per_row())

  // A size that overflows runs out of memory, as any other that's too large does.
  var items = List.filled(rows.saturating_mul(items_per_row), zero)
  var verdicts = List<Verdict>.filled(rows, accepted)
  if not is_shared or rows <= part_step {
    refused = job.run(0, edit items, edit verdicts)
    return Filled { items, verdicts, refusals: refused }
  }

  part_rows = rows.ceil_div(most_parts).round_up(part_step)
  part_items: Size = part_rows * items_per_row
  parts: PartCount = rows.ceil_div(part_rows)
  var found = List.filled(parts, List<Refusal>())
  parallel.each_index(parts, part => {
    // Each part leaves its own rows right, and the earlier ones alone.
    invariant every row in 0..min(part * part_rows, rows) { verdicts[row] == job.verdict(row) }

    edit own_items = items.chunk_up_to(part, part_items)
    edit own_verdicts = verdicts.chunk_up_to(part, part_rows)
    found[part] = job.run(part * part_rows, edit own_items, edit own_verdicts)
  })

  refused = joined(found, part_rows, proof_only(verdicts))
  Filled { items, verdicts, refusals: refused }
}

spec fn lists_part(found: [Refusal], verdicts: [Verdict], part: Int, part_rows: Int) -> Bool {
  (start, end) = (part * part_rows, min(part * part_rows + part_rows, verdicts.size))
  0 <= start <= end and lists(found, verdicts[start..end], end - start)
}

fn joined(
  parts: [List<Refusal>],
  part_rows: Size,
  verdicts: ProofOnly<List<Verdict>>,
) -> List<Refusal> {
  require parts.size <= most_parts
  proved require verdicts.size <= min(parts.size * part_rows, 1 << 56)
  proved require every number, part in parts { lists_part(part, verdicts, number, part_rows) }
  claim lists(result, verdicts, verdicts.size)

  var all = List<Refusal>()
  all.reserve_exact(parts.sum(part => part.size))
  for number, part in parts {
    invariant lists(all, verdicts, min(number * part_rows, verdicts.size))

    spec earlier = all
    first = number * part_rows
    for at, refusal in part {
      invariant refusals.is_joined(all, earlier, part[..at], first)

      all.push(Refusal { ..refusal, row: first + refusal.row })
    }
  }

  all
}
