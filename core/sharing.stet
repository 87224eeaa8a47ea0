// Shares a large call's rows among the cores. Each part writes straight into the result.

import parallel
import ./refusals { Refusal, Verdict, accepted }

// Fewer rows than this are done sooner than their answers could come from another core.
pub const least_shared_rows = 4096

// Unless they're spread over this many bytes, since several cores fetch memory faster than one.
pub const least_shared_bytes = 64 * 1024

// A part has a multiple of this many rows, so that only the last one ends within a block.
const part_step = 256
const most_parts = 16

pub data Filled<T: Plain> { items: List<T>, verdicts: List<Verdict>, refusals: List<Refusal> }

// Calls `work` with each part's first row, items and verdicts. It returns the part's refusals, with
// rows counted from the part's start.
pub inline fn fill<T: Plain>(
  rows: Size,
  items_per_row: Size,
  zero: T,
  is_shared: Bool,
  work: pure fn(Size, edit [T], edit [Verdict]) -> List<Refusal>,
) -> Filled<T> {
  var items = List.filled(rows * items_per_row, zero)
  var verdicts = List<Verdict>.filled(rows, accepted)
  if not is_shared or rows <= part_step {
    refused = work(0, edit items, edit verdicts)
    return Filled { items, verdicts, refusals: refused }
  }

  part_rows = rows.ceil_div(most_parts).round_up(part_step)
  var found = List.filled(rows.ceil_div(part_rows), List<Refusal>())
  parallel.each_index(found.size, part => {
    edit own_items = items.chunk_up_to(part, part_rows * items_per_row)
    edit own_verdicts = verdicts.chunk_up_to(part, part_rows)
    found[part] = work(part * part_rows, edit own_items, edit own_verdicts)
  })

  Filled { items, verdicts, refusals: joined(found, part_rows) }
}

fn joined(parts: [List<Refusal>], part_rows: Size) -> List<Refusal> {
  var all = List<Refusal>()
  all.reserve_exact(parts.sum(part => part.size))
  for number, part in parts {
    for refusal in part {
      all.push(Refusal { ..refusal, row: number * part_rows + refusal.row })
    }
  }

  all
}
