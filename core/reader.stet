// Feeds a caller's rows through a layout's shuffles, a block at a time.

import ./block { Block, CenturyWindow, Offset }
import ./refusals { fault_if }
import ./shuffles { Gather, block_rows }

pub type Stride = Size where it > 0

// Records of `stride` bytes each, counting any line ending, whose timestamps begin `start` bytes
// in. The last record may be shorter. Nothing outside the timestamps is checked.
pub data Records { bytes: [u8], stride: Stride, start: Size = 0 }

pub type Rows = cells([Str]) | records(Records)

pub fn Rows.count(self) -> Size {
  match self {
    :cells(cells) => cells.size
    :records(records) => records.bytes.size.ceil_div(records.stride)
  }
}

// Returns the bytes where a row's timestamp should be, which may be more or fewer than `width`.
inline fn Rows.cell(self, row: Size, width: Size) -> [u8] {
  match self {
    :cells(cells) => cells[row].bytes
    :records(records) => {
      record = records.bytes[row * records.stride..].first_items(records.stride)
      record[min(records.start, record.size)..].first_items(width)
    }
  }
}

pub data Reader {
  gather: Gather,
  width: Size,
  has_fine: Bool,

  // This is none unless the year has two digits.
  window: CenturyWindow?,

  // This is 0 if each row states its own.
  offset: Offset,
}

// Checks and decodes all the rows, and calls `visit` with each block and the number of its first
// row.
pub inline fn Reader.each_block(self, rows: Rows, visit: fn(Size, edit Block)) {
  var block = Block {}, staging = List<u8>()
  total = rows.count()
  for first in 0..total by block_rows {
    block.count = min(block_rows, total - first)
    @load(rows, first, edit staging, edit block)
    visit(first, edit block)
  }
}

fn Reader.load(self, rows: Rows, first: Size, edit staging: List<u8>, edit block: Block) {
  if rows is :records(records) and @loads_in_place(records, first + block.count - 1) {
    @decode(records.bytes[first * records.stride + records.start..], records.stride, edit block)
    return
  }

  // Anything else is packed into a padded buffer first.
  staging.grow_to(block.count * @width + @gather.reach, 0)
  var misfits: u64 = 0
  for row in 0..block.count {
    cell = rows.cell(first + row, @width)
    if cell.size == @width {
      staging[row * @width..][..@width].copy_from(cell)
    } else {
      misfits |= u64(1) << row
    }
  }

  @decode(staging, @width, edit block)
  if misfits == 0 { return }
  for row in 0..block.count {
    block.faults[row] |= fault_if((misfits >> row) & 1 == 1, :wrong_width)
  }
}

// Says whether every record up to `last_row` has a whole timestamp, and all the bytes that are
// loaded.
fn Reader.loads_in_place(self, records: Records, last_row: Size) -> Bool {
  records.start + @width <= records.stride
    and last_row * records.stride + records.start + @gather.reach <= records.bytes.size
}

fn Reader.decode(self, text: [u8], stride: Size, edit block: Block) {
  @gather.run(text, stride, block.count, edit block.digits, edit block.mismatches)
  block.decode_main(@window, @offset)
  if @has_fine { block.decode_fine() }
}
