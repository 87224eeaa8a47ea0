// Feeds a caller's rows through a layout's shuffles, a block at a time.

import ./block { Block, CenturyWindow, Offset, Unit }
import ./refusals { Refusal, Verdict }
import ./sharing
import ./shuffles { Digits, Gather, Lanes, block_rows }

pub type Stride = Size where it > 0

// Records of `stride` bytes each, counting any line ending, whose timestamps begin `start` bytes
// in. The last record may be shorter. Nothing outside the timestamps is checked.
pub data Records { bytes: [u8], stride: Stride, start: Size = 0 }

pub type Rows = cells([Str]) | records(Records)

pub fn Rows.count(self) -> Size {
  match self {
    :cells(cells) => cells.size
    :records(records) => records.bytes.size.ceil_div(records.stride)
  }
}

pub fn Rows.part(self, first: Size, count: Size) -> Rows {
  match self {
    :cells(cells) => :cells(cells[first..][..count])
    :records(records) => {
      bytes = records.bytes[first * records.stride..].first_items(count * records.stride)
      :records(Records { ..records, bytes })
    }
  }
}

pub fn Rows.is_worth_sharing(self) -> Bool {
  if self is :records(records) and records.bytes.size >= sharing.least_shared_bytes { return true }
  @count() >= sharing.least_shared_rows
}

// Returns the bytes where a row's timestamp should be, which may be more or fewer than `width`.
inline fn Rows.cell(self, row: Size, width: Size) -> [u8] {
  match self {
    :cells(cells) => cells[row].bytes
    :records(records) => {
      record = records.bytes[row * records.stride..].first_items(records.stride)
      record[min(records.start, record.size)..].first_items(width)
    }
  }
}

pub data Reader {
  gather: Gather,
  width: Size,

  // This is none unless the year has two digits.
  window: CenturyWindow?,

  // This is 0 if each row states its own.
  offset: Offset,
}

pub simd fn Reader.read(
  self,
  rows: Rows,
  unit: Unit,
  edit values: [Int],
  edit verdicts: [Verdict],
) -> List<Refusal> {
  require values.size == verdicts.size

  var gathered = Gathered {}
  for first in 0..values.size by block_rows {
    invariant @can_use(gathered)

    var each = @load(rows, first, edit gathered)
    shuffles.put(each.count_units(unit), edit values[first..])
    each.put_verdicts(edit verdicts[first..])
  }

  @finish(rows, edit verdicts, row => { values[row] = 0 })
}

pub data Gathered {
  digits: Digits = Digits {},
  mismatches: Lanes = [0; block_rows],
  staging: List<u8> = [],
}

// A layout with no use for the fine plane relies on its being left at 0.
pub spec fn Reader.can_use(self, gathered: Gathered) -> Bool {
  @gather.has_fine or shuffles.is_blank(gathered.digits.fine)
}

// Checks and decodes the block that begins with row `first`. Until `finish`, a row of the wrong
// width is refused for its characters.
pub inline fn Reader.load(self, rows: Rows, first: Size, edit into: Gathered) -> Block {
  proved require @can_use(into)
  claim @can_use(into)

  match rows {
    :cells(cells) if cells.size - first >= block_rows and @width == @gather.misfit.size => {
      @gather.run_cells(cells[first..], edit into.digits, edit into.mismatches)
    }
    :records(records) if @loads_in_place(records, first + block_rows - 1) => {
      text = records.bytes[first * records.stride + records.start..]
      @gather.run_records(text, records.stride, edit into.digits, edit into.mismatches)
    }
    else => {
      @pack(rows, first, edit into.staging)
      @gather.run_records(into.staging, @width, edit into.digits, edit into.mismatches)
    }
  }

  block.decode(into.digits, into.mismatches, @gather.has_fine, @window else 0, @offset)
}

// Says whether every record up to `last_row` has a whole timestamp, and all the bytes that are
// loaded.
fn Reader.loads_in_place(self, records: Records, last_row: Size) -> Bool {
  records.start + @width <= records.stride
    and last_row * records.stride + records.start + @gather.misfit.size <= records.bytes.size
}

// Copies a block that can't be loaded where it lies into a padded buffer.
fn Reader.pack(self, rows: Rows, first: Size, edit staging: List<u8>) {
  misfit = @gather.misfit[..]
  staging.grow_to(block_rows * misfit.size, 0)
  for row in 0..min(block_rows, rows.count() - first) {
    cell = rows.cell(first + row, @width)
    staging.chunk(row, @width).copy_from(if cell.size == @width { cell } else { misfit[..@width] })
  }
}

// Lists the refused rows, finds which have the wrong width, and has `clear` remove their answers.
pub inline fn Reader.finish(
  self,
  rows: Rows,
  edit verdicts: [Verdict],
  clear: fn(Size),
) -> List<Refusal> {
  var refused = refusals.list(verdicts)
  for edit refusal in refused {
    clear(refusal.row)
    has_width = rows.cell(refusal.row, @width).size == @width
    refusal.reason = if has_width { refusal.reason } else { :wrong_width }
    verdicts[refusal.row] = refusals.refused(refusal.reason)
  }

  refused
}
