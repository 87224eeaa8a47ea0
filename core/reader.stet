// Feeds a caller's rows through a layout's shuffles, a block at a time.

part proofs/reader

import ./block { Block, CenturyWindow, Offset, Unit }
import ./meaning { Format }
import ./pattern { Pattern }
import ./refusals { Refusal, Verdict, lists, verdict_for }
import ./sharing { Job }
import ./shuffles { Digits, Gather, Lanes, block_rows }
import ./slots
import ./words { Words }

pub type Stride = Size where it > 0

// Records of `stride` bytes each, counting any line ending, whose timestamps begin `start` bytes
// in. The last record may be shorter. Nothing outside the timestamps is checked.
pub data Records { bytes: [u8], stride: Stride, start: Size = 0 }

pub type Rows = cells([Str]) | records(Records)

pub spec fn Rows.size(self) -> Int {
  match self {
    :cells(cells) => cells.size
    :records(records) => records.bytes.size.ceil_div(records.stride)
  }
}

// The bytes where a row's timestamp should be, which may be more or fewer than `width`.
pub spec fn Rows.text(self, row: Int, width: Int) -> [u8] {
  opaque

  if not (0 <= row < @size() and width >= 0) { return [] }
  match self {
    :cells(cells) => cells[row].bytes
    :records(records) => {
      end = min(row * records.stride + records.stride, records.bytes.size)
      start = min(row * records.stride + records.start, end)
      records.bytes[start..min(start + width, end)]
    }
  }
}

pub fn Rows.count(self) -> Size {
  claim result == @size()

  match self {
    :cells(cells) => cells.size
    :records(records) => records.bytes.size.ceil_div(records.stride)
  }
}

pub fn Rows.part(self, first: Size, count: Size) -> Rows {
  proved require first + count <= @size() and (first == 0 or first < @size())
  claim result.is_part_of(self, first, count)

  part: Rows = match self {
    :cells(cells) => :cells(cells[first..][..count])
    :records(records) => {
      bytes = records.bytes[first * records.stride..].first_items(count * records.stride)
      :records(Records { ..records, bytes })
    }
  }

  proof part_has_its_rows(self, part, first, count)
  part
}

pub fn Rows.is_worth_sharing(self) -> Bool {
  if self is :records(records) and records.bytes.size >= sharing.least_shared_bytes { return true }
  @count() >= sharing.least_shared_rows
}

inline fn Rows.cell(self, row: Size, width: Size) -> [u8] {
  proved require row < @size()
  claim result == @text(row, width)

  match self {
    :cells(cells) => cells[row].bytes
    :records(records) => {
      record = records.bytes[row * records.stride..].first_items(records.stride)
      record[min(records.start, record.size)..].first_items(width)
    }
  }
}

pub type Reader {
  pub readonly format: ProofOnly<Format>,
  gather: Gather,

  // This is none unless the layout has words.
  words: Words?,

  pub readonly width: Size,

  // This is none unless the year has two digits.
  pub readonly window: CenturyWindow?,

  // This is 0 if each row states its own.
  offset: Offset,

  // Without minutes, 24 is more likely the end of a year than of a day, as in 25122024.
  allows_day_end: Bool,
} where width <= gather.misfit.size
  claim @format.is_valid() and @gather.pattern == @format.pattern and @width == @format.width()
  claim (@words is not none) == @format.pattern.is_worded()
  claim if @words is some(present) { present.are_of(@format.pattern) }
  claim (@window is not none) == (@format.pattern.size(:year) == 2)
  claim (@window else 0) == @format.first_year
  claim @offset == if @format.pattern.size(:offset_sign) > 0 { 0 } else { @format.offset }
  claim @allows_day_end == @format.allows_day_end()

// `window` is for a year of two digits.
pub fn Reader.new(pattern: Pattern, window: CenturyWindow?, offset: Offset) -> Reader {
  spec format = Format { pattern, first_year: window else 0, offset }

  proved require format.is_valid() and (window is not none) == (pattern.size(:year) == 2)
  claim result.format == format

  Reader {
    format: proof_only(format),
    gather: Gather(pattern),
    words: if pattern.has_words() { Words(pattern) } else { none },
    width: pattern.width(),
    window,
    offset: if pattern.has(:offset_sign) { 0 } else { offset },
    allows_day_end: pattern.has(:minute) and not pattern.has(:am_pm),
  }
}

// The job of reading some rows.
pub data Reading { reader: read Reader, rows: Rows, unit: Unit }

pub Reading is Job<Int> {
  fn rows(self) -> Size { @rows.count() }
  fn items_per_row(self) -> sharing.ItemCount { 1 }

  fn run(self, first: Size, edit items: [Int], edit verdicts: [Verdict]) -> List<Refusal> {
    @reader.read(@rows.part(first, verdicts.size), @unit, edit items, edit verdicts)
  }

  spec fn verdict(self, row: Int) -> Int {
    verdict_for(@reader.format.read_fault(@rows.text(row, @reader.width), @unit.per_second))
  }

  spec fn is_item(self, at: Int, item: Int) -> Bool {
    item == @reader.format.read(@rows.text(at, @reader.width), @unit.per_second)
  }
}

simd fn Reader.read(
  self,
  rows: Rows,
  unit: Unit,
  edit values: [Int],
  edit verdicts: [Verdict],
) -> List<Refusal> {
  require values.size == verdicts.size
  proved require rows.size() == values.size
  claim lists(result, verdicts, verdicts.size)
  claim every row in 0..verdicts.size {
    verdicts[row] == verdict_for(@format.read_fault(rows.text(row, @width), unit.per_second))
  }

  claim every row in 0..values.size {
    values[row] == @format.read(rows.text(row, @width), unit.per_second)
  }

  var gathered = Gathered {}
  for number in 0..values.size.ceil_div(block_rows) {
    invariant every row in 0..min(number * block_rows, values.size) {
      is_read(@format, rows.text(row, @width), unit, values[row], verdicts[row])
    }

    first = number * block_rows
    var each = @load(rows, first, edit gathered)
    spec loaded = each
    counts = each.count_units(unit)
    shuffles.put(counts, edit values[first..])
    each.put_verdicts(edit verdicts[first..])
    prove every row in first..min(first + block_rows, values.size) {
      is_read(@format, rows.text(row, @width), unit, values[row], verdicts[row])
    } by {
      lane = row - first
      counted_row_is_read(
        @format,
        rows.text(first + lane, @width),
        loaded.lane(lane),
        gathered.digits,
        lane,
        unit,
        counts[lane],
        each.verdict[lane],
      )
    }
  }

  spec (counted, decided) = (values, verdicts)
  refused = @finish(rows, edit verdicts)
  for at, refusal in refused {
    invariant every row in 0..values.size { verdicts[row] != 0 or values[row] == counted[row] }
    invariant every done in 0..at { values[refused[done].row] == 0 }

    values[refusal.row] = 0
  }

  prove every row in 0..values.size {
    text = rows.text(row, @width)
    verdicts[row] == verdict_for(@format.read_fault(text, unit.per_second))
      and values[row] == @format.read(text, unit.per_second)
  } by {
    finished_row_is_right(@format, rows.text(row, @width), unit, counted[row], decided[row])
  }

  refused
}

pub data Gathered {
  digits: Digits = Digits {},
  mismatches: Lanes = [0; block_rows],
  weekdays: Lanes = [0; block_rows],
  staging: List<u8> = [],
}

// A layout with no use for the fine plane relies on its being left at 0.
pub spec fn Reader.can_use(self, gathered: Gathered) -> Bool {
  @gather.has_fine or shuffles.is_blank(gathered.digits.fine)
}

// Checks and decodes the block that begins with row `first`. Until `finish`, a row of the wrong
// width is refused for its characters.
pub inline fn Reader.load(self, rows: Rows, first: Size, edit into: Gathered) -> Block {
  proved require @can_use(into) and first < rows.size()
  claim @can_use(into)
  claim every row in 0..min(block_rows, rows.size() - first) {
    is_loaded(@format, rows.text(first + row, @width), result.lane(row), into.digits, row)
  }

  @gather_block(rows, first, edit into)
  spec found = into
  if @words is some(present) {
    present.read(edit into.digits, edit into.mismatches, edit into.weekdays)
  }

  prove every row in 0..min(block_rows, rows.size() - first) {
    has_digits(
      @format.pattern,
      rows.text(first + row, @width),
      into.digits,
      into.mismatches[row],
      into.weekdays[row],
      row,
    )
  } by {
    @row_has_its_digits(rows.text(first + row, @width), found, into, row)
  }

  var decoded = block.decode(
    into.digits,
    into.mismatches,
    @gather.has_fine,
    @allows_day_end,
    @window else 0,
    @offset,
  )
  spec unchecked = decoded
  if @words is some(present) and present.has_weekday {
    words.check_weekdays(edit decoded, into.weekdays)
  }

  prove every row in 0..min(block_rows, rows.size() - first) {
    is_loaded(@format, rows.text(first + row, @width), decoded.lane(row), into.digits, row)
  } by {
    decoded_row_is_loaded(
      @format,
      rows.text(first + row, @width),
      unchecked.lane(row),
      decoded.lane(row),
      into.digits,
      into.mismatches[row],
      into.weekdays[row],
      @offset,
      row,
    )
  }

  decoded
}

inline fn Reader.gather_block(self, rows: Rows, first: Size, edit into: Gathered) {
  proved require @can_use(into) and first < rows.size()
  claim @can_use(into)
  claim every row in 0..min(block_rows, rows.size() - first) {
    has_cell(
      @format.pattern,
      rows.text(first + row, @width),
      into.digits,
      into.mismatches[row],
      row,
    )
  }

  spec (pattern, misfit) = (@format.pattern, @gather.misfit)
  match rows {
    :cells(cells) if cells.size - first >= block_rows and @width == @gather.misfit.size => {
      @gather.run_cells(cells[first..], edit into.digits, edit into.mismatches)
      prove every row in 0..block_rows {
        has_cell(pattern, rows.text(first + row, @width), into.digits, into.mismatches[row], row)
      } by {
        cell = cells[first..][row].bytes
        stand_in_is_gathered(
          pattern,
          cell,
          if cell.size == @width { cell } else { misfit },
          into.digits,
          into.mismatches[row],
          row,
        )
      }
    }
    :records(records) if @loads_in_place(records, first) => {
      text = records.bytes[first * records.stride + records.start..]
      @gather.run_records(text, records.stride, edit into.digits, edit into.mismatches)
      prove every row in 0..block_rows {
        has_cell(pattern, rows.text(first + row, @width), into.digits, into.mismatches[row], row)
      } by {
        stand_in_is_gathered(
          pattern,
          rows.text(first + row, @width),
          text[row * records.stride..][..misfit.size],
          into.digits,
          into.mismatches[row],
          row,
        )
      }
    }
    else => {
      @pack(rows, first, edit into.staging)
      @gather.run_records(into.staging, @width, edit into.digits, edit into.mismatches)
      prove every row in 0..min(block_rows, rows.size() - first) {
        has_cell(pattern, rows.text(first + row, @width), into.digits, into.mismatches[row], row)
      } by {
        stand_in_is_gathered(
          pattern,
          rows.text(first + row, @width),
          into.staging[row * @width..][..misfit.size],
          into.digits,
          into.mismatches[row],
          row,
        )
      }
    }
  }
}

// Says whether each record of the block that begins with row `first` has a whole timestamp, and all
// the bytes that are loaded.
fn Reader.loads_in_place(self, records: Records, first: Size) -> Bool {
  proved require first < Rows.records(records).size()

  last_start = first * records.stride + (block_rows - 1) * records.stride + records.start
  records.start + @width <= records.stride
    and last_start + @gather.misfit.size <= records.bytes.size
}

// Copies a block that can't be loaded where it lies into a padded buffer.
fn Reader.pack(self, rows: Rows, first: Size, edit staging: List<u8>) {
  proved require first < rows.size()
  claim staging.size >= block_rows * @gather.misfit.size
  claim every row in 0..min(block_rows, rows.size() - first) {
    staging[row * @width..][..@width] == stand_in(rows.text(first + row, @width), @width)
  }

  misfit = @gather.misfit[..]
  staging.grow_to(block_rows * misfit.size, 0)
  for row in 0..min(block_rows, rows.count() - first) {
    cell = rows.cell(first + row, @width)
    staging.chunk(row, @width).copy_from(if cell.size == @width { cell } else { misfit[..@width] })
  }
}

// Lists the refused rows, and finds which of them have the wrong width.
pub inline fn Reader.finish(self, rows: Rows, edit verdicts: [Verdict]) -> List<Refusal> {
  proved require rows.size() == verdicts.size
  claim lists(result, verdicts, verdicts.size)
  claim every row in 0..verdicts.size {
    verdicts[row] == finished((old verdicts)[row], rows.text(row, @width), @width)
  }

  var refused = refusals.list(verdicts)
  for at in 0..refused.size {
    row = refused[at].row
    has_width = rows.cell(row, @width).size == @width
    reason = if has_width { refused[at].reason } else { :wrong_width }
    (refused[at].reason, verdicts[row]) = (reason, refusals.refused(reason))
  }

  refused
}
