// Compiles fixed-width timestamp layouts into vector shuffles, and reads, writes and converts
// columns of timestamps with them. An integer timestamp counts units since 1970-01-01T00:00:00Z.

pub module

// A bad row must never stop an import, so every index and sum has to be proved safe.
must only panic explicitly

part columns, inference

import ./core/block
import ./core/guesses
import ./core/laws
import ./core/lines { Line, Stamps }
import ./core/meaning { Format }
import ./core/pattern
import ./core/reader { Reader, Reading, Rows }
import ./core/refusals { Verdict }
import ./core/shapes
import ./core/sharing { Job }
import ./core/shuffles { block_rows }
import ./core/slots
import ./core/writer { Converting, Writer, Writing }

pub type Stride = reader.Stride

pub type Unit = block.Unit
pub type CenturyWindow = block.CenturyWindow
pub type Offset = block.Offset
pub type Records = reader.Records
pub type Reason = refusals.Reason
pub type Refusal = refusals.Refusal
pub type Field = pattern.Field
pub type PatternError = pattern.PatternError

// The options don't suit the pattern.
pub type OptionError = no_century_window | offset_needs_minutes | pattern_is_universal

OptionError is Shown {
  fn text(self) -> Text {
    match self {
      :no_century_window => "a two-digit year needs a century_window"
      :offset_needs_minutes => "+zz can't show an offset_minutes that isn't whole hours"
      :pattern_is_universal => "the pattern states universal time, so offset_minutes has to be 0; "
        + "if its Z, UTC or GMT belongs to another zone's name, escape each letter with a backslash"
    }
  }
}

// Each case can show any offset that the ones before it can.
type OffsetField = absent | hours | hours_and_minutes

pub type Layout {
  pub readonly pattern: Text,
  offset_field: OffsetField,
  reader: Reader,
  writer: Writer,
}
  claim @reader.format == @writer.format
  claim 2 * Int(@offset_field) == @reader.format.offset_digits()

// The layout's pattern and options, as the claims describe them.
spec fn Layout.format(self) -> Format { @reader.format }

// Compiles a pattern such as "YYYY-MM-DDThh:mm:ss.fff+zz:zz". README.md lists the symbols.
//
// `century_window` is the first of the hundred years that YY stands for, and has no default.
// `offset_minutes` is how far the timestamps are ahead of universal time, if they don't say.
// It's also the offset that's written, if the pattern has a field for one. Without such a field, a
// pattern that says Z, UTC or GMT refuses any but 0.
pub fn Layout.new(
  text: Str,
  century_window: CenturyWindow? = none,
  offset_minutes: Offset = 0,
) -> Layout fails PatternError | OptionError {
  claim never panics
  claim terminates
  claim if succeeds {
    result.pattern == text
      and result.has_options(pattern.Pattern.parse(text), century_window, offset_minutes)
  }

  claim if pattern.Pattern.parse(text) returns parsed {
    succeeds == suits(parsed, century_window, offset_minutes)
  }

  compile(text, pattern.Pattern.parse(text), century_window, offset_minutes)
}

// Does the rest of `Layout.new`, once `text` is parsed.
fn compile(
  text: Str,
  parsed: pattern.Pattern,
  century_window: CenturyWindow?,
  offset_minutes: Offset,
) -> Layout fails OptionError {
  proved require parsed.is_valid()
  claim succeeds == suits(parsed, century_window, offset_minutes)
  claim if succeeds {
    result.pattern == text and result.has_options(parsed, century_window, offset_minutes)
  }

  has_short_year = parsed.size_of(:year) == 2
  if has_short_year and century_window is none { fail OptionError.no_century_window }

  has_offset = parsed.has(:offset_sign)
  offset_field: OffsetField = if not has_offset {
    :absent
  } else if parsed.has(:offset_minute) {
    :hours_and_minutes
  } else {
    :hours
  }

  if offset_field is :hours and offset_minutes % 60 != 0 { fail OptionError.offset_needs_minutes }
  if parsed.says_universal and not has_offset and offset_minutes != 0 {
    fail OptionError.pattern_is_universal
  }

  window = if has_short_year { century_window } else { none }
  Layout {
    pattern: text,
    offset_field,
    reader: Reader(parsed, window, offset_minutes),
    writer: Writer(parsed, window, offset_minutes),
  }
}

// Says whether the options suit the pattern.
spec fn suits(
  parsed: pattern.Pattern,
  century_window: CenturyWindow?,
  offset_minutes: Int,
) -> Bool {
  (parsed.size(:year) != 2 or century_window is not none)
    and (parsed.size(:offset_hour) == parsed.size(:offset_minute) or offset_minutes % 60 == 0)
    and (not parsed.says_universal or parsed.size(:offset_sign) > 0 or offset_minutes == 0)
}

// Rules 3 and 8: no option that's accepted is changed.
spec fn Layout.has_options(
  self,
  parsed: pattern.Pattern,
  century_window: CenturyWindow?,
  offset_minutes: Int,
) -> Bool {
  @format().pattern == parsed and @follows(century_window) and @format().offset == offset_minutes
}

spec fn Layout.follows(self, century_window: CenturyWindow?) -> Bool {
  @format().pattern.size(:year) != 2 or century_window == @format().first_year
}

// The number of bytes in each timestamp.
pub fn Layout.width(self) -> Size {
  claim result == @format().width()

  @reader.width
}

// Reads a timestamp from each cell. A fraction that's finer than the unit is rounded down.
pub fn Layout.read(self, cells: [Str], unit: Unit = :seconds) -> IntColumn {
  claim never panics
  claim terminates
  claim result.size() == cells.size
  claim every row, cell in cells { @has_read(cell.bytes, unit, result, row) }

  proof reader.cells_are_their_texts(cells, @width())
  @read_rows(:cells(cells), unit)
}

// Reads a timestamp from each record, where it lies.
pub fn Layout.read_records(self, records: Records, unit: Unit = :seconds) -> IntColumn {
  spec rows = Rows.records(records)

  claim never panics
  claim terminates
  claim result.size() == rows.size()
  claim every row in 0..rows.size() { @has_read(rows.text(row, @width()), unit, result, row) }

  @read_rows(:records(records), unit)
}

// Rules 1 and 2: a row's integer, and its refusal if any, are what its own text means.
spec fn Layout.has_read(self, text: [u8], unit: Unit, column: IntColumn, row: Int) -> Bool {
  column.fault(row) == @format().read_fault(text, unit.per_second)
    and column.all_lossy().get(row) is some(value)
    and value == @format().read(text, unit.per_second)
}

fn Layout.read_rows(self, rows: Rows, unit: Unit) -> IntColumn {
  claim result.size() == rows.size()
  claim every row in 0..rows.size() { @has_read(rows.text(row, @width()), unit, result, row) }

  filled = sharing.fill(Reading { reader: @reader, rows, unit }, 0, rows.is_worth_sharing())
  column = IntColumn {
    values: take filled.items,
    verdicts: take filled.verdicts,
    refusals: take filled.refusals,
  }

  column
}

// Writes each value as a timestamp, followed by `ending`. Whatever is finer than the layout's last
// field is dropped.
pub fn Layout.write(self, values: [Int], unit: Unit = :seconds, ending: Str = "\n") -> TextColumn {
  claim never panics
  claim terminates
  claim result.has_shape(values.size, @width(), ending.bytes)
  claim every row, value in values {
    result.fault(row) == @format().write_fault(value, unit.per_second)
      and result.line(row)
        == @format().text(@format().written(value, unit.per_second)) + ending.bytes
  }

  job = Writing(@writer, values, unit, ending)
  text_column(job, job.line, values.size >= sharing.least_shared_rows, proof_only(job.stamps()))
}

// Rewrites each cell's timestamp in the target's layout, followed by `ending`. A row keeps its own
// offset if the target has a field with room for it, and is otherwise moved to the target's offset.
pub fn Layout.convert(self, cells: [Str], target: Layout, ending: Str = "\n") -> TextColumn {
  claim never panics
  claim terminates
  claim result.has_shape(cells.size, target.width(), ending.bytes)
  claim every row, cell in cells { @has_converted(cell.bytes, target, ending, result, row) }

  @convert_rows(:cells(cells), target, ending)
}

// Like `convert`, for timestamps that lie in records.
pub fn Layout.convert_records(
  self,
  records: Records,
  target: Layout,
  ending: Str = "\n",
) -> TextColumn {
  spec rows = Rows.records(records)

  claim never panics
  claim terminates
  claim result.has_shape(rows.size(), target.width(), ending.bytes)
  claim every row in 0..rows.size() {
    @has_converted(rows.text(row, @width()), target, ending, result, row)
  }

  @convert_rows(:records(records), target, ending)
}

spec fn Layout.has_converted(
  self,
  text: [u8],
  target: Layout,
  ending: Str,
  column: TextColumn,
  row: Int,
) -> Bool {
  format = target.format()
  column.fault(row) == format.convert_fault(@format(), text)
    and column.line(row) == format.text(format.converted(@format(), text)) + ending.bytes
}

fn Layout.convert_rows(self, rows: Rows, target: Layout, ending: Str) -> TextColumn {
  claim result.has_shape(rows.size(), target.width(), ending.bytes)
  claim every row in 0..rows.size() {
    @has_converted(rows.text(row, @width()), target, ending, result, row)
  }

  job = Converting(@reader, target.writer, rows, @shares_clock_with(target), ending)
  text_column(job, job.line, rows.is_worth_sharing(), proof_only(job.stamps()))
}

// Says whether a row shows the same time in both layouts, so that its digits only have to move.
fn Layout.shares_clock_with(self, target: Layout) -> Bool {
  claim result == writer.have_one_clock(@format(), target.format())

  if @offset_field is :absent {
    target.offset_field is :absent and @writer.offset == target.writer.offset
  } else {
    Int(target.offset_field) >= Int(@offset_field)
  }
}
