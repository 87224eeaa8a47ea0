// Compiles fixed-width timestamp layouts into vector shuffles, and reads, writes and converts
// columns of timestamps with them. An integer timestamp counts units since 1970-01-01T00:00:00Z.

pub module

part columns, inference

import ./core/block
import ./core/guesses
import ./core/meaning { Format }
import ./core/pattern
import ./core/reader { Reader, Reading, Rows }
import ./core/refusals { Verdict }
import ./core/scatter { Scatter }
import ./core/shapes
import ./core/sharing { Job }
import ./core/shuffles { block_rows }
import ./core/writer { Converting, Writer, Writing }

pub type Stride = reader.Stride

pub type Unit = block.Unit
pub type CenturyWindow = block.CenturyWindow
pub type Offset = block.Offset
pub type Records = reader.Records
pub type Reason = refusals.Reason
pub type Refusal = refusals.Refusal
pub type Field = pattern.Field
pub type PatternError = pattern.PatternError

// The options don't suit the pattern.
pub type OptionError = no_century_window | offset_needs_minutes

OptionError is Shown {
  fn text(self) -> Text {
    match self {
      :no_century_window => "a two-digit year needs a century_window"
      :offset_needs_minutes => "+zz can't show an offset_minutes that isn't whole hours"
    }
  }
}

// Each case can show any offset that the ones before it can.
type OffsetField = absent | hours | hours_and_minutes

pub type Layout {
  pub readonly pattern: Text,
  offset_field: OffsetField,
  reader: Reader,
  writer: Writer,
}
  claim @reader.format == @writer.format
  claim 2 * Int(@offset_field) == @reader.format.offset_digits()

// The layout's pattern and options, as the claims describe them.
spec fn Layout.format(self) -> Format { @reader.format }

// Compiles a pattern such as "YYYY-MM-DDThh:mm:ss.fff+zz:zz". README.md lists the symbols.
//
// `century_window` is the first of the hundred years that YY stands for, and has no default.
// `offset_minutes` is how far the timestamps are ahead of universal time, if they don't say.
// It's also the offset that's written, if the pattern has a field for one.
pub fn Layout.new(
  text: Str,
  century_window: CenturyWindow? = none,
  offset_minutes: Offset = 0,
) -> Layout fails PatternError | OptionError {
  parsed = pattern.Pattern.parse(text)
  proof parsed.has_usual_fields()
  has_short_year = parsed.size_of(:year) == 2
  if has_short_year and century_window is none { fail OptionError.no_century_window }

  has_offset = parsed.has(:offset_sign)
  offset_field: OffsetField = if not has_offset {
    :absent
  } else if parsed.has(:offset_minute) {
    :hours_and_minutes
  } else {
    :hours
  }

  if offset_field is :hours and offset_minutes % 60 != 0 { fail OptionError.offset_needs_minutes }

  window = if has_short_year { century_window } else { none }
  offset = if parsed.says_universal and not has_offset { 0 } else { offset_minutes }
  Layout {
    pattern: text,
    offset_field,
    reader: Reader(parsed, window, offset),
    writer: Writer(parsed, window, offset),
  }
}

// The number of bytes in each timestamp.
pub fn Layout.width(self) -> Size { @reader.width }

// Reads a timestamp from each cell. A fraction that's finer than the unit is rounded down.
pub fn Layout.read(self, cells: [Str], unit: Unit = :seconds) -> IntColumn {
  @read_rows(:cells(cells), unit)
}

// Reads a timestamp from each record, where it lies.
pub fn Layout.read_records(self, records: Records, unit: Unit = :seconds) -> IntColumn {
  @read_rows(:records(records), unit)
}

fn Layout.read_rows(self, rows: Rows, unit: Unit) -> IntColumn {
  filled = sharing.fill(Reading { reader: @reader, rows, unit }, 0, rows.is_worth_sharing())
  IntColumn {
    values: take filled.items,
    verdicts: take filled.verdicts,
    refusals: take filled.refusals,
  }
}

// Writes each value as a timestamp, followed by `ending`. Whatever is finer than the layout's last
// field is dropped.
pub fn Layout.write(self, values: [Int], unit: Unit = :seconds, ending: Str = "\n") -> TextColumn {
  job = Writing(@writer, values, unit, ending)
  is_shared = values.size >= sharing.least_shared_rows
  text_column(job, @width(), job.line.scatter, is_shared)
}

// Rewrites each cell's timestamp in the target's layout, followed by `ending`. A row keeps its own
// offset if the target has a field with room for it, and is otherwise moved to the target's offset.
pub fn Layout.convert(self, cells: [Str], target: Layout, ending: Str = "\n") -> TextColumn {
  @convert_rows(:cells(cells), target, ending)
}

// Like `convert`, for timestamps that lie in records.
pub fn Layout.convert_records(
  self,
  records: Records,
  target: Layout,
  ending: Str = "\n",
) -> TextColumn {
  @convert_rows(:records(records), target, ending)
}

fn Layout.convert_rows(self, rows: Rows, target: Layout, ending: Str) -> TextColumn {
  job = Converting(@reader, target.writer, rows, @shares_clock_with(target), ending)
  text_column(job, target.width(), job.line.scatter, rows.is_worth_sharing())
}

// Says whether a row shows the same time in both layouts, so that its digits only have to move.
fn Layout.shares_clock_with(self, target: Layout) -> Bool {
  claim result == writer.have_one_clock(@format(), target.format())

  proof @format().pattern.has_usual_fields()
  proof target.format().pattern.has_usual_fields()
  if @offset_field is :absent {
    target.offset_field is :absent and @writer.offset == target.writer.offset
  } else {
    Int(target.offset_field) >= Int(@offset_field)
  }
}
