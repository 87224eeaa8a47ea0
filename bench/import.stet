// Times a bulk import of eight columns, job by job. The one argument is the number of rows, which
// is ten million by default. The times go to standard error, and a checksum of the answers to
// standard output, so that `stet profile` can compare two builds.

import io
import random { Rng }
import stamps { IntColumn, Layout, Records, TextColumn, Unit }

const record_size = 100
const century_window = 1970
const sample_rows = 1000
const rows_per_inference = 100_000
const batch_sizes: [Size; 2] = [1000, 65_536]
const rounds = 3

table Column | pattern: Str                       | start: Size | unit: Unit    | offset: Int {
  date       | "YYYYMMDD"                         | 0           | :seconds      | 0
  short      | "DD/MM/YY hh:mm"                   | 8           | :seconds      | 60
  plain      | "YYYY-MM-DD hh:mm:ss"              | 22          | :seconds      | 0
  american   | "MM/DD/YYYY hh:mm:ss.fff"          | 41          | :milliseconds | 0
  zoned      | "YYYY-MM-DDThh:mm:ss.ffffff+zz:zz" | 64          | :microseconds | 0
  dump       | "DD-MMM-YY"                        | 0           | :seconds      | 0
  clock      | "MM/DD/YYYY hh:mm:ss AM"           | 9           | :seconds      | 0
  http       | "Www, DD Mmm YYYY hh:mm:ss GMT"    | 31          | :seconds      | 0
}

type Job = infer | cells | records | whole | by_row | write | convert | text_rows

fn main() {
  rows = Env.args().first()?.to_int() else 10_000_000
  var records = List<u8>.filled(rows * record_size, ' '), total = 0s
  io.print_error(
    "{"ns for each row".pad_end(33)} batch{Job.all.map(job => job.name.pad_start(10)).join("")}"
  )
  for column in Column.all {
    text = column.make_lines(rows)
    cells = text.lines()
    for row, cell in cells {
      records[row * record_size + column.start..][..cell.size].copy_from(cell)
    }

    for batch_rows in batch_sizes {
      var meter = Meter { since: Clock.monotonic() }
      for _ in 0..rounds { column.run(cells, records, batch_rows, edit meter) }

      times = meter.spent.map(spent => spent.float_seconds() * 1e9 / F64(rows * rounds))
      shown = times.map(time => time.to_fixed(2).pad_start(10)).join("")
      io.print_error("{column.pattern.pad_end(33)}{"{batch_rows}".pad_start(6)}{shown}")
      Console.print("{column.name} {batch_rows} {meter.checksum}")
      for spent in meter.spent { total += spent }
    }
  }

  io.print_error("{total} for {rounds} rounds of each")
}

fn Column.run(self, cells: [Str], records: [u8], batch_rows: Size, edit meter: Meter) {
  iso = Layout("YYYY-MM-DDThh:mm:ssZ")
  var layout = iso, inferred_rows = 0
  for first in 0..cells.size by batch_rows {
    if first >= inferred_rows {
      samples = @good_samples(cells[first..])
      meter.since = Clock.monotonic()
      layout = stamps.infer(samples, century_window, @offset).only()
      meter.note(:infer, layout.width())
      inferred_rows += rows_per_inference
    }

    batch = cells[first..].first_items(batch_rows)
    from_cells = layout.read(batch, @unit)
    meter.note(:cells, from_cells.refusals.size)

    bytes = records[first * record_size..][..batch.size * record_size]
    in_place = layout.read_records(Records { bytes, stride: record_size, start: @start }, @unit)
    meter.note(:records, in_place.refusals.size)
    meter.note(:whole, add_whole(from_cells) +% add_whole(in_place))
    meter.note(:by_row, add_by_row(from_cells) +% add_by_row(in_place))

    written = layout.write(from_cells.all_lossy(), @unit)
    meter.note(:write, written.refusals.size)

    converted = layout.convert(batch, iso)
    meter.note(:convert, converted.refusals.size)
    meter.note(:whole, add_bytes(written.all_lossy()) +% add_bytes(converted.all_lossy()))
    meter.note(:text_rows, add_text_rows(written) +% add_text_rows(converted))
  }
}

fn add_whole(column: IntColumn) -> Int {
  var sum = 0
  for value in column.all_lossy() { sum = sum +% value }
  sum
}

fn add_by_row(column: IntColumn) -> Int {
  var sum = 0
  for row in 0..column.size() {
    sum = sum +% (column.get(row) catch refusal { Int(refusal.reason) })
  }

  sum
}

fn add_bytes(bytes: [u8]) -> Int {
  var sum: u8 = 0
  for byte in bytes { sum = sum +% byte }
  sum
}

fn add_text_rows(column: TextColumn) -> Int {
  var sum = 0
  for row in 0..column.size() {
    sum += Int(column.get(row)[7]) catch refusal { Int(refusal.reason) }
  }

  sum
}

data Meter { since: MonotonicTime, spent: [Duration; 8] = [0s; 8], checksum: Int = 0 }

// Charges the time since the last note to `job`.
fn Meter.note(edit self, job: Job, answer: Int) {
  @checksum = @checksum *% 31 +% answer
  now = Clock.monotonic()
  @spent[Int(job)] += now - @since
  @since = now
}

fn Column.good_samples(self, cells: [Str]) -> List<Str> {
  nearby = cells.first_items(2 * sample_rows)
  var samples = nearby.list()
  for refusal in reverse Layout(@pattern, century_window).read(nearby).refusals {
    samples.remove(refusal.row)
  }

  samples.truncate(sample_rows)
  samples
}

// The rows are spread over 1975 to 2035. One in 200 is blank, and one in 200 is on 30 February.
fn Column.make_lines(self, rows: Size) -> Text {
  var rng = random.new(u64(Int(self))), lines = List<u8>()
  offsets: List<Int> = if self is :zoned {
    [-480, -300, -210, 0, 60, 330, 345, 780]
  } else {
    [@offset]
  }

  layouts = offsets.map(offset => Layout(@pattern, century_window, offset))
  month = @pattern.find_bytes("M") else panic("each column has a month")
  february = if @pattern.contains("MMM") or @pattern.contains("Mmm") { "Feb" } else { "02" }
  day = @pattern.find_bytes("DD") else panic("each column has a day")
  lines.reserve_exact(rows * (@pattern.size + 1))
  for first in 0..rows by 1000 {
    values = List.filled_by(min(1000, rows - first), _ => any_instant(edit rng, @unit))
    written = layouts.map(layout => layout.write(values, @unit))
    for row in 0..values.size {
      (start, fault) = (lines.size, rng.below(200))
      if fault != 0 { lines.extend(written[rng.below(written.size)].get(row)) }
      if fault == 1 {
        lines[start + month..][..february.size].copy_from(february)
        lines[start + day..][..2].copy_from("30")
      }

      lines.push('\n')
    }
  }

  lines.into_text() else panic("timestamps are text")
}

fn any_instant(edit rng: Rng, unit: Unit) -> Int {
  year = 31_556_952 * Int(unit.per_second)
  5 * year + rng.below(60 * year)
}
