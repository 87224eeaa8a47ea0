// Times each job on ten million rows, in batches, as an import tool would pass them.

import stamps { Layout, Records, Unit }
import time

const batch_rows = 10_000
const batches = 1000
const rounds = 5

fn main() {
  // The values are spread over the years 1970 to 2064.
  seconds = List.filled_by(batch_rows * batches, row => row * 2_654_435_761 % 3_000_000_000)
  nanoseconds = seconds.map(second => second * 1_000_000_000 + second % 1_000_000_000)
  Console.print("nanoseconds for each row".pad_end(36) + " records   cells   write convert   shift")
  time_layout(Layout("DD/MM/YY", 1970), seconds, :seconds)
  time_layout(Layout("YYYY-MM-DD hh:mm:ss"), seconds, :seconds)
  time_layout(
    Layout("MM/DD/YYYY hh:mm:ss.fff"),
    seconds.map(second => second * 1001),
    :milliseconds,
  )
  time_layout(Layout("YYYY-MM-DDThh:mm:ss.fffffffff+zz:zz"), nanoseconds, :nanoseconds)
  time_layout(Layout("DD-MMM-YY", 1970), seconds, :seconds)
  time_layout(Layout("Www, DD Mmm YYYY hh:mm:ss GMT"), seconds, :seconds)
  time_standard_library(seconds)
  time_inference("DD/MM/YYYY hh:mm:ss", seconds)
  time_inference("Www, DD Mmm YYYY hh:mm:ss GMT", seconds)
}

fn time_layout(layout: Layout, values: [Int], unit: Unit) {
  written = layout.write(values, unit)
  text = written.all()
  cells = (text.utf8() else panic("timestamps are text")).lines()
  stride = layout.width() + 1

  // The first target only needs digits moved, unless the rows have offsets. The second is an hour
  // away.
  same_clock = Layout("YYYY-MM-DDThh:mm:ssZ")
  other_clock = Layout("YYYY-MM-DDThh:mm:ss", offset_minutes: 60)
  timings = [
    best_time(batch => layout.read_records(records(text, stride, batch), unit).all().size),
    best_time(batch => layout.read(cells.chunk(batch, batch_rows), unit).all().size),
    best_time(batch => layout.write(values.chunk(batch, batch_rows), unit).all().size),
    best_time(batch => layout.convert_records(records(text, stride, batch), same_clock).all().size),
    best_time(
      batch => layout.convert_records(records(text, stride, batch), other_clock).all().size
    ),
  ]
  Console.print(layout.pattern.pad_end(36) + timings.join(""))
}

fn time_standard_library(seconds: [Int]) {
  written = Layout("YYYY-MM-DDThh:mm:ssZ").write(seconds)
  cells = (written.all().utf8() else panic("timestamps are text")).lines()
  reading = best_time(batch => {
    cells.chunk(batch, batch_rows).sum(cell => time.Timestamp.parse(cell).to_parts().0)
  })

  Console.print("time.Timestamp.parse, to compare".pad_end(44) + reading)
}

fn time_inference(pattern: Str, seconds: [Int]) {
  written = Layout(pattern).write(seconds)
  cells = (written.all().utf8() else panic("timestamps are text")).lines()
  start = Clock.monotonic()
  layout = stamps.infer(cells, 1970).only()
  Console.print(
    "inferred {layout.pattern} from all {cells.size.with_commas()} in {Clock.monotonic() - start}"
  )
}

fn records(text: [u8], stride: Size, batch: Size) -> Records {
  Records { bytes: text.chunk(batch, batch_rows * stride), stride }
}

// Runs a job on every batch, and returns its best time for a row. Its results are added up and
// checked, and each round starts at another batch, so that the compiler can't drop any work.
fn best_time<E>(job: fn(Size) -> Int fails E) -> Text fails E {
  var best = F64.infinity()
  for round in 0..rounds {
    start = Clock.monotonic()
    var total = 0
    for batch in 0..batches { total += job((batch + round) % batches) }
    best = min(best, (Clock.monotonic() - start).float_seconds())
    if total <= 0 { panic("a job gave nothing") }
  }

  (best * 1e9 / F64(batch_rows * batches)).to_fixed(1).pad_start(8)
}
