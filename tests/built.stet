// Runs the package as a built program, on this processor's vector instructions.

import stamps { Layout, Records }
import time
import ./trials

fn main() {
  for seed in 0..3000 {
    trials.try_reading(seed)
    trials.try_writing(seed)
    trials.try_converting(seed)
  }

  try_every_date()
}

// Reads one column of 4.6 million rows: every year, with months 0 to 13 and days 0 to 32.
fn try_every_date() {
  var text = "", valid_text = "", values = List<Int>(), impossible_rows = List<Int>()
  for year in 0..=9999 {
    for month in 0..=13 {
      for day in 0..=32 {
        line = "{day.zero_pad(2)}.{month.zero_pad(2)}.{year.zero_pad(4)}\n"
        text.add(line)
        if time.Date.of(year, month, day) is some(date) {
          valid_text.add(line)
          values.push(date.day_number() * 86_400)
        } else {
          impossible_rows.push(values.size + impossible_rows.size)
        }
      }
    }
  }

  layout = Layout("DD.MM.YYYY")
  column = layout.read_records(Records { bytes: text, stride: 11 })
  check(column.refusals.map(refusal => Int(refusal.row)) == impossible_rows, "refusing dates")
  check(layout.read(valid_text.lines()).all() == values, "reading dates")
  check(layout.write(values).all() == valid_text.bytes, "writing dates")
}

fn check(holds: Bool, job: Str) {
  if not holds {
    fail trials.Disagreement { details: "{job} disagrees with the standard library" }
  }
}
