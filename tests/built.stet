// Runs the package as a built program, on this processor's vector instructions.

import stamps { Layout, Records, Unit }
import time
import ./trials { check, check_proposals }

fn main() {
  trials.try_many(0)
  try_every_date()
  try_every_midnight()
  try_every_day_end()
  try_every_bad_sample()
  try_odd_samples()
}

// Reads one column of 4.6 million rows: every year, with months 0 to 13 and days 0 to 32.
fn try_every_date() {
  var text = "", valid_text = "", values = List<Int>(), impossible_rows = List<Int>()
  for year in 0..=9999 {
    for month in 0..=13 {
      for day in 0..=32 {
        line = "{day.zero_pad(2)}.{month.zero_pad(2)}.{year.zero_pad(4)}\n"
        text.add(line)
        if time.Date.of(year, month, day) is some(date) {
          valid_text.add(line)
          values.push(date.day_number() * 86_400)
        } else {
          impossible_rows.push(values.size + impossible_rows.size)
        }
      }
    }
  }

  layout = Layout("DD.MM.YYYY")
  column = layout.read_records(Records { bytes: text, stride: 11 })
  check(column.refusals.map(refusal => Int(refusal.row)) == impossible_rows, "refusing dates")
  check(layout.read(valid_text.lines()).all() == values, "reading dates")
  check(layout.write(values).all() == valid_text.bytes, "writing dates")
}

// Writes the instants on both sides of every midnight, and moves them across it by converting.
fn try_every_midnight() {
  (first_day, last_day) = (-719_528, 2_932_896)
  pattern = "YYYYMMDDhhmmssffffff"
  universal = Layout(pattern)
  (east, west) = (Layout(pattern, offset_minutes: 1439), Layout(pattern, offset_minutes: -1439))
  for unit in [Unit.seconds, Unit.milliseconds, Unit.microseconds] {
    for start in first_day + 1..last_day + 1 by 50_000 {
      values = List.filled_by(2 * min(50_000, last_day + 1 - start), at => {
        (start + at / 2) * 86_400 * Int(unit.per_second) - at % 2
      })

      written = universal.write(values, unit)
      back = universal.read_records(Records { bytes: written.all(), stride: 21 }, unit)
      check(back.all() == values, "writing midnights")

      (eastern, western) = (east.write(values, unit), west.write(values, unit))
      to_west = east.convert_records(Records { bytes: eastern.all(), stride: 21 }, west)
      to_east = west.convert_records(Records { bytes: western.all(), stride: 21 }, east)
      check(to_west.all() == western.all() and to_east.all() == eastern.all(), "moving midnights")
    }
  }
}

// Reads and converts 24:00 on every date but the last, and compares it with the next day's 00:00.
fn try_every_day_end() {
  layout = Layout("YYYY-MM-DD hh:mm+zz:zz", offset_minutes: 330)
  days = List.filled_by(3_652_425, day => (day - 719_528) * 86_400 - 330 * 60)
  text = layout.write(days[..days.size - 1]).all().utf8_lossy().replace(" 00:", " 24:")
  next = layout.write(days[1..])
  (ends, starts) = (Records { bytes: text, stride: 23 }, Records { bytes: next.all(), stride: 23 })
  check(layout.read_records(ends).all() == days[1..], "reading 24:00")
  for target in [layout, Layout("Www DD Mmm YYYY hh:mm AM +zzzz"), Layout("YYYYMMDDhhmmZ")] {
    check(
      layout.convert_records(ends, target).all() == layout.convert_records(starts, target).all(),
      "converting 24:00 to {target.pattern}",
    )
  }
}

// Puts the one sample that rules month-first out in each of the first 2,000 rows in turn, and then
// around each multiple of 1,024 rows that follows the first batch.
fn try_every_bad_sample() {
  var samples = List<Str>.filled(140_000, "01/02/2024")
  for row in 0..samples.size {
    if row >= 2000 and not (30 <= row % 1024 <= 34) { continue }

    samples[row] = "13/02/2024"
    given = samples.first_items(row + 1 + row % 100)
    inference = stamps.infer(given, 1970)
    check(inference.fits.map(layout => layout.pattern) == ["DD/MM/YYYY"], "inferring")
    is_right = (inference.only().pattern == "DD/MM/YYYY" and given.size < 20) catch error {
      error == :doubtful("DD/MM/YYYY", inference.ruled_out) and given.size >= 20
    }

    check(is_right, "doubting")
    check(inference.ruled_out.map(each => Int(each.refusal.row)) == [row], "ruling out")
    samples[row] = "01/02/2024"
  }
}

// `infer` would panic if it proposed a pattern that isn't one. So this puts each of some awkward
// texts in each gap of some samples, three gaps at a time. What's proposed has to have the
// sample's own shape.
fn try_odd_samples() {
  texts = ["", " ", "+", "-", ":", ".", `\`, "T", "Z", "GMT", "UTC+", `\-`]
  groups = ["01", "02", "03", "04", "05", "06", "07", "08"]
  for count in 2..=groups.size {
    for usual in ["", ":", "-"] {
      for first in 0..count - 1 {
        for choice in 0..texts.size.pow(3) {
          var gaps = List<Str>.filled(count + 1, usual), sample = ""
          (gaps[0], gaps[count]) = ("", "")
          for at in 0..3 {
            gaps[first + at] = texts[choice / texts.size.pow(at) % texts.size]
          }

          for at, gap in gaps {
            sample.add(gap + (if at < count { groups[at] } else { "" }))
          }

          check_proposals(sample)
        }
      }
    }
  }
}
