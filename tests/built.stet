// Runs the package as a built program, on this processor's vector instructions.

import stamps { Layout, Records, Unit }
import time
import ./plain
import ./trials { check, check_proposals }

fn main() {
  for first_seed in [0, 3000] { trials.try_many(first_seed) }
  try_every_date()
  try_every_midnight()
  try_every_day_end()
  try_every_weekday()
  try_every_name()
  try_every_bad_sample()
  try_odd_samples()
  try_odd_words()
}

// Reads one column of 4.6 million rows: every year, with months 0 to 13 and days 0 to 32.
fn try_every_date() {
  var text = "", valid_text = "", values = List<Int>(), impossible_rows = List<Int>()
  for year in 0..=9999 {
    for month in 0..=13 {
      for day in 0..=32 {
        line = "{day.zero_pad(2)}.{month.zero_pad(2)}.{year.zero_pad(4)}\n"
        text.add(line)
        if time.Date.of(year, month, day) is some(date) {
          valid_text.add(line)
          values.push(date.day_number() * 86_400)
        } else {
          impossible_rows.push(values.size + impossible_rows.size)
        }
      }
    }
  }

  layout = Layout("DD.MM.YYYY")
  column = layout.read_records(Records { bytes: text, stride: 11 })
  check(column.refusals.map(refusal => Int(refusal.row)) == impossible_rows, "refusing dates")
  check(layout.read(valid_text.lines()).all() == values, "reading dates")
  check(layout.write(values).all() == valid_text.bytes, "writing dates")
}

// Writes the instants on both sides of every midnight, and moves them across it by converting.
fn try_every_midnight() {
  (first_day, last_day) = (-719_528, 2_932_896)
  pattern = "YYYYMMDDhhmmssffffff"
  universal = Layout(pattern)
  (east, west) = (Layout(pattern, offset_minutes: 1439), Layout(pattern, offset_minutes: -1439))
  for unit in [Unit.seconds, Unit.milliseconds, Unit.microseconds] {
    for start in first_day + 1..last_day + 1 by 50_000 {
      values = List.filled_by(2 * min(50_000, last_day + 1 - start), at => {
        (start + at / 2) * 86_400 * Int(unit.per_second) - at % 2
      })

      written = universal.write(values, unit)
      back = universal.read_records(Records { bytes: written.all(), stride: 21 }, unit)
      check(back.all() == values, "writing midnights")

      (eastern, western) = (east.write(values, unit), west.write(values, unit))
      to_west = east.convert_records(Records { bytes: eastern.all(), stride: 21 }, west)
      to_east = west.convert_records(Records { bytes: western.all(), stride: 21 }, east)
      check(to_west.all() == western.all() and to_east.all() == eastern.all(), "moving midnights")
    }
  }
}

// Reads and converts 24:00 on every date but the last, and compares it with the next day's 00:00.
fn try_every_day_end() {
  layout = Layout("YYYY-MM-DD hh:mm+zz:zz", offset_minutes: 330)
  days = List.filled_by(3_652_425, day => (day - 719_528) * 86_400 - 330 * 60)
  text = layout.write(days[..days.size - 1]).all().utf8_lossy().replace(" 00:", " 24:")
  next = layout.write(days[1..])
  (ends, starts) = (Records { bytes: text, stride: 23 }, Records { bytes: next.all(), stride: 23 })
  check(layout.read_records(ends).all() == days[1..], "reading 24:00")
  for target in [layout, Layout("Www DD Mmm YYYY hh:mm AM +zzzz"), Layout("YYYYMMDDhhmmZ")] {
    check(
      layout.convert_records(ends, target).all() == layout.convert_records(starts, target).all(),
      "converting 24:00 to {target.pattern}",
    )
  }
}

// Compares a time on every date with the standard library's HTTP dates, and with the same time in
// digits. Then it gives each date another weekday.
fn try_every_weekday() {
  http = Layout("Www, DD Mmm YYYY hh:mm:ss GMT")
  (clock, digits) = (Layout("WWW DD-MMM-YYYY hh:mm:ss am"), Layout("YYYYMMDDhhmmss"))
  values = List.filled_by(3_652_425, day => (day - 719_528) * 86_400 + day * 7919 % 86_400)
  known = values.map(value => time.format_http(Moment.from_seconds(value)))
  cells = known.map(cell => cell[..])
  check(http.write(values, ending: "").all() == known.join("").bytes, "writing weekdays")
  check(http.read(cells).all() == values, "reading weekdays")
  check(http.convert(cells, digits).all() == digits.write(values).all(), "converting to digits")

  converted = http.convert(cells, clock, "")
  records = Records { bytes: converted.all(), stride: clock.width() }
  check(clock.read_records(records).all() == values, "reading a 12-hour clock back")

  wrong = List.filled_by(known.size, row => {
    known[(row + 1 + row % 6) % known.size][..3] + known[row][3..]
  })

  refused = http.read(wrong.map(cell => cell[..])).refusals
  check(refused.count(each => each.reason is :wrong_weekday) == known.size, "refusing weekdays")
}

// Puts every three bytes from '@' to '{' in the place of a month, and of a weekday.
fn try_every_name() {
  for (pattern, rest) in [("MmmYYYY", "2024"), ("WwwYYYYMMDD", "20240229")] {
    rows = List.filled_by(60 * 60 * 60, at => {
      concat([['@' + u8(at / 3600), '@' + u8(at / 60 % 60), '@' + u8(at % 60)], rest])
    })

    bytes = rows.flat_map(row => row)
    column = Layout(pattern).read_records(Records { bytes, stride: pattern.size })
    for at, row in rows {
      found = plain.outcome(() => column.get(at) catch refusal { fail refusal.reason })
      expected = plain.outcome(() => plain.read(plain.Format { pattern }, row, 1))
      check(found == expected, "reading {row.utf8_lossy()}")
    }
  }
}

// Puts the one sample that rules month-first out in each of the first 2,000 rows in turn, and then
// around each multiple of 1,024 rows that follows the first batch.
fn try_every_bad_sample() {
  var samples = List<Str>.filled(140_000, "01/02/2024")
  for row in 0..samples.size {
    if row >= 2000 and not (30 <= row % 1024 <= 34) { continue }

    samples[row] = "13/02/2024"
    given = samples.first_items(row + 1 + row % 100)
    inference = stamps.infer(given, 1970)
    check(inference.fits.map(layout => layout.pattern) == ["DD/MM/YYYY"], "inferring")
    is_right = (inference.only().pattern == "DD/MM/YYYY" and given.size < 20) catch error {
      error == :doubtful("DD/MM/YYYY", inference.ruled_out) and given.size >= 20
    }

    check(is_right, "doubting")
    check(inference.ruled_out.map(each => Int(each.refusal.row)) == [row], "ruling out")
    samples[row] = "01/02/2024"
  }
}

// `infer` would panic if it proposed a pattern that isn't one. So this puts each of some awkward
// texts in each gap of some samples, three gaps at a time. What's proposed has to have the
// sample's own shape.
fn try_odd_samples() {
  texts = ["", " ", "+", "-", ":", ".", `\`, "T", "Z", "GMT", "UTC+", `\-`]
  groups = ["01", "02", "03", "04", "05", "06", "07", "08"]
  for count in 2..=groups.size {
    for usual in ["", ":", "-"] {
      for first in 0..count - 1 {
        for choice in 0..texts.size.pow(3) {
          var gaps = List<Str>.filled(count + 1, usual), sample = ""
          (gaps[0], gaps[count]) = ("", "")
          for at in 0..3 {
            gaps[first + at] = texts[choice / texts.size.pow(at) % texts.size]
          }

          for at, gap in gaps {
            sample.add(gap + (if at < count { groups[at] } else { "" }))
          }

          check_proposals(sample)
        }
      }
    }
  }
}

// The same, with awkward texts and words in every two places of some samples.
fn try_odd_words() {
  texts = ["", " ", "+", "-", ":", `\`, "T", "GMT", "Mar", " may ", "SUN", "pm", " AM ", "01"]
  samples = [
    "01 02 2003",
    "01Mar02",
    "Mar 01 02:03:04 +0506 2007",
    "Mon 01/02/03 04:05",
    "01:02 PM Mar 03 04",
  ]
  for usual in samples {
    for second in 0..=usual.size {
      for first in 0..=second {
        for choice in 0..texts.size.pow(2) {
          (early, late) = (texts[choice / texts.size], texts[choice % texts.size])
          check_proposals("{usual[..first]}{early}{usual[first..second]}{late}{usual[second..]}")
        }
      }
    }
  }
}
