// Runs layouts with words as a built program, on this processor's vector instructions.

import stamps { Layout, Records }
import time
import ./plain
import ./trials { check, check_proposals }

fn main() {
  // These seeds follow those of built.stet. In both, half the layouts may have words.
  trials.try_many(3000)
  try_every_weekday()
  try_every_name()
  try_odd_samples()
}

// Compares a time on every date with the standard library's HTTP dates, and with the same time in
// digits. Then it gives each date another weekday.
fn try_every_weekday() {
  http = Layout("Www, DD Mmm YYYY hh:mm:ss GMT")
  (clock, digits) = (Layout("WWW DD-MMM-YYYY hh:mm:ss am"), Layout("YYYYMMDDhhmmss"))
  values = List.filled_by(3_652_425, day => (day - 719_528) * 86_400 + day * 7919 % 86_400)
  known = values.map(value => time.format_http(Moment.from_seconds(value)))
  cells = known.map(cell => cell[..])
  check(http.write(values, ending: "").all() == known.join("").bytes, "writing weekdays")
  check(http.read(cells).all() == values, "reading weekdays")
  check(http.convert(cells, digits).all() == digits.write(values).all(), "converting to digits")

  converted = http.convert(cells, clock, "")
  records = Records { bytes: converted.all(), stride: clock.width() }
  check(clock.read_records(records).all() == values, "reading a 12-hour clock back")

  wrong = List.filled_by(known.size, row => {
    known[(row + 1 + row % 6) % known.size][..3] + known[row][3..]
  })

  refused = http.read(wrong.map(cell => cell[..])).refusals
  check(refused.count(each => each.reason is :wrong_weekday) == known.size, "refusing weekdays")
}

// Puts every three bytes from '@' to '{' in the place of a month, and of a weekday.
fn try_every_name() {
  for (pattern, rest) in [("MmmYYYY", "2024"), ("WwwYYYYMMDD", "20240229")] {
    rows = List.filled_by(60 * 60 * 60, at => {
      concat([['@' + u8(at / 3600), '@' + u8(at / 60 % 60), '@' + u8(at % 60)], rest])
    })

    bytes = rows.flat_map(row => row)
    column = Layout(pattern).read_records(Records { bytes, stride: pattern.size })
    for at, row in rows {
      found = plain.outcome(() => column.get(at) catch refusal { fail refusal.reason })
      expected = plain.outcome(() => plain.read(plain.Format { pattern }, row, 1))
      check(found == expected, "reading {row.utf8_lossy()}")
    }
  }
}

// `infer` would panic if it proposed a pattern that isn't one. So this puts awkward texts and words
// in every two places of some samples.
fn try_odd_samples() {
  texts = ["", " ", "+", "-", ":", `\`, "T", "GMT", "Mar", " may ", "SUN", "pm", " AM ", "01"]
  samples = [
    "01 02 2003",
    "01Mar02",
    "Mar 01 02:03:04 +0506 2007",
    "Mon 01/02/03 04:05",
    "01:02 PM Mar 03 04",
  ]
  for usual in samples {
    for second in 0..=usual.size {
      for first in 0..=second {
        for choice in 0..texts.size.pow(2) {
          (early, late) = (texts[choice / texts.size], texts[choice % texts.size])
          check_proposals("{usual[..first]}{early}{usual[first..second]}{late}{usual[second..]}")
        }
      }
    }
  }
}
