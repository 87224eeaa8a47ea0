// Which of the layouts that are tried fit the samples, and which row rules each other one out.

import stamps { Layout, Reason, infer, narrow }
import ./helpers { dates, doubt, fitting, ruled_out, swapped, times, write_one }
import ./plain { Format }

test "day-first and month-first are both reported while both fit" {
  inference = infer(["01/02/2024", "12/11/2024"], 1970)
  expect fitting(inference) == ["DD/MM/YYYY", "MM/DD/YYYY"] and inference.ruled_out.is_empty()
  expect inference.only() fails :ambiguous(_)
}

test "the row that rules a layout out is named" {
  var samples = List<Str>.filled(1000, "01/02/2024")
  row = each(0, 255, 256, 999)
  samples[row] = "13/02/2024"
  inference = infer(samples, 1970)
  expect doubt(inference) == ("DD/MM/YYYY", [("MM/DD/YYYY", row, :no_such_month)])
  expect ruled_out(inference) == [("MM/DD/YYYY", row, :no_such_month)]
}

test "a bad sample is found at either end of every batch" {
  // Samples are read in batches of 32, 1,024, and then 32,768 at a time.
  row = each(31, 32, 1055, 1056, 33_823, 33_824, 66_591, 66_592)
  var samples = List<Str>.filled(row + each(1, 40), "01/02/2024")
  samples[row] = "13/02/2024"
  inference = narrow([Layout("DD/MM/YYYY"), Layout("MM/DD/YYYY")], samples)
  expect fitting(inference) == ["DD/MM/YYYY"]
  expect ruled_out(inference) == [("MM/DD/YYYY", row, :no_such_month)]
}

test "a row of another shape rules everything out, wherever it is" {
  inference = infer(["10:20", "13/02/2024", "n/a"], 1970)
  expect inference.only() fails :no_layout_fits
  expect ruled_out(inference) == [
    ("hh:mm", 1, :wrong_width),
    ("DD/MM/YYYY", 0, :wrong_width),
    ("MM/DD/YYYY", 0, :wrong_width),
  ]
}

test "with no samples there's nothing to propose, and nothing to rule out" {
  expect infer([], 1970).only() fails :no_layout_fits
  expect fitting(narrow([Layout("hh")], [])) == ["hh"]
}

test "the caller's window and offset go to the layouts" {
  expect fitting(infer(["29/02/00"], 1950)) == ["DD/MM/YY"]
  expect fitting(infer(["29/02/00"], 1900)) == []
  expect infer(["10:00"], 1970, 330).only().read(["10:00"]).all() == [16_200]
  expect infer(["10:00+01", "10:00-01"], 1970, 330).only().read(["10:00+01"]).all() == [32_400]
}

test "samples that say Z, UTC or GMT are universal, whatever offset infer is given" {
  (sample, seconds) = each(
    ("2024-03-25T10:20:30Z", 1_711_362_030),
    ("2024-03-25 10:20:30 UTC", 1_711_362_030),
    ("2024-03-25 10:20:30 GMT", 1_711_362_030),
    (`2024-03-25 10:20:30\Z`, 1_711_362_030),
    ("2024-03-25T10:20:30", 1_711_358_430),
  )
  expect infer([sample], 1970, 60).only().read([sample]).all() == [seconds]
}

test "infer gives its offset only to a layout whose rows state none" {
  (sample, written) = each(
    ("2024-03-25T10:00+01:00", "1970-01-01T00:00+00:00"),
    ("2024-03-25T10:00Z", "1970-01-01T00:00Z"),
    ("2024-03-25T10:00", "1970-01-01T05:30"),
  )
  expect write_one(infer([sample], 1970, 330).only(), 0) == written
}

test "a caller's own layouts can be narrowed" {
  inference = narrow([Layout("YYYY年MM月DD日"), Layout("YYYY年DD月MM日")], ["2024年01月31日"])
  expect fitting(inference) == ["YYYY年MM月DD日"]
  expect ruled_out(inference) == [("YYYY年DD月MM日", 0, :no_such_month)]
}

fn samples_of(pattern: Str, seconds: [u32]) -> List<Text> {
  format = Format { pattern, offset_minutes: -300 }
  seconds.map(second => plain.write(format, 86_400 + Int(second) % 3_000_000_000, 1))
}

fn plainly_refused(pattern: Str, samples: [Text]) -> (Int, Reason)? {
  for row, sample in samples {
    _ = plain.parse(Format { pattern }, sample) catch reason { return (row, reason) }
  }

  none
}

test "the true layout is found, and every verdict is the plain parser's" (
  date: u8,
  time: u8,
  first: u32,
  others: List<u32>,
) {
  pattern = dates[date % dates.size] + times[time % times.size]
  samples = samples_of(pattern, [first] + others)
  inference = infer(samples.map(sample => sample[..]), 1970)
  expect fitting(inference).has(pattern)
  for each in fitting(inference) { expect plainly_refused(each, samples) is none }
  for (each, row, reason) in ruled_out(inference) {
    expect plainly_refused(each, samples) == (row, reason)
  }

  // The other order of day and month is reported exactly when it fits too.
  other = swapped(pattern)
  expect fitting(inference).has(other) == (plainly_refused(other, samples) is none)
}

test "an inferred layout gives the plain parser's integer, with the caller's window and offset" {
  format = Format { pattern: each(dates) + each(times), century_window: 1880, offset_minutes: 330 }
  sample = plain.write(Format { ..format, offset_minutes: -300 }, -2_000_000_000, 1)
  found = infer([sample], 1880, 330).fits.filter(layout => layout.pattern == format.pattern)

  is_universal = format.pattern.ends_with("Z") or format.pattern.ends_with("UTC")
  offset_minutes = if is_universal { 0 } else { 330 }
  expected = plain.read(Format { ..format, offset_minutes }, sample, 1)
  expect found.map(layout => layout.read([sample]).get(0)) == [expected]
}

test "enough varied samples leave only the true layout" {
  pattern = each(dates) + each(times)
  samples = samples_of(pattern, List.filled_by(100, row => u32(row * 29_876_543)))
  expect fitting(infer(samples.map(sample => sample[..]), 1970)) == [pattern]
}
