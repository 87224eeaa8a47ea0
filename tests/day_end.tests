// 24:00, in reading, converting and inferring.

import stamps { Layout, Records, Refusal, Unit, infer, narrow }
import ./helpers { convert_one, fitting, read_one, ruled_out }

const iso = "YYYY-MM-DD hh:mm:ss"
const zoned = "YYYY-MM-DDThh:mm:ss+zz:zz"
const short = "DD/MM/YY hh:mm"

test "24:00 is the midnight that ends its date" {
  cells: List<Str> = ["2024-03-15 24:00:00", "2024-03-16 00:00:00"]
  (offset, value) = each((0, 1_710_547_200), (60, 1_710_543_600))
  layout = Layout(iso, offset_minutes: offset)
  expect layout.read(cells).all() == [value, value]
  expect layout.read_records(Records { bytes: cells.join("\n"), stride: 20 }).all()
    == [value, value]
}

test "the date that 24:00 ends has to exist" {
  cell = each("2023-02-29 24:00:00", "2024-03-00 24:00:00")
  expect read_one(Layout(iso), cell) fails :no_such_day
}

test "any other time in hour 24 is no such hour, in every unit" {
  pattern = "YYYY-MM-DD-hh.mm.ss.ffffff"
  expect read_one(Layout(pattern), "2023-12-31-24.00.00.000000", :microseconds)
    == 1_704_067_200_000_000

  unit = each(Unit.all)
  for time in ["24.00.00.000001", "24.00.01.000000", "24.01.00.000000", "25.00.00.000000"] {
    expect read_one(Layout(pattern), "2023-12-31-{time}", unit) fails :no_such_hour
  }

  for time in ["24:00:00.000000001", "24:00:00.100000000", "24:60:00.000000000"] {
    expect read_one(Layout("hh:mm:ss.fffffffff"), time, unit) fails :no_such_hour
  }
}

test "with no date, 24:00 is a day after 00:00" {
  expect read_one(Layout("hh:mm"), "24:00") == 86_400
  expect convert_one(Layout("hh:mm"), "24:00", Layout("hh:mm")) == "00:00"
  expect convert_one(Layout("hh:mm"), "24:00", Layout(iso)) == "1970-01-02 00:00:00"
}

test "24:00 needs minutes and a 24-hour clock" {
  expect read_one(Layout("YYYYMMDDhh"), "2024031524") fails :no_such_hour
  cell = "{each("24", "00", "13")}:00 {each("AM", "PM")}"
  expect read_one(Layout("hh:mm AM"), cell) fails :no_such_hour
}

test "24:00 converts to the next day, in its own layout or one with no time" {
  cells: List<Str> = ["28/02/23 24:00", "28/02/24 24:00", "31/12/99 24:00"]
  layout = Layout(short, 1970)
  expect layout.convert(cells, layout).all()
    == "01/03/23 00:00\n29/02/24 00:00\n01/01/00 00:00\n".bytes
  expect layout.convert(cells, Layout("YYYY-MM-DD")).all()
    == "2023-03-01\n2024-02-29\n2000-01-01\n".bytes
}

test "24:00 keeps or changes its offset as any row does" {
  (target, expected) = each(
    (zoned, "2024-01-01T00:00:00-01:00"),
    ("YYYY-MM-DDThh:mm:ssZ", "2024-01-01T01:00:00Z"),
    ("MM/DD/YYYY hh:mm AM +zzzz", "01/01/2024 12:00 AM -0100"),
  )
  source = Layout(zoned)
  expect convert_one(source, "2023-12-31T24:00:00-01:00", Layout(target)) == expected
  expect convert_one(source, "2023-12-31T24:00:00+25:00", Layout(target)) fails :no_such_offset
  expect read_one(source, "2023-12-31T24:00:00+25:00") fails :no_such_offset
}

test "24:00 moves between the farthest offsets" {
  pattern = "YYYY-MM-DD hh:mm"
  (west, east) = (Layout(pattern, offset_minutes: -1439), Layout(pattern, offset_minutes: 1439))
  expect convert_one(west, "2024-02-28 24:00", east) == "2024-03-01 23:58"
  expect convert_one(west, "2024-02-28 23:59", east) == "2024-03-01 23:57"
  expect convert_one(east, "2024-02-29 24:00", west) == "2024-02-28 00:02"
}

test "a record at 24:00 is converted to words at another offset, beside refused ones" {
  source = Layout("YY-MM-DD hh:mm", 1970, 60)
  target = Layout("Www DD Mmm YYYY hh:mm AM +zz:zz", offset_minutes: -210)
  bytes = "a,24-02-28 24:00;b,23-02-29 10:00;c,24-03-01 04:30;d,24-03"
  column = source.convert_records(Records { bytes, stride: 17, start: 2 }, target)
  expect column.size() == 4
  expect column.get(0) == "Wed 28 Feb 2024 07:30 PM -03:30"
  expect column.get(1) fails Refusal { row: 1, reason: :no_such_day }
  expect column.get(2) == "Fri 01 Mar 2024 12:00 AM -03:30"
  expect column.get(3) fails Refusal { row: 3, reason: :wrong_width }
}

test "24:00 has the weekday of the date that it ends, until it's converted" {
  pattern = "Www DD Mmm YYYY hh:mm"
  expect read_one(Layout(pattern), "Sun 31 Dec 2023 24:00") == 1_704_067_200
  expect read_one(Layout(pattern), "Mon 31 Dec 2023 24:00") fails :wrong_weekday
  expect convert_one(Layout(pattern), "Sun 31 Dec 2023 24:00", Layout(pattern))
    == "Mon 01 Jan 2024 00:00"
}

test "it's the next day's year that the target has to show" {
  windowed = Layout(short, 1970)
  expect read_one(windowed, "31/12/69 24:00") == 3_155_760_000
  expect convert_one(windowed, "31/12/69 24:00", windowed) fails :year_does_not_fit
  expect convert_one(windowed, "31/12/69 24:00", Layout(iso)) == "2070-01-01 00:00:00"
  expect convert_one(Layout(iso), "1969-12-31 24:00:00", windowed) == "01/01/70 00:00"
  expect read_one(Layout(iso), "9999-12-31 24:00:00") == 253_402_300_800
  expect convert_one(Layout(iso), "9999-12-31 24:00:00", Layout(iso)) fails :year_does_not_fit
  expect convert_one(Layout(zoned), "9999-12-31T24:00:00+01:00", Layout(iso))
    == "9999-12-31 23:00:00"
}

test "the next day's year has to be in the calendar, even for a target with no date" {
  (source, clock) = (Layout(iso), Layout("hh:mm"))
  expect convert_one(source, "9999-12-30 24:00:00", clock) == "00:00"
  expect convert_one(source, "9999-12-31 24:00:00", clock) fails :year_does_not_fit
}

test "the rows around one at 24:00 convert as they would without it" {
  layout = Layout("YY-MM-DD hh:mm:ss.fff+zz:zz", 1970)
  usual = "99-12-31 23:59:59.999-00:00"
  var cells = List<Str>.filled(70, usual), expected = List<Str>.filled(70, usual)
  row = each(0, 31, 32, 69)
  (cells[row], expected[row]) = ("99-12-31 24:00:00.000-00:00", "00-01-01 00:00:00.000-00:00")
  expect layout.convert(cells, layout, "").all() == expected.join("").bytes
}

test "a sample at 24:00 fits, and one that's later in that hour doesn't" {
  samples: List<Str> = ["15/03/2024 23:30", "15/03/2024 24:00"]
  pattern = "DD/MM/YYYY hh:mm"
  expect fitting(infer(samples, 1970)) == [pattern]
  expect each(infer(samples, 1970), narrow([Layout(pattern)], samples)).only().pattern == pattern

  later = samples + ["15/03/2024 24:30"]
  expect ruled_out(infer(later, 1970)).has((pattern, 2, :no_such_hour))
  expect ruled_out(narrow([Layout(pattern)], later)) == [(pattern, 2, :no_such_hour)]
}

test "the end of a year is only taken for hour 24 if zeros for the minutes follow it" {
  expect fitting(infer(["25122024"], 1970)) == ["DDMMYYYY"]
  expect fitting(infer(["251220240030"], 1970)) == ["DDMMYYYYhhmm"]
  expect fitting(infer(["251220240000"], 1970)) == ["DDMMYYYYhhmm", "YYMMDDhhmmss", "DDMMYYhhmmss"]
  expect fitting(infer(["2400"], 1970)) == ["YYYY", "hhmm"]
}
