import ./tests/helpers { convert_one, read_one, write_one }

const iso = "YYYY-MM-DD hh:mm:ss"
const widest = "YYYY-MM-DDThh:mm:ss.fffffffff+zz:zz"

fn reasons(refused: [Refusal]) -> List<(Int, Reason)> {
  refused.map(refusal => (Int(refusal.row), refusal.reason))
}

test "timestamps are read in any order of fields" {
  expect read_one(Layout(iso), "2024-02-29 12:34:56") == 1_709_210_096
  expect read_one(Layout("ss:mm:hh DD.MM.YYYY"), "56:34:12 29.02.2024") == 1_709_210_096
  expect read_one(Layout("MMDDYYYY"), "02292024") == 1_709_164_800
  expect read_one(Layout("hh:mm"), "12:34") == 45_240
  expect read_one(Layout(iso), "0000-01-01 00:00:00") == -62_167_219_200
  expect read_one(Layout(iso), "9999-12-31 23:59:59") == 253_402_300_799
}

test "impossible dates are refused one by one" {
  column = Layout(iso).read([
    "1970-01-01 00:00:01",
    "2023-02-29 00:00:00",
    "2023-13-01 00:00:00",
    "2023-01-01 24:00:01",
    "2023-01-01 00:60:00",
    "2016-12-31 23:59:60",
    "2023/01/01 00:00:00",
    "",
    "2023-01-01 00:00:000",
    "1970-01-01 00:00:02",
  ])
  expect reasons(column.refusals) == [
    (1, :no_such_day),
    (2, :no_such_month),
    (3, :no_such_hour),
    (4, :no_such_minute),
    (5, :no_such_second),
    (6, :wrong_character),
    (7, :wrong_width),
    (8, :wrong_width),
  ]
  expect column.all_lossy() == [1, 0, 0, 0, 0, 0, 0, 0, 0, 2]
  expect column.get(9) == 2
  expect column.get(2) fails Refusal { row: 2, reason: :no_such_month }
  expect column.all() fails Refusal { row: 1, reason: :no_such_day }
}

test "two-digit years follow the century window" {
  expect Layout("DD/MM/YY") fails OptionError.no_century_window
  expect Layout("YY", 1970).read(["70", "69"]).all() == Layout("YYYY").read(["1970", "2069"]).all()
  expect read_one(Layout("YYMMDD", 1901), "000229") == 951_782_400
  expect read_one(Layout("YYMMDD", 1900), "000229") fails :no_such_day
  expect read_one(Layout("YYYY", 2000), "1970") == 0
}

test "a row's own offset comes before the caller's" {
  expect read_one(Layout("hh:mm", offset_minutes: 90), "02:00") == 1800
  expect read_one(Layout("hh:mmZ"), "02:00Z") == 7200
  expect read_one(Layout("hh:mm+zz:zz", offset_minutes: 90), "02:00-00:30") == 9000
  expect read_one(Layout("hh:mm GMT+zz"), "02:00 GMT+03") == -3600
  expect reasons(Layout("hh+zzzz").read(["00+2400", "00-0060", "00,0000", "00-2359"]).refusals)
    == [(0, :no_such_offset), (1, :no_such_offset), (2, :wrong_character)]
}

test "an offset that a Z in a zone's name would override is refused" {
  expect Layout(
    `YYYY-MM-DD hh:mm \NZ\DT`,
    offset_minutes: 780,
  ) fails OptionError.pattern_is_universal
}

test "a pattern that states universal time takes no offset but 0" {
  (text, offset) =
    each((`hh:mm GMT+\2`, 120), ("hh:mmZ", -60), ("hh:mm UTC", 1), ("hh:mmZ", 60), ("hh:mmZ", 90))
  expect Layout(text, offset_minutes: offset) fails OptionError.pattern_is_universal
  expect Layout(text, offset_minutes: 0) succeeds
}

test "a missing century window is reported before a refused offset" {
  expect Layout("YY-MM-DDZ", offset_minutes: 60) fails OptionError.no_century_window
}

test "a pattern with an offset field takes an offset, even beside GMT" {
  expect write_one(Layout("hh:mm GMT+zz", offset_minutes: 180), 0) == "03:00 GMT+03"
}

test "a zone's name follows the caller's offset once its Z, UTC or GMT is escaped" {
  expect read_one(Layout(`YYYY-MM-DD hh:mm \N\Z\DT`, offset_minutes: 780), "2024-01-02 13:00 NZDT")
    == 1_704_153_600
  expect read_one(Layout(`hh \N\Z\DT`, offset_minutes: 780), "14 NZDT") == 3600
  expect read_one(Layout(`hh \G\MT+\2`, offset_minutes: 120), "03 GMT+2") == 3600
}

test "a fraction is rounded down to the unit" {
  text = "1969-12-31T23:59:59.123456789+00:00"
  expect Unit.all.map(unit => read_one(Layout(widest), text, unit))
    == [-1, -877, -876_544, -876_543_211]
}

test "nanoseconds are read up to the limits of an Int" {
  column = Layout(widest).read(
    [
      "2262-04-11T23:47:16.854775807+00:00", "2262-04-11T23:47:16.854775808+00:00",
      "1677-09-21T00:12:43.145224192+00:00", "1677-09-21T00:12:43.145224191+00:00",
      "2600-01-01T00:00:00.000000000+00:00", "1300-01-01T00:00:00.000000000+00:00",
    ],
    :nanoseconds,
  )
  expect column.all_lossy() == [Int.max_value(), 0, Int.min_value(), 0, 0, 0]
  expect reasons(column.refusals) == [1, 3, 4, 5].map(row => (row, Reason.too_far_for_unit))
}

test "records are read where they lie" {
  layout = Layout("hh:mm")
  expect layout.read_records(Records { bytes: "a,00:01\nb,00:02", stride: 8, start: 2 }).all()
    == [60, 120]
  expect layout.read_records(Records { bytes: "", stride: 8 }).size() == 0
  expect reasons(layout.read_records(Records { bytes: "00:01\n00:", stride: 6 }).refusals)
    == [(1, :wrong_width)]
  expect layout.read_records(Records { bytes: "00:01".repeat(400), stride: 4 }).refusals.size == 500
}

test "values are written with their endings" {
  expect Layout(iso).write([0, 1_709_210_096]).all()
    == "1970-01-01 00:00:00\n2024-02-29 12:34:56\n".bytes
  expect Layout("YYYY年MM月").write([0, -1], ending: "").all() == "1970年01月1969年12月".bytes
  expect Layout(iso).write([]).size() == 0
  expect write_one(Layout(widest), Int.min_value(), :nanoseconds)
    == "1677-09-21T00:12:43.145224192+00:00"
  expect write_one(Layout("hh:mm:ss.f"), -1, :milliseconds) == "23:59:59.9"
}

test "escaped text and text beyond ASCII are written as they stand" {
  layout = Layout(`\年hh\h\\mm分`)
  column = layout.write([3720, Int.max_value()], ending: "。")
  expect column.get(0) == `年01h\02分` and read_one(layout, column.get(0)) == 3720
  expect column.all_lossy() == `年01h\02分。            。`.bytes
}

test "the caller's offset is applied and written" {
  expect write_one(Layout("YYYY-MM-DD hh:mm+zz:zz", offset_minutes: -210), 0)
    == "1969-12-31 20:30-03:30"
  expect write_one(Layout("hh:mm", offset_minutes: 60), 0) == "01:00"
  expect write_one(Layout("hh:mmZ"), 0) == "00:00Z"
  expect Layout("hh+zz", offset_minutes: 330) fails OptionError.offset_needs_minutes
}

test "a year that would read back as another is refused" {
  end_of_2069 = 3_155_759_999
  column = Layout("YY-MM-DD", 1970).write([-1, 0, end_of_2069, end_of_2069 + 1], ending: ";")
  expect column.all_lossy() == "        ;70-01-01;69-12-31;        ;".bytes
  expect reasons(column.refusals) == [(0, :year_does_not_fit), (3, :year_does_not_fit)]
  expect column.all() fails Refusal { row: 0, .. }

  far = each(Int.min_value(), -62_167_219_201, 253_402_300_800, Int.max_value())
  expect write_one(Layout(iso), far) fails :year_does_not_fit
}

test "a layout with no date still writes only the years 0000 to 9999" {
  clock = Layout("hh:mm")
  expect write_one(clock, 253_402_300_799) == "23:59"
  expect write_one(clock, -62_167_219_200) == "00:00"
  expect write_one(clock, each(253_402_300_800, -62_167_219_201)) fails :year_does_not_fit
}

test "converting moves the digits, and refuses impossible dates" {
  column =
    Layout("DD/MM/YY", 1950).convert(["31/12/49", "31/11/49", "01/01/50"], Layout("YYYY-MM-DD"))
  expect column.all_lossy() == "2049-12-31\n          \n1950-01-01\n".bytes
  expect reasons(column.refusals) == [(1, :no_such_day)]
}

test "converting never moves a year to another century" {
  column = Layout("YY", 1950).convert(["69", "70"], Layout("YY", 1970))
  expect reasons(column.refusals) == [(0, :year_does_not_fit)] and column.get(1) == "70"
  expect convert_one(
    Layout("YYYY-MM-DD hh+zz"),
    "1970-01-01 00+01",
    Layout("YY", 1970),
  ) fails :year_does_not_fit
}

test "a row keeps its offset if there's room for it, and is otherwise moved" {
  source = Layout("YYYY-MM-DD hh:mm+zz:zz")
  text = "2024-03-01 02:00+05:30"
  expect convert_one(source, text, Layout("YYYYMMDDhhmm+zzzz")) == "202403010200+0530"
  expect convert_one(source, text, Layout("YYYYMMDDhhmm+zz")) == "202402292030+00"
  expect convert_one(source, text, Layout("YYYYMMDDhhmmZ")) == "202402292030Z"
  expect convert_one(Layout("hh", offset_minutes: 60), "12", Layout("hh+zz", offset_minutes: -60))
    == "10-01"
}

test "a date with no time is midnight at its offset, so converting can change the day" {
  source = Layout("YYYY-MM-DD", offset_minutes: 60)
  expect convert_one(source, "2024-01-02", Layout("YYYY-MM-DD")) == "2024-01-01"
  expect convert_one(source, "2024-01-02", Layout("DD/MM/YYYY", offset_minutes: 60)) == "02/01/2024"
}

test "what's written reads back as the same instant" (value: Int, offset: Offset) {
  layout = Layout(widest, offset_minutes: offset)
  text = write_one(layout, value, :nanoseconds)
  expect read_one(layout, text, :nanoseconds) == value

  other = Layout("fffffffff ss mm hh DD MM YYYY", offset_minutes: -offset)
  expect read_one(other, convert_one(layout, text, other), :nanoseconds) == value
}

test "a column that's done in parts numbers its refusals from its own start" {
  layout = Layout("YYYYMMDD")
  var cells = List<Str>.filled(sharing.least_shared_rows + 1, "19700102")
  (cells[511], cells[512], cells[4096]) = ("", "19700230", "1970010x")
  expected: List<(Int, Reason)> = [
    (511, :wrong_width),
    (512, :no_such_day),
    (4096, :wrong_character),
  ]

  column = layout.read(cells)
  expect reasons(column.refusals) == expected
  expect column.all_lossy() == cells.map(cell => if cell == cells[0] { 86_400 } else { 0 })

  converted = layout.convert(cells, Layout("YY/MM", 1970), ";")
  expect reasons(converted.refusals) == expected
  expect converted.all_lossy().utf8_lossy()
    == cells.map(cell => if cell == cells[0] { "70/01;" } else { "     ;" }).join("")
}

test "failures explain themselves" {
  expect "{PatternError.unknown_symbol(3)}" == "the pattern has an unknown symbol at byte 3"
  expect "{PatternError.missing_field(:day)}" == "the pattern has no day"
  expect "{OptionError.no_century_window}" == "a two-digit year needs a century_window"
  expect "{OptionError.pattern_is_universal}"
    == "the pattern states universal time, so offset_minutes has to be 0; "
      + "if its Z, UTC or GMT belongs to another zone's name, escape each letter with a backslash"
  expect "{Refusal { row: 2, reason: :no_such_hour }}" == "row 2 is refused: there's no such hour"
  expect "{Refusal { row: 0, reason: :wrong_weekday }}"
    == "row 0 is refused: the date falls on another weekday"
  expect "{Undecided.ambiguous(["MM/YY", "YY/MM"])}"
    == "several layouts fit every sample: MM/YY or YY/MM"

  near_misses: List<RuledOut> = [
    RuledOut { pattern: "DD/MM/YY", refusal: Refusal { row: 31, reason: :no_such_day } },
    RuledOut { pattern: "MM/DD/YY", refusal: Refusal { row: 4, reason: :no_such_month } },
  ]
  expect "{Undecided.doubtful("YY/MM/DD", near_misses)}"
    == "only YY/MM/DD fits every sample, but nearly all fit "
      + "DD/MM/YY (row 31 is refused: the month has no such day) or "
      + "MM/DD/YY (row 4 is refused: there's no such month)"
}
