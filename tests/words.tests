import stamps { Layout, Reason, Records }
import ./plain { Outcome }

const access_log = "DD/Mmm/YYYY:hh:mm:ss +zzzz"

fn read(pattern: Str, cell: Str, century_window: stamps.CenturyWindow = 1970) -> Outcome<Int> {
  column = Layout(pattern, century_window).read([cell])
  :accepted(column.get(0) catch refusal { return :refused(refusal.reason) })
}

fn write(pattern: Str, value: Int) -> Text { Layout(pattern, 1970).write([value]).get(0) }

test "a month name is read in any capitals" {
  month = each("Oct", "oCT", "OCT", "oct")
  expect read(access_log, "10/{month}/2000:13:55:36 -0700") == :accepted(971_211_336)
  expect read("DD-MMM-YY", "01-{month}-70") == :accepted(273 * 86_400)
}

test "a bad month name is refused for what's wrong with it" {
  expect read(access_log, "10/Okt/2000:13:55:36 -0700") == :refused(:no_such_month)
  expect read(access_log, "10/0ct/2000:13:55:36 -0700") == :refused(:wrong_character)
  expect read(access_log, "31/Sep/2000:13:55:36 -0700") == :refused(:no_such_day)
  expect read(access_log, "10/Ökt/2000:13:55:36 -070") == :refused(:wrong_character)
}

test "a month name is written in its symbol's capitals" {
  expect write("DD Mmm YYYY", -1) == "31 Dec 1969"
  expect write("DD-MMM-YY", 0) == "01-JAN-70"
}

test "a month and then a minute aren't taken for a month name" {
  expect read("YYYYMMmmDDhh", "202403302510") == :accepted(1_711_362_600)
  expect read(each("YYYYMmmmmDDhh", "YYYYMMMmmDDhh"), "2024Mar302510") == :accepted(1_711_362_600)
}

test "with AM or PM, the hours run from 01 to 12" {
  expect read("hh:mm AM", "12:00 AM") == :accepted(0)
  expect read("hh:mm AM", "12:30 pm") == :accepted(45_000)
  expect read("hh:mm AM", "11:59 PM") == :accepted(86_340)
  expect read("hh:mm AM", each("00:30 AM", "13:00 PM")) == :refused(:no_such_hour)
  expect read("hh:mm AM", each("01:00 XM", "01:00 AN", "13:00 XM")) == :refused(:wrong_character)
}

test "midnight is written as 12 AM, and noon as 12 PM" {
  expect [0, 3600, 43_199, 43_200, 46_800, -1].map(value => write("hh:mm AM", value))
    == ["12:00 AM", "01:00 AM", "11:59 AM", "12:00 PM", "01:00 PM", "11:59 PM"]
  expect write("amhh", 43_200) == "pm12"
}

// Compares each of the 256 bytes, in each of a timestamp's columns, with the plain version.
fn try_every_byte(pattern: Str, sample: Str) {
  var rows = List<List<u8>>()
  for column in 0..sample.size {
    for byte in 0..256 {
      var row = copy sample.bytes
      row[column] = u8(byte)
      rows.push(row)
    }
  }

  bytes = rows.flat_map(row => row)
  found = Layout(pattern, 1970).read_records(Records { bytes, stride: sample.size })
  for at, row in rows {
    expect (row, plain.outcome(() => found.get(at) catch refusal { fail refusal.reason }))
      == (row, plain.outcome(() => plain.read(plain.Format { pattern }, row, 1)))
  }
}

test "a word's columns accept only its own letters" {
  try_every_byte(each("MmmYY", "MMMYY"), "Jun24")
  try_every_byte(each("hhAM", "hham"), each("10Am", "02pM"))
}
