// Compares the package with the plain version, on random layouts and rows. Both trials.tests and
// built.stet run these, since only a built program uses the processor's vector instructions.

import random { Rng }
import stamps { IntColumn, Layout, Records, Refusal, TextColumn, Unit }
import time
import ./plain { Format, Outcome }

pub data Disagreement { details: Text }

Disagreement is Shown {
  fn text(self) -> Text { @details }
}

// Runs each trial on 3,000 seeds, from `first` on.
pub fn try_many(first: Int) {
  for seed in first..first + 3000 {
    try_reading(seed)
    try_writing(seed)
    try_converting(seed)
    try_odd_records(seed)
  }

  // These are large enough to be shared among the cores.
  for at in 0..200 {
    seed = first + at
    extra_rows = if at % 2 == 0 { 4096 } else { 50 * at }
    try_reading(seed, extra_rows)
    try_writing(seed, extra_rows)
    try_converting(seed, extra_rows)
    try_odd_records(seed, extra_rows)
  }
}

pub fn try_reading(seed: Int, extra_rows: Size = 0) {
  var rng = random.new(u64.wrap(seed))
  format = any_format(edit rng)
  layout = compile(format)
  unit = one_of(edit rng, Unit.all)
  rows = any_rows(edit rng, format, extra_rows)
  column = layout.read(rows.map(row => row[..]), unit)
  expected = rows.map(row => plain.outcome(() => plain.read(format, row, unit.per_second)))
  compare_ints("reading {format}", column, expected)

  packed = pack(edit rng, rows, layout.width())
  in_place = layout.read_records(packed.records(), unit)
  compare_ints("reading records of {format}", in_place, packed.kept(expected))
}

pub fn try_writing(seed: Int, extra_rows: Size = 0) {
  var rng = random.new(u64.wrap(seed))
  format = any_format(edit rng)
  unit = one_of(edit rng, Unit.all)
  values = List.filled_by(
    any_count(edit rng) + extra_rows,
    _ => any_value(edit rng, format, unit.per_second),
  )
  ending = one_of(edit rng, ["", "\n", "\r\n", "。", " and then a long ending\n"])
  expected = values.map(value => plain.outcome(() => plain.write(format, value, unit.per_second)))
  compare_text(
    "writing {format}",
    compile(format).write(values, unit, ending),
    expected,
    format,
    ending,
  )
}

pub fn try_converting(seed: Int, extra_rows: Size = 0) {
  var rng = random.new(u64.wrap(seed))
  source = any_format(edit rng)
  var target = any_format(edit rng)
  if rng.below(2) == 0 and source.offset_minutes % 60 == 0 and not is_universal(target.pattern) {
    target.offset_minutes = source.offset_minutes
  }

  rows = any_rows(edit rng, source, extra_rows)
  expected = rows.map(row => plain.outcome(() => plain.convert(source, target, row)))
  job = "converting {source} to {target}"
  column = compile(source).convert(rows.map(row => row[..]), compile(target))
  compare_text(job, column, expected, target, "\n")

  packed = pack(edit rng, rows, source.pattern.size)
  in_place = compile(source).convert_records(packed.records(), compile(target), "")
  compare_text(job, in_place, packed.kept(expected), target, "")
}

// Records may be cut short, may have no room for a timestamp, and may be longer than the buffer.
pub fn try_odd_records(seed: Int, extra_rows: Size = 0) {
  var rng = random.new(u64.wrap(seed))
  (source, target) = (any_format(edit rng), any_format(edit rng))
  width = source.pattern.size
  packed = pack(edit rng, any_rows(edit rng, source, extra_rows), width)
  bytes = packed.bytes[..max(0, packed.bytes.size - rng.below(2 * packed.stride))]
  (usual, huge) = (Int(packed.stride), (1 << 56) - 1)
  stride = one_of(edit rng, [usual, usual, usual, 2 * usual, width - 1, bytes.size + 1, huge])
  start = one_of(edit rng, [Int(packed.start), packed.start, packed.start, usual - width + 1, huge])

  var cells = List<[u8]>()
  for at in 0..bytes.size by stride {
    record = bytes[at..min(at + stride, bytes.size)]
    cells.push(record.slice(start, start + width) else bytes[..0])
  }

  records = Records { bytes, stride, start }
  job = "{source} at byte {start} of {stride}"
  values = cells.map(cell => plain.outcome(() => plain.read(source, cell, 1)))
  compare_ints("reading {job}", compile(source).read_records(records), values)
  texts = cells.map(cell => plain.outcome(() => plain.convert(source, target, cell)))
  converted = compile(source).convert_records(records, compile(target))
  compare_text("converting {job} to {target}", converted, texts, target, "\n")
}

// Each layout that's proposed has to have the sample's own shape.
pub fn check_proposals(sample: Str) {
  reasons = stamps.infer([sample], 1970, 330).ruled_out.map(each => each.refusal.reason)
  check(
    not reasons.has(:wrong_width) and not reasons.has(:wrong_character),
    "proposing for {sample}",
  )
}

pub fn check(holds: Bool, job: Str) {
  if not holds { fail Disagreement { details: "{job} gave a wrong answer" } }
}

fn compare_ints(job: Str, column: IntColumn, expected: [Outcome<Int>]) {
  compare(job, column.size(), row => column.get(row), expected)
  compare_refusals(job, column.refusals, () => column.all() == column.all_lossy(), expected)
  if column.all_lossy() != expected.map(row => if row is :accepted(value) { value } else { 0 }) {
    fail Disagreement { details: "{job} gave other values together than one by one" }
  }
}

// `is_whole` asks for all the rows, which has to fail with the first refusal if there is one.
fn compare_refusals<T>(
  job: Str,
  found: [Refusal],
  is_whole: fn() -> Bool fails Refusal,
  expected: [Outcome<T>],
) {
  var wanted = List<Refusal>()
  for row, outcome in expected {
    if outcome is :refused(reason) { wanted.push(Refusal { row, reason }) }
  }

  is_right = (is_whole() and wanted.is_empty()) catch refusal { wanted.first() == refusal }
  if found != wanted or not is_right {
    fail Disagreement { details: "{job} gave the wrong refusals" }
  }
}

fn compare_text(
  job: Str,
  column: TextColumn,
  expected: [Outcome<Text>],
  format: Format,
  ending: Str,
) {
  compare(job, column.size(), row => copy column.get(row), expected)
  compare_refusals(job, column.refusals, () => column.all() == column.all_lossy(), expected)
  blank = " ".repeat(format.pattern.size)
  lines = expected.map(row => (if row is :accepted(text) { text } else { blank }) + ending)
  if column.all_lossy() != lines.join("").bytes {
    fail Disagreement { details: "{job} gave wrong endings or blanks" }
  }
}

fn compile(format: Format) -> Layout {
  Layout(format.pattern, format.century_window, format.offset_minutes)
}

fn compare<T: Equal + Shown>(
  job: Str,
  size: Size,
  get: fn(Size) -> T fails Refusal,
  expected: [Outcome<T>],
) {
  if size != expected.size {
    fail Disagreement { details: "{job} gave {size} of {expected.size} rows" }
  }

  for row, wanted in expected {
    found = plain.outcome(() => get(row) catch refusal { fail refusal.reason })
    if found != wanted {
      fail Disagreement { details: "{job} gave {found} for row {row}, and not {wanted}" }
    }
  }
}

fn one_of<T: Copy>(edit rng: Rng, items: [T]) -> T { items[rng.below(items.size)] }

// Any run of fields, in any order, from 2 to over 100 bytes wide. Half of them may have words.
fn any_format(edit rng: Rng) -> Format {
  has_words = rng.below(2) == 0
  all: List<Text> = [
    one_of(edit rng, ["YY", "YYYY"]),
    if has_words { one_of(edit rng, ["MM", "Mmm", "MMM"]) } else { "MM" },
    "DD",
    "hh",
    "mm",
    "ss",
    "f".repeat(1 + rng.below(9)),
  ]
  first = one_of(edit rng, [0, 0, 0, 3])
  var fields = copy all[first..min(first + 1 + rng.below(12), all.size)]
  if has_words and fields.has("DD") { fields.push(one_of(edit rng, ["", "Www", "WWW"])) }
  if has_words and fields.has("hh") { fields.push(one_of(edit rng, ["", "AM", "am"])) }
  if rng.below(2) == 0 { fields.push(one_of(edit rng, ["+zz", "+zzzz", "+zz:zz"])) }
  if rng.below(6) == 0 { fields.push("Z") }
  rng.shuffle(edit fields)

  var pattern = ""
  for field in fields {
    pattern.add(one_of(edit rng, [
      "", "", "", "", "-", "/", ".", " ", "T", "+", "年", " <----------> ",
    ]))
    pattern.add(field)
  }

  var offset = one_of(edit rng, [0, 0, 60, -300, 330, -1439, 1439, rng.below(2879) - 1439])
  if is_universal(pattern) { offset = 0 }
  Format {
    pattern,
    century_window: one_of(edit rng, [0, 1900, 1950, 1969, 2000, 2001, 9900, rng.below(9901)]),
    // A layout with +zz refuses any other offset than whole hours.
    offset_minutes: if fields.has("+zz") { offset / 60 * 60 } else { offset },
  }
}

// A layout with such a pattern refuses any other offset than 0.
fn is_universal(pattern: Str) -> Bool { pattern.has('Z') and not pattern.contains("+zz") }

// Up to a few blocks of rows, often with a count at the edge of a block or of a vector.
fn any_count(edit rng: Rng) -> Size {
  one_of(edit rng, [0, 1, 17, 31, 32, 33, 64, 65, 128, rng.below(200)])
}

fn any_rows(edit rng: Rng, format: Format, extra_rows: Size) -> List<Text> {
  pattern = plain.marked(format.pattern)
  List.filled_by(
    any_count(edit rng) + extra_rows,
    _ => any_row(edit rng, pattern, format.century_window),
  )
}

// Fields are often at their limits or just past them, and some rows have a wrong byte or width.
fn any_row(edit rng: Rng, pattern: Str, century_window: Int) -> Text {
  var year = one_of(edit rng, [0, 1677, 1900, 1969, 2000, 2024, 2262, 9999, rng.below(10_000)])
  if not pattern.contains("YYYY") { year = century_window + rng.below(100) }
  var row = pattern.replace("YYYY", year.zero_pad(4)).replace("YY", (year % 100).zero_pad(2))
  row = row.replace("+zz", one_of(edit rng, ["+", "-"]) + any_pair(edit rng, 0, 23))
  month = any_number(edit rng, 1, 12)
  day = any_number(edit rng, 1, 28 + rng.below(4))
  row = row.replace("MM", month.zero_pad(2)).replace("DD", day.zero_pad(2))
  row = row.replace("pp", "PP")
  if rng.below(24) == 0 { row = near_day_end(edit rng, row) }
  row = row.replace(
    "hh",
    if row.has('P') { any_pair(edit rng, 1, 12) } else { any_pair(edit rng, 0, 23) },
  )
  for symbol in ["mm", "ss", "zz"] { row = row.replace(symbol, any_pair(edit rng, 0, 59)) }
  while row.has('f') { row = row.replace_first("f", "{rng.below(10)}") }

  name = any_word(edit rng, plain.months.get(month - 1) else "Okt")
  weekday = any_word(edit rng, any_weekday(edit rng, time.Date.of(year, month, day)))
  mark = any_word(edit rng, one_of(edit rng, ["AM", "PM"]))
  row = row.replace("NNN", "Nnn").replace("WWW", "Www")
  row = row.replace("PP", mark).replace("Nnn", name).replace("Www", weekday)

  var bytes = row.into_bytes()
  match rng.below(32) {
    0 => bytes.push('0')
    1 => _ = bytes.pop()
    2 => bytes[rng.below(bytes.size)] = u8(rng.below(128))
    3 => bytes[rng.below(bytes.size)] = one_of(edit rng, ",/:9".bytes)
    else => {}
  }

  bytes.utf8_lossy()
}

// Fills in the time as 24:00, and sometimes puts it past that in one digit.
fn near_day_end(edit rng: Rng, row: Str) -> Text {
  (stray, has_stray) = (rng.below(row.size), rng.below(2) == 0)
  var bytes = row.replace("hh", "24").into_bytes()
  for at in 0..bytes.size {
    if "msf".has(bytes[at]) {
      bytes[at] = if has_stray and at == stray { '1' } else { '0' }
    }
  }

  bytes.utf8_lossy()
}

// This is usually the date's own.
fn any_weekday(edit rng: Rng, date: time.Date?) -> Text {
  if date is some(real) and rng.below(12) != 0 { return plain.weekday_of(real) }
  one_of(edit rng, plain.weekdays)
}

// Returns the word in any capitals, and sometimes with a wrong letter or a mark near the letters.
fn any_word(edit rng: Rng, word: Str) -> Text {
  var bytes = word.bytes.map(byte => if rng.below(3) == 0 { byte ^ 0x20 } else { byte })
  match rng.below(24) {
    0 => bytes[rng.below(bytes.size)] = 'a' + u8(rng.below(26))
    1 => bytes[rng.below(bytes.size)] = one_of(edit rng, "@[_`\{".bytes)
    else => {}
  }

  bytes.utf8_lossy()
}

fn any_pair(edit rng: Rng, low: Int, high: Int) -> Text {
  any_number(edit rng, low, high).zero_pad(2)
}

fn any_number(edit rng: Rng, low: Int, high: Int) -> Int {
  match rng.below(48) {
    0 => rng.below(100)
    1 => high + 1
    2..=8 => low
    9..=16 => high
    else => low + rng.below(high - low + 1)
  }
}

// Values are often near the first or last instant that a layout can show, and some are far beyond.
fn any_value(edit rng: Rng, format: Format, per_second: Int) -> Int {
  year = one_of(edit rng, [0, 1970, 10_000, format.century_window, format.century_window + 100])
  day = if time.Date.of(year, 1, 1) is some(date) { date.day_number() } else { 2_932_897 }
  reach = one_of(edit rng, [2, 100_000, 3_000_000_000, 300_000_000_000])
  second = day * 86_400 - format.offset_minutes * 60 + rng.below(2 * reach) - reach
  exact = i128(second) * per_second + one_of(edit rng, [0, per_second - 1, rng.below(per_second)])
  wild = one_of(edit rng, [Int.min_value(), Int.max_value(), Int.wrap(rng.next())])
  if rng.below(16) == 0 { wild } else { Int.of(exact) else wild }
}

// The rows that have the right width, as records with random bytes around each timestamp.
data Packed { bytes: List<u8>, stride: Size, start: Size, rows: List<Size> }

fn pack(edit rng: Rng, rows: [Text], width: Size) -> Packed {
  start = one_of(edit rng, [0, 0, 3, 20])
  after = one_of(edit rng, [0, 1, 2, 20])
  var packed = Packed { bytes: [], stride: start + width + after, start, rows: [] }
  for number, row in rows {
    if row.size != width { continue }
    packed.rows.push(number)
    for _ in 0..start { packed.bytes.push(u8(rng.below(256))) }
    packed.bytes.extend(row)
    for _ in 0..after { packed.bytes.push(u8(rng.below(256))) }
  }

  if not packed.rows.is_empty() {
    packed.bytes.truncate(packed.bytes.size - rng.below(after + 1))
  }

  packed
}

fn Packed.records(self) -> Records { Records { bytes: @bytes, stride: @stride, start: @start } }

fn Packed.kept<T: Copy>(self, items: [T]) -> List<T> { @rows.map(row => items[row]) }
