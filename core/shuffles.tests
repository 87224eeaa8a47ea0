import ./scatter { Scatter }

data Gathered { digits: Digits, is_match: Bool }

fn gathered(pattern: Str, text: [u8]) -> Gathered {
  var digits = Digits {}, mismatches = [u16(0); block_rows]
  padded = concat([text, "........"])
  Gather(Pattern.parse(pattern)).run_records(padded, 0, edit digits, edit mismatches)
  Gathered { digits, is_match: mismatches[0] == 0 }
}

fn scattered(pattern: Str, digits: Digits, count: RowCount = 1, ending: Str = "") -> Text {
  line = Scatter(columns_of(Pattern.parse(pattern))).followed_by(ending)
  var out = List<Ascii>.filled(count * line.width, 0)
  line.run(digits, count, edit out)
  line.with_high_bits(out).utf8_lossy()
}

const widest = "YYYY-MM-DDThh:mm:ss.fffffffff+zz:zz"
const sample = "2024-03-17T08:45:59.123456789-05:30"

test "digits are gathered into their standard slots" {
  found = gathered(widest, sample)
  expect found.is_match
  expect found.digits.main[..16] == [2, 0, 2, 4, 0, 3, 1, 7, 0, 8, 4, 5, 5, 9, 0, 0]
  expect found.digits.fine[..16] == [0, 1, 2, 3, 0, 4, 5, 6, slots.minus, 7, 8, 9, 0, 5, 3, 0]
}

test "absent fields are those of the epoch" {
  expect scattered("YYYYMMDDhhmmss", gathered("hh:mm", "08:45").digits) == "19700101084500"
  expect scattered("YYYYMMDDhhmmss", gathered("MM/YYYY", "03/2024").digits) == "20240301000000"
}

test "digits are scattered among other punctuation" {
  digits = gathered(widest, sample).digits
  expect scattered(widest, digits) == sample
  expect scattered("ss,ff mm hh DD.MM.YY +zzzz", digits) == "59,12 45 08 17.03.24 -0530"
}

test "a column accepts only its own bytes" {
  column = each(0..sample.size)
  for byte in 0..256 {
    var text = copy sample.bytes
    text[column] = u8(byte)
    is_allowed = match widest[column] {
      '-' | ':' | '.' | 'T' => byte == sample[column]
      '+' => '+' <= byte <= '-'
      else => '0' <= byte <= '9'
    }

    expect gathered(widest, text).is_match == is_allowed
  }
}

test "rows are written one after another, each with its ending" {
  var digits = Digits {}, mismatches = [u16(0); block_rows]
  Gather(Pattern.parse("hhmm"))
    .run_records("0102 0304 0506 ".repeat(11), 5, edit digits, edit mismatches)
  expect scattered("hh:mm", digits, 3, "\r\n") == "01:02\r\n03:04\r\n05:06\r\n"
  expect scattered("hh時mm", digits, 3, "。") == "01時02。03時04。05時06。"
}
