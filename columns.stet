// The results of a call, with an answer or a refusal for each row.

part of stamps

// `refusals` is in the order of its rows.
pub type IntColumn {
  values: List<Int>,
  verdicts: List<Verdict>,
  pub readonly refusals: List<Refusal>,
} where verdicts.size == values.size
  claim refusals.lists(@refusals, @verdicts, @verdicts.size)

pub fn IntColumn.size(self) -> Size { @values.size }

// Why `refusals` says that a row is refused, or none if it doesn't list that row.
pub spec fn IntColumn.fault(self, row: Int) -> Reason? { refusals.reason_for(@refusals, row) }

pub fn IntColumn.get(self, row: Size) -> Int fails Refusal {
  require row < @size()
  claim never panics
  claim succeeds == (@fault(row) is none)
  claim if succeeds { result == @all_lossy()[row] }
  claim if fails refusal { refusal.row == row and refusal.reason == @fault(row) }

  refusals.check(row, @verdicts[row])
  @values[row]
}

// Returns every row's integer, or fails with the first refusal.
pub fn IntColumn.all(self) -> [Int] fails Refusal {
  claim succeeds == @refusals.is_empty()
  claim if succeeds { result == @all_lossy() }
  claim if fails refusal {
    refusal == @refusals[0] and every other in @refusals { refusal.row <= other.row }
  }

  if @refusals.first() is some(refusal) { fail refusal }
  @values
}

// Returns every row's integer, with 0 for each row that `refusals` lists.
pub fn IntColumn.all_lossy(self) -> [Int] { @values }

type Lines = ascii(List<Ascii>) | utf8(List<u8>)

fn Lines.size(self) -> Size {
  match self {
    :ascii(text) => text.size
    :utf8(bytes) => bytes.size
  }
}

// Timestamps of one width, each followed by the same ending. `refusals` is in the order of its
// rows.
pub type TextColumn {
  lines: Lines,
  width: Size,
  stride: Stride,
  verdicts: List<Verdict>,
  pub readonly refusals: List<Refusal>,
} where width <= stride and lines.size() == verdicts.size * stride
  claim if @lines is :utf8(bytes) {
    every row in 0..@verdicts.size { is_text(bytes, row * @stride, @width) }
  }
  claim refusals.lists(@refusals, @verdicts, @verdicts.size)

spec fn is_text(bytes: [u8], start: Int, size: Int) -> Bool {
  0 <= start and 0 <= size and start + size <= bytes.size and is_utf8(bytes[start..][..size])
}

// Runs a job that writes `stamps` as these lines.
inline fn text_column(
  job: any Job<Ascii>,
  line: Line,
  is_shared: Bool,
  stamps: ProofOnly<Stamps>,
) -> TextColumn {
  proved require job.rows() == stamps.size and job.items_per_row() == line.stride
  proved require every row in 0..stamps.size { (stamps[row] is none) == (job.verdict(row) != 0) }
  proved require every at in 0..stamps.size * line.stride {
    every item: Ascii {
      job.is_item(at, item) == (item == line.byte(stamps, at) & 0x7f)
    }
  }

  claim result.has_shape(stamps.size, line.width, line.ending)
  claim every row in 0..stamps.size { refusals.verdict_for(result.fault(row)) == job.verdict(row) }
  claim every row in 0..stamps.size {
    result.line(row) == line.format.text(stamps[row]) + line.ending
  }

  sharing.Filled { items: low, verdicts, refusals: refused } =
    sharing.fill(job, Ascii(0), is_shared)
  prove every at in 0..low.size { not line.is_ascii() or low[at] == line.byte(stamps, at) } by {
    line.ascii_has_no_high_bit(stamps, at)
  }

  finished: Lines = if line.is_ascii() {
    :ascii(low)
  } else {
    :utf8(line.with_high_bits(low, refused, stamps))
  }

  proof if finished is :utf8(bytes) {
    prove every row in 0..stamps.size { is_text(bytes, row * line.stride, line.width) } by {
      line.row_has_its_text(stamps, bytes, row)
      slots.text_is_utf8(line.format, stamps[row])
    }
  }

  column = TextColumn {
    lines: finished,
    width: line.width,
    stride: line.stride,
    verdicts,
    refusals: refused,
  }

  prove every row in 0..stamps.size {
    column.line(row) == line.format.text(stamps[row]) + line.ending
  } by {
    line.row_has_its_text(stamps, column.all_lossy(), row)
  }

  column
}

// Says that a column has this many lines and nothing else, each a timestamp and then `ending`.
spec fn TextColumn.has_shape(self, rows: Int, width: Int, ending: [u8]) -> Bool {
  @size() == rows
    and @width == width
    and @stride == width + ending.size
    and @all_lossy().size == rows * @stride
}

// A row's share of `all_lossy`.
pub spec fn TextColumn.line(self, row: Int) -> [u8] {
  start = row * @stride
  if 0 <= start and start + @stride <= @all_lossy().size {
    @all_lossy()[start..][..@stride]
  } else {
    []
  }
}

pub fn TextColumn.size(self) -> Size { @verdicts.size }

// Why `refusals` says that a row is refused, or none if it doesn't list that row.
pub spec fn TextColumn.fault(self, row: Int) -> Reason? { refusals.reason_for(@refusals, row) }

// Returns a row's timestamp, without its ending.
pub fn TextColumn.get(self, row: Size) -> Str fails Refusal {
  require row < @size()
  claim never panics
  claim succeeds == (@fault(row) is none)
  claim if succeeds { result.bytes == @line(row)[..@width] }
  claim if fails refusal { refusal.row == row and refusal.reason == @fault(row) }

  refusals.check(row, @verdicts[row])
  :ascii(text) = @lines else return @get_utf8(row)
  text[row * @stride..][..@width].as_str()
}

// `simd` keeps this from being inlined, which would slow a caller's loop over ASCII rows.
simd fn TextColumn.get_utf8(self, row: Size) -> Str {
  require row < @size()
  proved require @lines is :utf8(_)

  @all_lossy()[row * @stride..][..@width].utf8() else never
}

// Returns all the rows as UTF-8, or fails with the first refusal.
pub fn TextColumn.all(self) -> [u8] fails Refusal {
  claim succeeds == @refusals.is_empty()
  claim if succeeds { result == @all_lossy() }
  claim if fails refusal {
    refusal == @refusals[0] and every other in @refusals { refusal.row <= other.row }
  }

  if @refusals.first() is some(refusal) { fail refusal }
  @all_lossy()
}

// Returns all the rows as UTF-8, with spaces for each timestamp that `refusals` lists.
pub fn TextColumn.all_lossy(self) -> [u8] {
  match @lines {
    :ascii(text) => text.as_str().bytes
    :utf8(bytes) => bytes
  }
}
