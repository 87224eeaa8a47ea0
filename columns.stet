// The results of a call, with an answer or a refusal for each row.

part of stamps

// `refusals` is in the order of its rows.
pub type IntColumn {
  values: List<Int>,
  verdicts: List<Verdict>,
  pub readonly refusals: List<Refusal>,
} where verdicts.size == values.size
  claim refusals.lists(@refusals, @verdicts, @verdicts.size)

pub fn IntColumn.size(self) -> Size { @values.size }

// Why `refusals` says that a row is refused, or none if it doesn't list that row.
pub spec fn IntColumn.fault(self, row: Int) -> Reason? { refusals.reason_for(@refusals, row) }

pub fn IntColumn.get(self, row: Size) -> Int fails Refusal {
  require row < @size()
  claim succeeds == (@fault(row) is none)
  claim if succeeds { result == @all_lossy()[row] }
  claim if fails refusal { refusal.row == row and refusal.reason == @fault(row) }

  proof refusals.list_gives_the_verdict(@refusals, @verdicts, row)
  refusals.check(row, @verdicts[row])
  @values[row]
}

// Returns every row's integer, or fails with the first refusal.
pub fn IntColumn.all(self) -> [Int] fails Refusal {
  claim succeeds == @refusals.is_empty()
  claim if succeeds { result == @all_lossy() }
  claim if fails refusal {
    refusal == @refusals[0] and every other in @refusals { refusal.row <= other.row }
  }

  if @refusals.first() is some(refusal) { fail refusal }
  @values
}

// Returns every row's integer, with 0 for each row that `refusals` lists.
pub fn IntColumn.all_lossy(self) -> [Int] { @values }

type Lines = ascii(List<Ascii>) | utf8(List<u8>)

fn Lines.size(self) -> Size {
  match self {
    :ascii(lines) => lines.size
    :utf8(bytes) => bytes.size
  }
}

// Timestamps of one width, each followed by the same ending. `refusals` is in the order of its
// rows.
pub type TextColumn {
  lines: Lines,
  width: Size,
  stride: Stride,
  verdicts: List<Verdict>,
  pub readonly refusals: List<Refusal>,
} where width <= stride and lines.size() == verdicts.size * stride
  claim refusals.lists(@refusals, @verdicts, @verdicts.size)

inline fn text_column(
  job: any Job<Ascii>,
  width: Size,
  line: Scatter,
  is_shared: Bool,
) -> TextColumn {
  filled = sharing.fill(job, Ascii(0), is_shared)
  sharing.Filled { items: lines, verdicts, refusals: refused } = take filled
  finished: Lines = if line.is_ascii {
    :ascii(lines)
  } else {
    var bytes = line.with_high_bits(lines)
    for refusal in refused { bytes[refusal.row * line.width..][..width].fill(' ') }
    :utf8(bytes)
  }

  TextColumn { lines: finished, width, stride: line.width, verdicts, refusals: refused }
}

pub fn TextColumn.size(self) -> Size { @verdicts.size }

// Why `refusals` says that a row is refused, or none if it doesn't list that row.
pub spec fn TextColumn.fault(self, row: Int) -> Reason? { refusals.reason_for(@refusals, row) }

// Returns a row's timestamp, without its ending.
pub fn TextColumn.get(self, row: Size) -> Str fails Refusal {
  require row < @size()
  claim succeeds == (@fault(row) is none)
  claim if succeeds { result.bytes == @all_lossy()[row * @stride..][..@width] }
  claim if fails refusal { refusal.row == row and refusal.reason == @fault(row) }

  proof refusals.list_gives_the_verdict(@refusals, @verdicts, row)
  refusals.check(row, @verdicts[row])
  :ascii(lines) = @lines else return @get_utf8(row)
  lines[row * @stride..][..@width].as_str()
}

// `simd` keeps this from being inlined, which would slow a caller's loop over ASCII rows.
simd fn TextColumn.get_utf8(self, row: Size) -> Str {
  @all_lossy().chunk(row, @stride)[..@width].utf8()
    else panic("a timestamp is its pattern's text, and digits")
}

// Returns all the rows as UTF-8, or fails with the first refusal.
pub fn TextColumn.all(self) -> [u8] fails Refusal {
  claim succeeds == @refusals.is_empty()
  claim if succeeds { result == @all_lossy() }
  claim if fails refusal {
    refusal == @refusals[0] and every other in @refusals { refusal.row <= other.row }
  }

  if @refusals.first() is some(refusal) { fail refusal }
  @all_lossy()
}

// Returns all the rows as UTF-8, with spaces for each timestamp that `refusals` lists.
pub fn TextColumn.all_lossy(self) -> [u8] {
  match @lines {
    :ascii(lines) => lines.as_str().bytes
    :utf8(bytes) => bytes
  }
}
