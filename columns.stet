// The results of a call, with an answer or a refusal for each row.

part of stamps

// `refusals` is in the order of its rows.
pub type IntColumn {
  values: List<Int>,
  verdicts: List<Verdict>,
  pub readonly refusals: List<Refusal>,
} where verdicts.size == values.size

pub fn IntColumn.size(self) -> Size { @values.size }

pub fn IntColumn.get(self, row: Size) -> Int fails Refusal {
  require row < @size()

  refusals.check(row, @verdicts[row])
  @values[row]
}

// Returns every row's integer, or fails with the first refusal.
pub fn IntColumn.all(self) -> [Int] fails Refusal {
  if @refusals.first() is some(refusal) { fail refusal }
  @values
}

// Returns every row's integer, with 0 for each row that `refusals` lists.
pub fn IntColumn.all_lossy(self) -> [Int] { @values }

// Timestamps of one width, each followed by the same ending. `refusals` is in the order of its
// rows.
pub type TextColumn {
  bytes: List<u8>,
  width: Size,
  stride: Stride,
  verdicts: List<Verdict>,
  pub readonly refusals: List<Refusal>,
}

fn text_column(
  take bytes: List<u8>,
  width: Size,
  stride: Stride,
  take verdicts: List<Verdict>,
) -> TextColumn {
  refused = refusals.list(verdicts)
  for refusal in refused { bytes[refusal.row * stride..][..width].fill(' ') }
  TextColumn { bytes, width, stride, verdicts, refusals: refused }
}

pub fn TextColumn.size(self) -> Size { @verdicts.size }

// Returns a row's timestamp, without its ending.
pub fn TextColumn.get(self, row: Size) -> Str fails Refusal {
  require row < @size()

  refusals.check(row, @verdicts[row])
  @bytes[row * @stride..][..@width].utf8()
    else panic("a timestamp is its pattern's text, and digits")
}

// Returns all the rows as UTF-8, or fails with the first refusal.
pub fn TextColumn.all(self) -> [u8] fails Refusal {
  if @refusals.first() is some(refusal) { fail refusal }
  @bytes
}

// Returns all the rows as UTF-8, with spaces for each timestamp that `refusals` lists.
pub fn TextColumn.all_lossy(self) -> [u8] { @bytes }
