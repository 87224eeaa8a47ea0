// The results of a call, with an answer or a refusal for each row.

part of stamps

// `refusals` is in the order of its rows.
pub type IntColumn { values: List<Int>, pub readonly refusals: List<Refusal> }

pub fn IntColumn.size(self) -> Size { @values.size }

pub fn IntColumn.get(self, row: Size) -> Int fails Refusal {
  require row < @size()

  check_row(@refusals, row)
  @values[row]
}

// Returns every row's integer, or fails with the first refusal.
pub fn IntColumn.all(self) -> [Int] fails Refusal {
  if @refusals.first() is some(refusal) { fail refusal }
  @values
}

// Returns every row's integer, with 0 for each row that `refusals` lists.
pub fn IntColumn.all_lossy(self) -> [Int] { @values }

fn check_row(refused: [Refusal], row: Size) fails Refusal {
  next = refused.get(refused.partition_point(refusal => refusal.row < row)) else return
  if next.row == row { fail next }
}
