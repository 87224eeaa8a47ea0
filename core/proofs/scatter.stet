part of scatter

// Says that a lane of a piece writes this column.
spec fn Piece.has(self, lane: Int, column: Column) -> Bool {
  require 0 <= lane < piece_size

  slot = column.slot else -1
  @lowest[lane] == column.lowest
    and is_route(@from_main[lane], @has_main, slot)
    and is_route(@from_fine[lane], @has_fine, slot - 16)
    and is_route(@from_words[lane], @has_words, slot - 32)
}

// Says that a shuffle's byte picks this slot of its plane, or nothing if the plane has no such
// slot.
spec fn is_route(route: u8, has_plane: Bool, slot: Int) -> Bool {
  if 0 <= slot < 16 { has_plane and route == slot } else { route == blank }
}

spec fn Piece.keeps(self, earlier: Piece, lane: Int) -> Bool {
  require 0 <= lane < piece_size

  @lowest[lane] == earlier.lowest[lane]
    and @from_main[lane] == earlier.from_main[lane]
    and @from_fine[lane] == earlier.from_fine[lane]
    and @from_words[lane] == earlier.from_words[lane]
    and (@has_main or not earlier.has_main)
    and (@has_fine or not earlier.has_fine)
    and (@has_words or not earlier.has_words)
}

// A piece takes nothing from a plane that it doesn't say it needs.
spec fn Piece.is_sound(self) -> Bool {
  every k in 0..piece_size {
    (@has_main or @from_main[k] == blank)
      and (@has_fine or @from_fine[k] == blank)
      and (@has_words or @from_words[k] == blank)
  }
}

proof fn Scatter.piece_is_sound(self, number: Int) {
  require 0 <= number < @pieces.size
  claim @pieces[number].is_sound()

  prove every k in 0..piece_size {
    @pieces[number].has(k, @columns.get(number * piece_size + k) else Column { lowest: 0 })
  }
}

spec fn picked(plane: Plane, place: Int, route: u8) -> u8 {
  require 0 <= place, place + vector_size <= plane.size

  if route >= blank { 0 } else { plane[place + Int(route) % 16] }
}

spec fn Piece.byte(self, digits: Digits, row: Int, k: Int) -> u8 {
  opaque

  require 0 <= row < block_rows, 0 <= k < piece_size

  place = (row % 8 * 4 + row / 8) * vector_size
  (
    @lowest[k]
      +% picked(digits.main, place, @from_main[k])
      +% picked(digits.fine, place, @from_fine[k])
      +% picked(digits.words, place, @from_words[k])
  ) & 0x7f
}

spec fn is_put(bytes: [Ascii; piece_size], start: Int, before: [Ascii], after: [Ascii]) -> Bool {
  after.size == before.size and every at in 0..after.size {
    after[at] == if start <= at < start + piece_size { bytes[at - start] } else { before[at] }
  }
}

// Says that this many lines begin with the piece's bytes, and that the rest of each is unchanged.
spec fn Piece.has_put(
  self,
  digits: Digits,
  width: Int,
  rows: Int,
  before: [Ascii],
  after: [Ascii],
) -> Bool {
  opaque

  require 0 <= rows <= block_rows, width >= 0

  after.size == before.size
    and (every row in 0..rows {
      every k in 0..width { @has_byte(digits, row, k, row * width + k, before, after) }
    })
    and (width < piece_size or every at in rows * width..after.size { after[at] == before[at] })
}

spec fn Piece.has_byte(
  self,
  digits: Digits,
  row: Int,
  k: Int,
  at: Int,
  before: [Ascii],
  after: [Ascii],
) -> Bool {
  require 0 <= row < block_rows, k >= 0, after.size == before.size

  not (0 <= at < after.size)
    or after[at] == if k < piece_size { @byte(digits, row, k) } else { before[at] }
}

proof fn Piece.line_is_put(
  self,
  digits: Digits,
  width: Int,
  rows: Int,
  bytes: [Ascii; piece_size],
  start: [Ascii],
  before: [Ascii],
  after: [Ascii],
) {
  require 0 <= rows < block_rows, width >= 0, @has_put(digits, width, rows, start, before)
  require is_put(bytes, rows * width, before, after)
  require every k in 0..piece_size { bytes[k] == @byte(digits, rows, k) }
  claim @has_put(digits, width, rows + 1, start, after)
}

// Says that each line has its columns from `first` on.
spec fn Scatter.has_written(self, digits: Digits, count: Int, first: Int, out: [Ascii]) -> Bool {
  require first >= 0

  every row in 0..count {
    every column in first..@width { @has_column(digits, row, column, out) }
  }
}

spec fn Scatter.has_column(self, digits: Digits, row: Int, column: Int, out: [Ascii]) -> Bool {
  opaque

  require 0 <= column < @width

  out.get(row * @width + column) is some(byte)
    and byte == byte_in(@columns[column], digits, row) & 0x7f
}

proof fn Scatter.piece_is_written(
  self,
  digits: Digits,
  count: Int,
  number: Int,
  before: [Ascii],
  after: [Ascii],
) {
  spec first = number * piece_size

  require 0 < count <= block_rows, 0 <= number < @pieces.size, count * @width <= after.size
  require before.size == after.size, first <= after.size
  require @has_written(digits, count, first + piece_size, before)
  require @pieces[number].has_put(digits, @width, count, before[first..], after[first..])

  claim @has_written(digits, count, first, after)

  piece = @pieces[number]
  unfold piece.has_put(digits, @width, count, before[first..], after[first..])
}

proof fn Scatter.all_is_written(self, digits: Digits, count: Int, out: [Ascii]) {
  require @has_written(digits, count, 0, out), count * @width <= out.size
  claim every at in 0..count * @width {
    out[at] == byte_in(@columns[at % @width], digits, at / @width) & 0x7f
  }
}

proof fn repeated_item(items: [u8], at: Int) {
  require items.size > 0, at >= 0

  spec all = items.repeat(block_rows)

  claim all.size == block_rows * items.size and all[at % all.size] == items[at % items.size]

  within = at % all.size
  item_is_repeated(items, block_rows, within)
}

proof fn item_is_repeated(items: [u8], times: Int, at: Int) {
  require items.size > 0, times >= 0, 0 <= at < times * items.size
  decreases times
  claim items.repeat(times)[at] == items[at % items.size]

  if at < (times - 1) * items.size { item_is_repeated(items, times - 1, at) }
}
