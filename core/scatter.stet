// Compiles a pattern into byte shuffles that put digits from their standard slots among its
// punctuation. A line is written in pieces of 32 bytes, so it can have any width.
//
// The shuffles write each byte's low seven bits, since ASCII becomes a Str without being scanned.
// `with_high_bits` adds the rest, for the few layouts that have any.

part proofs/scatter

import ./shuffles { Digits, Plane, RowCount, blank, block_rows, place_of, vector_size }
import ./slots { Column }

const piece_size = 32

type Vector = [u8; piece_size]

// The shuffles say which slot is added to each byte of `lowest`.
data Piece {
  lowest: Vector = [0; piece_size],
  from_main: Vector = [blank; piece_size],
  from_fine: Vector = [blank; piece_size],
  from_words: Vector = [blank; piece_size],
  has_main: Bool = false,
  has_fine: Bool = false,
  has_words: Bool = false,
}

pub type Scatter {
  pub readonly columns: ProofOnly<List<Column>> = proof_only([]),
  pieces: List<Piece> = [],
  pub readonly is_ascii: Bool = true,
  pub readonly width: Size = 0,
} where pieces.size == (width + piece_size - 1) / piece_size
  claim @width == @columns.size
  claim @is_ascii == every column in @columns { column.lowest < 0x80 }
  claim every at in 0..@pieces.size * piece_size {
    @pieces[at / piece_size].has(at % piece_size, @columns.get(at) else Column { lowest: 0 })
  }

pub fn Scatter.new(columns: [Column]) -> Scatter {
  claim result.columns == columns

  var scatter = Scatter {}
  for column in columns { scatter.add_column(column) }

  scatter
}

pub fn Scatter.followed_by(self, text: [u8]) -> Scatter {
  claim result.columns == @columns + text.map(byte => Column { lowest: byte })

  var longer = self
  for byte in text { longer.add_column(Column { lowest: byte }) }

  longer
}

fn Scatter.add_column(edit self, column: Column) {
  claim @columns == old @columns + [column]

  lane = @width % piece_size
  if lane == 0 { @pieces.push(Piece {}) }
  @pieces[@width / piece_size].set(lane, column)
  @width += 1
  @columns = proof_only(@columns + [column])
  if column.lowest >= 0x80 { @is_ascii = false }
}

fn Piece.set(edit self, lane: Size, column: Column) {
  require lane < piece_size
  proved require @has(lane, Column { lowest: 0 })
  claim @has(lane, column)
  claim every other in 0..piece_size { other == lane or @keeps(old self, other) }

  @lowest[lane] = column.lowest
  slot = column.slot else return
  if slot < vector_size {
    (@from_main[lane], @has_main) = (u8(slot), true)
  } else if slot < 2 * vector_size {
    (@from_fine[lane], @has_fine) = (u8(slot - vector_size), true)
  } else {
    (@from_words[lane], @has_words) = (u8(slot - 2 * vector_size), true)
  }
}

// What a row's line has in a column.
pub spec fn byte_in(column: Column, digits: Digits, row: Int) -> u8 {
  opaque

  if column.slot is some(slot) and 0 <= row < block_rows {
    column.lowest +% digits.slot(row, slot)
  } else {
    column.lowest
  }
}

// Writes a block's first `count` lines at the start of `out`, and may spoil up to 31 bytes after
// them.
pub simd fn Scatter.run(self, digits: Digits, count: RowCount, edit out: [Ascii]) {
  require count > 0, count * @width <= out.size
  claim every at in 0..count * @width {
    out[at] == byte_in(@columns[at % @width], digits, at / @width) & 0x7f
  }

  // A line's last piece spills into the next line, whose first piece then overwrites it.
  for number, piece in reverse @pieces {
    invariant @has_written(digits, count, number * piece_size, out)

    spec before = out
    proof @piece_is_sound(number)
    edit rest = out[number * piece_size..]
    if piece.has_words {
      piece.run(true, true, true, @width, digits, count, edit rest)
    } else if piece.has_fine {
      piece.run(true, true, false, @width, digits, count, edit rest)
    } else if piece.has_main {
      piece.run(true, false, false, @width, digits, count, edit rest)
    } else {
      piece.run(false, false, false, @width, digits, count, edit rest)
    }

    proof @piece_is_written(digits, count, number, before, out)
  }

  proof @all_is_written(digits, count, out)
}

inline fn Piece.run(
  self,
  has_main: Bool,
  has_fine: Bool,
  has_words: Bool,
  width: Size,
  digits: Digits,
  count: RowCount,
  edit out: [Ascii],
) {
  proved require (has_main or not @has_main) and (has_fine or not @has_fine)
  proved require (has_words or not @has_words) and @is_sound()
  claim @has_put(digits, width, count, old out, out)

  proof unfold @has_put(digits, width, 0, old out, out)
  if count == block_rows and (block_rows - 1) * width + piece_size <= out.size {
    for quarter in 0..4 {
      invariant @has_put(digits, width, quarter * 8, old out, out)

      for n in 0..8 {
        invariant @has_put(digits, width, quarter * 8 + n, old out, out)

        spec before = out
        bytes = @filled(
          has_main,
          has_fine,
          has_words,
          digits,
          (n * 4 + quarter) * vector_size,
          proof_only(quarter * 8 + n),
        )
        put_whole(bytes, (quarter * 8 + n) * width, edit out)
        proof @line_is_put(digits, width, quarter * 8 + n, bytes, old out, before, out)
      }
    }

    return
  }

  for row in 0..count {
    invariant @has_put(digits, width, row, old out, out)

    spec before = out
    bytes = @filled(has_main, has_fine, has_words, digits, place_of(row), proof_only(row))
    shuffles.put(bytes, edit out[row * width..])
    proof @line_is_put(digits, width, row, bytes, old out, before, out)
  }
}

inline fn put_whole(bytes: [Ascii; piece_size], start: Size, edit out: [Ascii]) {
  claim is_put(bytes, start, old out, out)

  for k in 0..piece_size { out[start + k] = bytes[k] }
}

inline fn Piece.filled(
  self,
  has_main: Bool,
  has_fine: Bool,
  has_words: Bool,
  digits: Digits,
  place: Size,
  row: ProofOnly<Int>,
) -> [Ascii; piece_size] {
  proved require (has_main or not @has_main) and (has_fine or not @has_fine)
  proved require (has_words or not @has_words) and @is_sound()
  proved require 0 <= row < block_rows and place == (row % 8 * 4 + row / 8) * vector_size
  claim every k in 0..piece_size { result[k] == @byte(digits, row, k) }

  var bytes = @lowest, low: [Ascii; piece_size] = [0; piece_size]
  if has_main { add_slots(edit bytes, digits.main, place, @from_main) }
  if has_fine { add_slots(edit bytes, digits.fine, place, @from_fine) }
  if has_words { add_slots(edit bytes, digits.words, place, @from_words) }
  for k in 0..piece_size { low[k] = bytes[k] & 0x7f }

  low
}

inline fn add_slots(edit bytes: Vector, plane: Plane, place: Size, shuffle: Vector) {
  proved require place + vector_size <= plane.size
  claim every k in 0..piece_size {
    bytes[k] == (old bytes)[k] +% picked(plane, place, shuffle[k])
  }

  var slots: Vector = [0; piece_size]
  for half in 0..2 {
    for k in 0..vector_size { slots[half * vector_size + k] = plane[place + k] }
  }

  for k in 0..piece_size { bytes[k] = bytes[k] +% shuffles.shuffled(slots, shuffle, k) }
}

// Completes the lines that `run` wrote, in the same memory.
pub fn Scatter.with_high_bits(self, take lines: List<Ascii>) -> List<u8> {
  require @width > 0
  claim result.size == lines.size
  claim every at in 0..lines.size {
    result[at] == lines[at] | (@columns[at % @width].lowest & 0x80)
  }

  var bytes = Text.of(lines).into_bytes()
  high_bits = List.filled_by(@width, at => @pieces[at / piece_size].lowest[at % piece_size] & 0x80)
  block_bits = high_bits.repeat(block_rows)
  add_bits(edit bytes, block_bits)
  prove every at in 0..bytes.size {
    block_bits[at % block_bits.size] == high_bits[at % @width]
  } by {
    repeated_item(high_bits, at)
  }

  bytes
}

simd fn add_bits(edit bytes: [u8], bits: [u8]) {
  require bits.size > 0
  claim every at in 0..bytes.size { bytes[at] == (old bytes)[at] | bits[at % bits.size] }

  for number in 0..bytes.size.ceil_div(bits.size) {
    start = number * bits.size
    add_run(edit bytes[start..].first_items(bits.size), bits)
  }
}

inline fn add_run(edit bytes: [u8], bits: [u8]) {
  require bytes.size <= bits.size
  claim every at in 0..bytes.size { bytes[at] == (old bytes)[at] | bits[at] }

  for at, edit byte in bytes { byte |= bits[at] }
}
