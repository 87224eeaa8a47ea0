// Compiles a pattern into byte shuffles that put digits from their standard slots among its
// punctuation. A line is written in pieces of 32 bytes, so it can have any width.
//
// The shuffles write each byte's low seven bits, since ASCII becomes a Str without being scanned.
// `with_high_bits` adds the rest, for the few layouts that have any.

import ./shuffles { Digits, Plane, RowCount, blank, block_rows, place_of, vector_size }
import ./slots { Column }

const piece_size = 32

type Vector = [u8; piece_size]

// The shuffles say which slot is added to each byte of `lowest`.
data Piece {
  lowest: Vector = [0; piece_size],
  from_main: Vector = [blank; piece_size],
  from_fine: Vector = [blank; piece_size],
  has_main: Bool = false,
  has_fine: Bool = false,
}

pub type Scatter {
  pieces: List<Piece> = [],
  pub readonly is_ascii: Bool = true,
  pub readonly width: Size = 0,
}

pub fn Scatter.new(columns: [Column]) -> Scatter {
  var scatter = Scatter {}
  for column in columns { scatter.add_column(column) }
  scatter
}

pub fn Scatter.followed_by(self, text: [u8]) -> Scatter {
  var longer = self
  for byte in text { longer.add_column(Column { lowest: byte }) }
  longer
}

fn Scatter.add_column(edit self, column: Column) {
  lane = @width % piece_size
  if lane == 0 { @pieces.push(Piece {}) }
  @width += 1
  if column.lowest >= 0x80 { @is_ascii = false }

  edit piece = @pieces[@pieces.size - 1]
  piece.lowest[lane] = column.lowest
  slot = column.slot else return
  if slot < vector_size {
    (piece.from_main[lane], piece.has_main) = (u8(slot), true)
  } else {
    (piece.from_fine[lane], piece.has_fine) = (u8(slot - vector_size), true)
  }
}

// Writes a block's first `count` lines at the start of `out`, and may spoil up to 31 bytes after
// them.
pub simd fn Scatter.run(self, digits: Digits, count: RowCount, edit out: [Ascii]) {
  require count > 0, count * @width <= out.size

  // A line's last piece spills into the next line, whose first piece then overwrites it.
  for number, piece in reverse @pieces {
    edit rest = out[number * piece_size..]
    if piece.has_fine {
      piece.run(true, true, @width, digits, count, edit rest)
    } else if piece.has_main {
      piece.run(true, false, @width, digits, count, edit rest)
    } else {
      piece.run(false, false, @width, digits, count, edit rest)
    }
  }
}

inline fn Piece.run(
  self,
  has_main: Bool,
  has_fine: Bool,
  width: Size,
  digits: Digits,
  count: RowCount,
  edit out: [Ascii],
) {
  if count == block_rows and (block_rows - 1) * width + piece_size <= out.size {
    for quarter in 0..4 {
      for n in 0..8 {
        bytes = @filled(has_main, has_fine, digits, (n * 4 + quarter) * vector_size)
        for k in 0..piece_size { out[(quarter * 8 + n) * width + k] = bytes[k] }
      }
    }

    return
  }

  for row in 0..count {
    shuffles.put(@filled(has_main, has_fine, digits, place_of(row)), edit out[row * width..])
  }
}

inline fn Piece.filled(
  self,
  has_main: Bool,
  has_fine: Bool,
  digits: Digits,
  place: Size,
) -> [Ascii; piece_size] {
  var bytes = @lowest, low: [Ascii; piece_size] = [0; piece_size]
  if has_main { add_slots(edit bytes, digits.main, place, @from_main) }
  if has_fine { add_slots(edit bytes, digits.fine, place, @from_fine) }
  for k in 0..piece_size { low[k] = bytes[k] & 0x7f }
  low
}

inline fn add_slots(edit bytes: Vector, plane: Plane, place: Size, shuffle: Vector) {
  var slots: Vector = [0; piece_size]
  for half in 0..2 {
    for k in 0..vector_size { slots[half * vector_size + k] = plane[place + k] }
  }

  for k in 0..piece_size { bytes[k] = bytes[k] +% shuffles.shuffled(slots, shuffle, k) }
}

// Completes the lines that `run` wrote, in the same memory.
pub fn Scatter.with_high_bits(self, take lines: List<Ascii>) -> List<u8> {
  var bytes = Text.of(lines).into_bytes()
  high_bits = List.filled_by(@width, at => @pieces[at / piece_size].lowest[at % piece_size] & 0x80)
  add_bits(edit bytes, high_bits.repeat(block_rows))
  bytes
}

simd fn add_bits(edit bytes: [u8], bits: [u8]) {
  for start in 0..bytes.size by bits.size {
    for at, edit byte in bytes[start..].first_items(bits.size) { byte |= bits[at] }
  }
}
