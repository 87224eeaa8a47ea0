// Compiles a pattern into byte shuffles, which move digits between a timestamp's columns and their
// standard slots. A timestamp is handled in pieces of 16 bytes, so it can have any width.

import masks
import ./pattern { Pattern, Span }

pub const block_rows = 64
pub const vector_size = 16

pub type RowCount = Int where 0 <= it <= block_rows
pub type Plane = [u8; block_rows * vector_size]

// A block of timestamps in standard form. Each has 16 slots in each plane, and each slot holds the
// value of one digit.
//
//   main  Y Y Y Y  M M D D  h h m m  s s . .
//   fine  . f f f  . f f f  ± f f f  z z z z
//
// The fraction is grouped into milliseconds, microseconds and nanoseconds. Most layouts have no
// fraction or offset, and never touch the fine plane.
pub data Digits {
  main: Plane = [0; block_rows * vector_size],
  fine: Plane = [0; block_rows * vector_size],
}

// A sign's slot holds its distance from '+'. A comma lies between the two, and gets past `gather`.
pub const plus = 0
pub const comma = 1
pub const minus = 2

type Vector = [u8; vector_size]

// For each byte of a result, the byte of the source that goes there.
type Shuffle = [u8; vector_size]

// In a Shuffle, this asks for a zero, as it does in the processor's own instruction.
const blank: u8 = 0x80

// The main plane has slots 0 to 15, and the fine one 16 to 31.
fn slot_of(span: Span, digit: Size) -> Size {
  match span.field {
    :year => 4 - span.size + digit
    :month => 4 + digit
    :day => 6 + digit
    :hour => 8 + digit
    :minute => 10 + digit
    :second => 12 + digit
    :fraction => 17 + digit + digit / 3
    :offset_sign => 24
    :offset_hour => 28 + digit
    :offset_minute => 30 + digit
  }
}

// A column may hold any byte from `lowest` to `lowest + range`.
data Column { lowest: u8, range: u8 = 0, slot: Size? = none }

fn columns_of(pattern: Pattern) -> List<Column> {
  var columns = pattern.picture.map(byte => Column { lowest: byte })
  for span in pattern.spans {
    for digit in 0..span.size {
      edit column = columns[span.start + digit]
      column.range = if span.field is :offset_sign { minus } else { 9 }
      column.slot = slot_of(span, digit)
    }
  }

  columns
}

pub fn uses_fine_plane(pattern: Pattern) -> Bool {
  pattern.has(:fraction) or pattern.has(:offset_sign)
}

inline fn shuffled(source: Vector, shuffle: Shuffle, lane: Int) -> u8 {
  require 0 <= lane < vector_size

  if shuffle[lane] >= blank { 0 } else { source[Int(shuffle[lane] & 15)] }
}

// Lanes past the end of a narrow timestamp keep these defaults, which accept any byte and drop it.
data GatherPiece {
  start: Size,
  lowest: Vector = [0; vector_size],
  range: Vector = [255; vector_size],
  to_main: Shuffle = [blank; vector_size],
  to_fine: Shuffle = [blank; vector_size],
}

pub type Gather {
  pieces: List<GatherPiece>,
  has_fine: Bool,

  // The digits of the fields that the layout lacks: 1970-01-01, at midnight.
  implied: Vector,

  // How many bytes are loaded for each row, which is more than a narrow timestamp has.
  pub readonly reach: Size,
}

pub fn Gather.new(pattern: Pattern) -> Gather {
  columns = columns_of(pattern)
  reach = max(columns.size, vector_size)

  // The last piece overlaps the one before it, so that it stays inside the timestamp.
  pieces = List.filled_by(reach.ceil_div(vector_size), number => {
    gather_piece(columns, min(number * vector_size, reach - vector_size))
  })

  var implied: Vector = [0; vector_size]
  if not pattern.has(:year) { implied[..4].copy_from([1, 9, 7, 0]) }
  if not pattern.has(:month) { implied[5] = 1 }
  if not pattern.has(:day) { implied[7] = 1 }
  Gather { pieces, has_fine: uses_fine_plane(pattern), implied, reach }
}

fn gather_piece(columns: [Column], start: Size) -> GatherPiece {
  var piece = GatherPiece { start }
  for lane, column in columns[start..].first_items(vector_size) {
    piece.lowest[lane] = column.lowest
    piece.range[lane] = column.range
    slot = column.slot else continue
    if slot < vector_size {
      piece.to_main[slot] = u8(lane)
    } else {
      piece.to_fine[slot - vector_size] = u8(lane)
    }
  }

  piece
}

// Gathers `count` timestamps that begin `stride` bytes apart. A row's item of `mismatches` is 0
// only if all its bytes are ones that their columns allow.
pub simd fn Gather.run(
  self,
  text: [u8],
  stride: Size,
  count: RowCount,
  edit digits: Digits,
  edit mismatches: [u16; block_rows],
) {
  require count == 0 or (count - 1) * stride + @reach <= text.size

  pieces = @pieces[..]
  for row in 0..count {
    source = text[row * stride..][..@reach]
    var main = @implied, fine: Vector = [0; vector_size], excess: Vector = [0; vector_size]
    for piece in pieces {
      bytes = source[piece.start..][..vector_size]
      var values: Vector = [0; vector_size]
      for k in 0..vector_size { values[k] = bytes[k] -% piece.lowest[k] }
      for k in 0..vector_size { excess[k] |= values[k].saturating_sub(piece.range[k]) }
      for k in 0..vector_size { main[k] |= shuffled(values, piece.to_main, k) }
      for k in 0..vector_size { fine[k] |= shuffled(values, piece.to_fine, k) }
    }

    mismatches[row] = masks.bitmask_x16(k => excess[k] != 0)
    for k in 0..vector_size { digits.main[row * vector_size + k] = main[k] }
    if @has_fine {
      for k in 0..vector_size { digits.fine[row * vector_size + k] = fine[k] }
    }
  }
}

data ScatterPiece {
  lowest: Vector = [0; vector_size],
  from_main: Shuffle = [blank; vector_size],
  from_fine: Shuffle = [blank; vector_size],
}

pub type Scatter { pieces: List<ScatterPiece> = [], pub readonly width: Size = 0 }

pub fn Scatter.new(pattern: Pattern) -> Scatter {
  var scatter = Scatter {}
  for column in columns_of(pattern) { scatter.add_column(column) }
  scatter
}

pub fn Scatter.followed_by(self, text: [u8]) -> Scatter {
  var longer = self
  for byte in text { longer.add_column(Column { lowest: byte }) }
  longer
}

fn Scatter.add_column(edit self, column: Column) {
  lane = @width % vector_size
  if lane == 0 { @pieces.push(ScatterPiece {}) }
  @width += 1

  edit piece = @pieces[@pieces.size - 1]
  piece.lowest[lane] = column.lowest
  slot = column.slot else return
  if slot < vector_size {
    piece.from_main[lane] = u8(slot)
  } else {
    piece.from_fine[lane] = u8(slot - vector_size)
  }
}

// Appends the first `count` timestamps to `out`.
pub simd fn Scatter.run(self, digits: Digits, count: RowCount, edit out: List<u8>) {
  // A row's last piece spills into the next row, which then overwrites it.
  start = out.size
  out.grow_by(count * @width + vector_size, 0)
  for row in 0..count {
    var main: Vector = [0; vector_size], fine: Vector = [0; vector_size]
    for k in 0..vector_size { main[k] = digits.main[row * vector_size + k] }
    for k in 0..vector_size { fine[k] = digits.fine[row * vector_size + k] }
    for number, piece in @pieces {
      var bytes: Vector = [0; vector_size]
      for k in 0..vector_size {
        value = shuffled(main, piece.from_main, k) | shuffled(fine, piece.from_fine, k)
        bytes[k] = piece.lowest[k] +% value
      }

      at = start + row * @width + number * vector_size
      out[at..at + vector_size].copy_from(bytes)
    }
  }

  out.truncate(start + count * @width)
}
