// Compiles a pattern into byte shuffles, which move digits between a timestamp's columns and their
// standard slots. A timestamp is handled in pieces of 16 bytes, so it can have any width.

import masks
import ./pattern { Pattern, Span }

pub const block_rows = 64
pub const vector_size = 16

pub type RowCount = Int where 0 <= it <= block_rows
pub type Plane = [u8; block_rows * vector_size]

// A block of timestamps in standard form. Each has 16 slots in each plane, and each slot holds the
// value of one digit.
//
//   main  Y Y Y Y  M M D D  h h m m  s s . .
//   fine  . f f f  . f f f  ± f f f  z z z z
//
// The fraction is grouped into milliseconds, microseconds and nanoseconds. Most layouts have no
// fraction or offset, and never touch the fine plane.
pub data Digits {
  main: Plane = [0; block_rows * vector_size],
  fine: Plane = [0; block_rows * vector_size],
}

// A sign's slot holds its distance from '+'. A comma lies between the two, and gets past `gather`.
pub const plus = 0
pub const comma = 1
pub const minus = 2

type Vector = [u8; vector_size]

// For each byte of a result, the byte of the source that goes there.
type Shuffle = [u8; vector_size]

// In a Shuffle, this asks for a zero, as it does in the processor's own instruction.
const blank: u8 = 0x80

// The main plane has slots 0 to 15, and the fine one 16 to 31.
fn slot_of(span: Span, digit: Size) -> Size {
  match span.field {
    :year => 4 - span.size + digit
    :month => 4 + digit
    :day => 6 + digit
    :hour => 8 + digit
    :minute => 10 + digit
    :second => 12 + digit
    :fraction => 17 + digit + digit / 3
    :offset_sign => 24
    :offset_hour => 28 + digit
    :offset_minute => 30 + digit
  }
}

// A column may hold any byte from `lowest` to `lowest + range`.
data Column { lowest: u8, range: u8 = 0, slot: Size? = none }

fn columns_of(pattern: Pattern) -> List<Column> {
  var columns = pattern.picture.map(byte => Column { lowest: byte })
  for span in pattern.spans {
    for digit in 0..span.size {
      edit column = columns[span.start + digit]
      column.range = if span.field is :offset_sign { minus } else { 9 }
      column.slot = slot_of(span, digit)
    }
  }

  columns
}

pub fn uses_fine_plane(pattern: Pattern) -> Bool {
  pattern.has(:fraction) or pattern.has(:offset_sign)
}

inline fn shuffled(source: Vector, shuffle: Shuffle, lane: Int) -> u8 {
  require 0 <= lane < vector_size

  if shuffle[lane] >= blank { 0 } else { source[Int(shuffle[lane] & 15)] }
}

// Lanes past the end of a narrow timestamp keep these defaults, which accept any byte and drop it.
data GatherPiece {
  lowest: Vector = [0; vector_size],
  range: Vector = [255; vector_size],
  to_main: Shuffle = [blank; vector_size],
  to_fine: Shuffle = [blank; vector_size],
}

type Reach = Size where it >= vector_size

pub type Gather {
  pieces: List<GatherPiece>,
  has_fine: Bool,

  // The digits of the fields that the layout lacks: 1970-01-01, at midnight.
  implied: Vector,

  // How many bytes are loaded for each row, which is more than a narrow timestamp has.
  pub readonly reach: Reach,
}

pub fn Gather.new(pattern: Pattern) -> Gather {
  columns = columns_of(pattern)
  reach = max(columns.size, vector_size)
  pieces = List.filled_by(reach.ceil_div(vector_size), number => {
    gather_piece(columns, piece_start(number, reach))
  })

  var implied: Vector = [0; vector_size]
  if not pattern.has(:year) { implied[..4].copy_from([1, 9, 7, 0]) }
  if not pattern.has(:month) { implied[5] = 1 }
  if not pattern.has(:day) { implied[7] = 1 }
  Gather { pieces, has_fine: uses_fine_plane(pattern), implied, reach }
}

// The last piece overlaps the one before it, so that it stays inside the timestamp.
inline fn piece_start(number: Size, reach: Reach) -> Size {
  min(number * vector_size, reach - vector_size)
}

fn gather_piece(columns: [Column], start: Size) -> GatherPiece {
  var piece = GatherPiece {}
  for lane, column in columns[start..].first_items(vector_size) {
    piece.lowest[lane] = column.lowest
    piece.range[lane] = column.range
    slot = column.slot else continue
    if slot < vector_size {
      piece.to_main[slot] = u8(lane)
    } else {
      piece.to_fine[slot - vector_size] = u8(lane)
    }
  }

  piece
}

// Gathers `count` timestamps that begin `stride` bytes apart. A row's item of `mismatches` is 0
// only if all its bytes are ones that their columns allow.
pub simd fn Gather.run(
  self,
  text: [u8],
  stride: Size,
  count: RowCount,
  edit digits: Digits,
  edit mismatches: [u16; block_rows],
) {
  require count == 0 or (count - 1) * stride + @reach <= text.size

  // Each arm gets its own copy of the loop, which is unrolled for that many pieces.
  match (@pieces.size, @has_fine) {
    (1, false) => @run_with(@pieces[..1], false, text, stride, count, edit digits, edit mismatches)
    (2, false) => @run_with(@pieces[..2], false, text, stride, count, edit digits, edit mismatches)
    (2, true) => @run_with(@pieces[..2], true, text, stride, count, edit digits, edit mismatches)
    (3, true) => @run_with(@pieces[..3], true, text, stride, count, edit digits, edit mismatches)
    else => @run_with(@pieces, @has_fine, text, stride, count, edit digits, edit mismatches)
  }
}

inline fn Gather.run_with(
  self,
  pieces: [GatherPiece],
  has_fine: Bool,
  text: [u8],
  stride: Size,
  count: RowCount,
  edit digits: Digits,
  edit mismatches: [u16; block_rows],
) {
  reach = @reach
  implied = @implied
  for row in 0..count {
    // The next blocks arrive from memory while this one is decoded.
    text.prefetch((row + 2 * block_rows) *% stride)
    source = text[row * stride..][..reach]
    var main = implied, fine: Vector = [0; vector_size], excess: Vector = [0; vector_size]
    for number in 0..pieces.size {
      piece = pieces[number]
      start = piece_start(number, reach)
      var values: Vector = [0; vector_size]
      for k in 0..vector_size { values[k] = source[start + k] -% piece.lowest[k] }
      for k in 0..vector_size { excess[k] |= values[k].saturating_sub(piece.range[k]) }
      for k in 0..vector_size { main[k] |= shuffled(values, piece.to_main, k) }
      for k in 0..vector_size { fine[k] |= shuffled(values, piece.to_fine, k) }
    }

    mismatches[row] = masks.bitmask_x16(k => excess[k] != 0)
    for k in 0..vector_size { digits.main[row * vector_size + k] = main[k] }
    if has_fine {
      for k in 0..vector_size { digits.fine[row * vector_size + k] = fine[k] }
    }
  }
}

data ScatterPiece {
  lowest: Vector = [0; vector_size],
  from_main: Shuffle = [blank; vector_size],
  from_fine: Shuffle = [blank; vector_size],
}

pub type Scatter { pieces: List<ScatterPiece> = [], has_fine: Bool, pub readonly width: Size = 0 }

pub fn Scatter.new(pattern: Pattern) -> Scatter {
  var scatter = Scatter { has_fine: uses_fine_plane(pattern) }
  for column in columns_of(pattern) { scatter.add_column(column) }
  scatter
}

pub fn Scatter.followed_by(self, text: [u8]) -> Scatter {
  var longer = self
  for byte in text { longer.add_column(Column { lowest: byte }) }
  longer
}

fn Scatter.add_column(edit self, column: Column) {
  lane = @width % vector_size
  if lane == 0 { @pieces.push(ScatterPiece {}) }
  @width += 1

  edit piece = @pieces[@pieces.size - 1]
  piece.lowest[lane] = column.lowest
  slot = column.slot else return
  if slot < vector_size {
    piece.from_main[lane] = u8(slot)
  } else {
    piece.from_fine[lane] = u8(slot - vector_size)
  }
}

// Appends the first `count` timestamps to `out`.
pub simd fn Scatter.run(self, digits: Digits, count: RowCount, edit out: List<u8>) {
  // A row's last piece spills into the next row, which then overwrites it.
  start = out.size
  out.grow_by(count * @width + vector_size, 0)
  match (@pieces.size, @has_fine) {
    (1, false) => scatter_rows(@pieces[..1], false, @width, digits, count, edit out[start..])
    (2, false) => scatter_rows(@pieces[..2], false, @width, digits, count, edit out[start..])
    (2, true) => scatter_rows(@pieces[..2], true, @width, digits, count, edit out[start..])
    (3, true) => scatter_rows(@pieces[..3], true, @width, digits, count, edit out[start..])
    else => scatter_rows(@pieces, @has_fine, @width, digits, count, edit out[start..])
  }

  out.truncate(start + count * @width)
}

inline fn scatter_rows(
  pieces: [ScatterPiece],
  has_fine: Bool,
  width: Size,
  digits: Digits,
  count: RowCount,
  edit out: [u8],
) {
  for row in 0..count {
    edit target = out[row * width..][..pieces.size * vector_size]
    var main: Vector = [0; vector_size], fine: Vector = [0; vector_size]
    for k in 0..vector_size { main[k] = digits.main[row * vector_size + k] }
    for k in 0..vector_size { fine[k] = digits.fine[row * vector_size + k] }
    for number in 0..pieces.size {
      piece = pieces[number]
      var bytes = piece.lowest
      for k in 0..vector_size { bytes[k] = bytes[k] +% shuffled(main, piece.from_main, k) }
      if has_fine {
        for k in 0..vector_size { bytes[k] = bytes[k] +% shuffled(fine, piece.from_fine, k) }
      }

      for k in 0..vector_size { target[number * vector_size + k] = bytes[k] }
    }
  }
}
