// Compiles a pattern into byte shuffles, which move digits from a timestamp's columns to their
// standard slots. A timestamp is handled in pieces of 16 bytes, so it can have any width.

import ./pattern { Pattern }
import ./slots { Column, columns_of }

pub const block_rows = 32
pub const vector_size = 16

pub type RowCount = Int where 0 <= it <= block_rows
pub type Row = Int where 0 <= it < block_rows

// A number for each row of a block.
pub type Lanes = [u16; block_rows]

// Sixteen bytes from each of four rows.
type Quad = [u8; 4 * vector_size]

// Eight quads. Quad `n` has rows `n`, `n + 8`, `n + 16` and `n + 24`, since turning that order into
// lanes moves no byte out of its quarter of a vector.
pub type Plane = [u8; block_rows * vector_size]

// Returns where a row's slots begin in a plane.
pub inline fn place_of(row: Row) -> Size { (row % 8 * 4 + row / 8) * vector_size }

// A block of timestamps in standard form. Each has its first 16 slots in the main plane, and the
// others in the fine one. Most layouts have no fraction or offset, and never touch the fine plane.
pub data Digits {
  main: Plane = [0; block_rows * vector_size],
  fine: Plane = [0; block_rows * vector_size],
}

// Stores as many of a vector's items as `out` has room for.
pub inline fn put<T: Plain, n>(items: [T; n], edit out: [T]) {
  if out.size >= n {
    for k in 0..n { out[k] = items[k] }
  } else {
    // Slicing a copy lets `items` stay in registers.
    var spare = copy items
    out.copy_from(spare[..out.size])
  }
}

pub fn uses_fine_plane(pattern: Pattern) -> Bool {
  pattern.has(:fraction) or pattern.has(:offset_sign)
}

// In a shuffle, this asks for a zero, as it does in the processor's own instruction.
pub const blank: u8 = 0x80

// Returns byte `k` of a shuffle's result. Each 16 bytes are shuffled among themselves. Without the
// `& 15`, the code for AVX2 is several times slower.
pub inline fn shuffled<n>(source: [u8; n], shuffle: [u8; n], k: Size) -> u8 {
  require k < n, n == 32 or n == 64

  if shuffle[k] >= blank { 0 } else { source[(k & (n - 16)) + Int(shuffle[k] & 15)] }
}

// Each array has the same 16 items four times. Those past the end of a very narrow timestamp keep
// these defaults, which accept any byte and drop it.
data GatherPiece {
  lowest: Quad = [0; 64],
  range: Quad = [255; 64],
  to_main: Quad = [blank; 64],
  to_fine: Quad = [blank; 64],
}

const half = vector_size / 2

pub type Gather {
  pieces: List<GatherPiece>,
  has_fine: Bool,

  // The digits of the fields that the layout lacks: 1970-01-01, at midnight.
  implied: Quad,

  // This stands in for a row of the wrong width. It's as long as what's loaded for each row, which
  // is more than a very narrow timestamp has, and no column allows its bytes.
  pub readonly misfit: List<u8> where it.size >= half,
}

pub fn Gather.new(pattern: Pattern) -> Gather {
  proved require pattern.is_valid()

  columns = columns_of(pattern)
  reach = max(columns.size, half)
  pieces =
    List.filled_by(reach.ceil_div(vector_size), number => gather_piece(columns, number, reach))

  var implied: Quad = [0; 64]
  if not pattern.has(:year) { implied[..4].copy_from([1, 9, 7, 0]) }
  if not pattern.has(:month) { implied[5] = 1 }
  if not pattern.has(:day) { implied[7] = 1 }
  repeat_quarter(edit implied)
  Gather { pieces, has_fine: uses_fine_plane(pattern), implied, misfit: List.filled(reach, 0xff) }
}

// The last piece overlaps the one before it, so that it stays inside the timestamp.
inline fn piece_start(number: Size, reach: Size) -> Size {
  require reach >= vector_size

  min(number * vector_size, reach - vector_size)
}

// A timestamp that has only one piece is loaded as its first 8 bytes and its last 8.
fn column_at(number: Size, lane: Size, reach: Size) -> Size {
  if reach > vector_size { return piece_start(number, reach) + lane }
  if lane < half { lane } else { reach - vector_size + lane }
}

fn gather_piece(columns: [Column], number: Size, reach: Size) -> GatherPiece {
  var piece = GatherPiece {}
  for lane in 0..vector_size {
    column = columns.get(column_at(number, lane, reach)) else continue
    piece.lowest[lane] = column.lowest
    piece.range[lane] = column.range
    slot = column.slot else continue
    edit shuffle = if slot < vector_size { piece.to_main } else { piece.to_fine }
    shuffle[slot % vector_size] = u8(lane)
  }

  repeat_quarter(edit piece.lowest)
  repeat_quarter(edit piece.range)
  repeat_quarter(edit piece.to_main)
  repeat_quarter(edit piece.to_fine)
  piece
}

fn repeat_quarter(edit items: Quad) {
  for quarter in 1..4 { items.copy_items(0, quarter * vector_size, vector_size) }
}

// Gathers a block of cells. A row's item of `mismatches` is 0 only if it has the right width, and
// all its bytes are ones that their columns allow.
pub simd fn Gather.run_cells(self, cells: [Str], edit digits: Digits, edit mismatches: Lanes) {
  require cells.size >= block_rows

  misfit = @misfit[..]

  // Later blocks arrive from memory while this one is decoded: first their cells, and then the text
  // that those point to.
  ahead = cells[min(2 * block_rows, cells.size - block_rows)..][..block_rows]
  @run(edit digits, edit mismatches, row => {
    if row % 4 == 0 { cells.prefetch(row + 6 * block_rows) }
    ahead[row].bytes.prefetch(0)
    if cells[row].size == misfit.size { cells[row].bytes } else { misfit }
  })
}

// The same, for timestamps that begin `stride` bytes apart.
pub simd fn Gather.run_records(
  self,
  text: [u8],
  stride: Size,
  edit digits: Digits,
  edit mismatches: Lanes,
) {
  require (block_rows - 1) * stride + @misfit.size <= text.size

  reach = @misfit.size

  // At the end of the text, what comes next is another core's.
  ahead = if 2 * block_rows * stride < text.size { 2 * block_rows * stride } else { 0 }
  @run(edit digits, edit mismatches, row => {
    source = text[row * stride..][..reach]
    source.prefetch(ahead)
    source
  })
}

// A row is loaded as two halves of one piece, as two pieces, or as any number of them.
type Loads = halves | ends | any

inline fn Gather.run(self, edit digits: Digits, edit mismatches: Lanes, text_of: fn(Row) -> [u8]) {
  // Each arm gets its own copy of the loop.
  match (@misfit.size, @has_fine) {
    (0..=16, false) => @run_with(:halves, false, edit digits, edit mismatches, text_of)
    (0..=16, true) => @run_with(:halves, true, edit digits, edit mismatches, text_of)
    (17..=32, false) => @run_with(:ends, false, edit digits, edit mismatches, text_of)
    else => @run_with(:any, true, edit digits, edit mismatches, text_of)
  }
}

inline fn Gather.run_with(
  self,
  loads: Loads,
  has_fine: Bool,
  edit digits: Digits,
  edit mismatches: Lanes,
  text_of: fn(Row) -> [u8],
) {
  reach = @misfit.size
  (first, last) = (@pieces[0], @pieces[@pieces.size - 1])
  var excesses = [[u16(0); block_rows]; 8]
  for n in 0..8 {
    rows = [text_of(n), text_of(n + 8), text_of(n + 16), text_of(n + 24)]
    var found = Found { main: @implied }, bytes: Quad = [0; 64]
    if loads is :halves {
      for quarter in 0..4 {
        for k in 0..half { bytes[quarter * vector_size + k] = rows[quarter][k] }
        for k in 0..half {
          bytes[quarter * vector_size + half + k] = rows[quarter][reach - half + k]
        }
      }

      found.add(first, bytes)
    } else {
      found.add(first, load_quad(rows, 0))
      found.add(last, load_quad(rows, reach - vector_size))
      if loads is :any {
        for number in 1..@pieces.size - 1 {
          found.add(@pieces[number], load_quad(rows, number * vector_size))
        }
      }
    }

    for k in 0..32 { excesses[n][k] = found.excess.load_le16(2 * k) }
    for k in 0..64 { digits.main[n * 64 + k] = found.main[k] }
    if has_fine {
      for k in 0..64 { digits.fine[n * 64 + k] = found.fine[k] }
    }
  }

  all = merged(
    merged(merged(excesses[0], excesses[1], 1), merged(excesses[2], excesses[3], 1), 2),
    merged(merged(excesses[4], excesses[5], 1), merged(excesses[6], excesses[7], 1), 2),
    4,
  )
  for row in 0..block_rows { mismatches[row] = all[row] }
}

inline fn load_quad(rows: [[u8]; 4], start: Size) -> Quad {
  var bytes: Quad = [0; 64]
  for quarter in 0..4 {
    piece = rows[quarter][start..][..vector_size]
    for k in 0..vector_size { bytes[quarter * vector_size + k] = piece[k] }
  }

  bytes
}

// What's been gathered of four rows. `excess` is 0 where every byte has been in its range.
data Found { main: Quad, fine: Quad = [0; 64], excess: Quad = [0; 64] }

inline fn Found.add(edit self, piece: GatherPiece, bytes: Quad) {
  var values: Quad = [0; 64]
  for k in 0..64 { values[k] = bytes[k] -% piece.lowest[k] }
  for k in 0..64 { @excess[k] |= values[k].saturating_sub(piece.range[k]) }
  for k in 0..64 { @main[k] |= shuffled(values, piece.to_main, k) }
  for k in 0..64 { @fine[k] |= shuffled(values, piece.to_fine, k) }
}

// Folds each quarter of `a` and of `b` in half, and interleaves the two in runs of `run` lanes.
inline fn merged(a: Lanes, b: Lanes, run: Size) -> Lanes {
  both = [a, b]
  var low: Lanes = [0; 32], high: Lanes = [0; 32]
  for k in 0..32 {
    low[k] = both[k / run % 2][k / 8 * 8 + k % 8 / (2 * run) * run + k % run]
  }

  for k in 0..32 {
    high[k] = both[k / run % 2][k / 8 * 8 + k % 8 / (2 * run) * run + k % run + 4]
  }

  for k in 0..32 { low[k] |= high[k] }
  low
}
