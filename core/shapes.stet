// A sample's shape is its text with 0 for every digit, and a mark for the kind of each word that a
// layout reads. Samples of one shape suggest the same patterns.

import ./words { Kind }

// A word's mark is this plus the position of its kind. No text has those bytes.
const first_mark: u8 = 0xfd

// Eight bytes of a shape. Each byte of `slack` is 127, less the most that a sample's may differ by.
data Chunk { picture: u64, slack: u64 }

data Word { start: Size, kind: Kind }

type Shape { size: Size = 0, chunks: List<Chunk> = [], words: List<Word> = [] }
  where 8 * chunks.size < size + 8

// Returns the first sample of each shape, apart from the empty one.
pub fn one_of_each(samples: [Str]) -> List<Str> {
  var found = List<Str>(), seen = Set<List<u8>>(), picture = List<u8>()

  // A column usually has one shape, or two if its offsets have both signs.
  var latest = Shape {}, earlier = Shape {}, rest = samples
  while find_unlike(rest, latest, earlier) is some(at) {
    decreases rest.size

    sample = rest[at]
    rest = rest[at + 1..]
    picture.clear()
    for byte in sample.bytes {
      picture.push(if byte.is_digit() { '0' } else { byte })
    }

    swap(edit latest, edit earlier)
    latest.set(edit picture)
    if seen.has(picture) { continue }
    seen.add(picture)
    found.push(sample)
  }

  found
}

// Finds the first sample that isn't empty, and has neither shape.
fn find_unlike(samples: [Str], a: Shape, b: Shape) -> Size? {
  claim if result is some(at) { at < samples.size }

  if a.words.is_empty() and b.words.is_empty() {
    return samples.find_where(
      sample => not (a.matches(sample) | b.matches(sample) | sample.is_empty())
    )
  }

  samples.find_where(
    sample => not (a.matches_words_too(sample) or b.matches_words_too(sample) or sample.is_empty())
  )
}

// Takes a sample with 0 for every digit, and marks its words.
fn Shape.set(edit self, edit picture: [u8]) {
  mark_words(edit picture, edit @words)
  @chunks.clear()
  @size = picture.size
  for number in 0..picture.size.ceil_div(8) {
    bytes = picture[8 * number..].first_items(8)
    var lowest = [u8(0); 8], slack = [u8(127); 8]
    for at, byte in bytes {
      // Every letter is among the 64 bytes that begin with '@'.
      lowest[at] = if byte >= first_mark { '@' } else { byte }
      slack[at] = if byte >= first_mark { 127 - 63 } else if byte == '0' { 127 - 9 } else { 127 }
    }

    @chunks.push(Chunk { picture: lowest.load_le64(0), slack: slack.load_le64(0) })
  }
}

fn mark_words(edit picture: [u8], edit found: List<Word>) {
  found.clear()
  var start: Size = 0
  for end in 0..=picture.size {
    if end < picture.size and picture[end].is_letter() { continue }
    if start < end and words.kind_of(picture[start..end]) is some(kind) {
      picture[start..end].fill(first_mark + u8(Int(kind)))
      found.push(Word { start, kind })
    }

    start = end + 1
  }
}

// This takes any letters for a word.
inline fn Shape.matches(self, sample: [u8]) -> Bool {
  if sample.size != @size { return false }

  // A byte that differs by too much has its high bit set, before or after the slack is added.
  var excess: u64 = 0
  for number, chunk in @chunks {
    difference = sample[8 * number..].load_le64_padded() ^ chunk.picture
    excess |= difference | (difference +% chunk.slack)
  }

  excess & 0x8080_8080_8080_8080 == 0
}

fn Shape.matches_words_too(self, sample: [u8]) -> Bool {
  @matches(sample) and @words.all(word => {
    letters = sample.slice(word.start, word.start + word.kind.symbol.size) else return false
    words.kind_of(letters) == word.kind
  })
}
