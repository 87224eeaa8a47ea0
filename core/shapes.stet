// A sample's shape is its text with 0 for every digit. Samples of one shape suggest the same
// patterns.

// Eight bytes of a shape. Each byte of `slack` is 127, less the most that a sample's may differ by.
data Word { picture: u64, slack: u64 }

type Shape { size: Size = 0, words: List<Word> = [] } where 8 * words.size < size + 8

// Returns the first sample of each shape, apart from the empty one.
pub fn one_of_each(samples: [Str]) -> List<Str> {
  var found = List<Str>(), seen = Set<List<u8>>(), picture = List<u8>()

  // A column usually has one shape, or two if its offsets have both signs.
  var latest = Shape {}, earlier = Shape {}
  for sample in samples {
    if latest.matches(sample) | earlier.matches(sample) | sample.is_empty() { continue }

    picture.clear()
    for byte in sample.bytes {
      picture.push(if byte.is_digit() { '0' } else { byte })
    }

    swap(edit latest, edit earlier)
    latest.set(picture)
    if seen.has(picture) { continue }
    seen.add(picture)
    found.push(sample)
  }

  found
}

fn Shape.set(edit self, picture: [u8]) {
  @words.clear()
  @size = picture.size
  for number in 0..picture.size.ceil_div(8) {
    bytes = picture[8 * number..].first_items(8)
    var slack = [u8(127); 8]
    for at, byte in bytes {
      slack[at] = if byte == '0' { 127 - 9 } else { 127 }
    }

    @words.push(Word { picture: bytes.load_le64_padded(), slack: slack.load_le64(0) })
  }
}

inline fn Shape.matches(self, sample: [u8]) -> Bool {
  if sample.size != @size { return false }

  // A byte that differs by too much has its high bit set, before or after the slack is added.
  var excess: u64 = 0
  for number, word in @words {
    difference = sample[8 * number..].load_le64_padded() ^ word.picture
    excess |= difference | (difference +% word.slack)
  }

  excess & 0x8080_8080_8080_8080 == 0
}
