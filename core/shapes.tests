fn plain_shape(run: [u8]) -> List<u8> {
  kinds = [
    "jan feb mar apr may jun jul aug sep oct nov dec",
    "mon tue wed thu fri sat sun",
    "am pm",
  ]
  for at, names in kinds {
    if names.words().any(name => run.equals_no_case_ascii(name)) { return [0xff, u8(at)] }
  }

  run.map(byte => if byte.is_digit() { u8('0') } else { byte })
}

fn plain_one_of_each(samples: [Str]) -> List<Str> {
  var found = List<Str>(), seen = List<List<u8>>()
  for sample in samples {
    shape = sample.bytes.chunks_by(byte => byte.is_letter()).flat_map(plain_shape)
    if not sample.is_empty() and not seen.has(shape) { found.push(sample) }
    seen.push(shape)
  }

  found
}

expect one_of_each(["10+01", "", "23-05", "n/a", "09+02", "", "11-11"]) == ["10+01", "23-05", "n/a"]

test "words of one kind have one shape, and no other letters have it" {
  samples: List<Str> = [
    "Okt 01", "Oct 01", "JAN 02", "Mon 01", "UTC 01", "sun 01", "Mmm 01", "dec 31",
  ]
  expect one_of_each(samples) == ["Okt 01", "Oct 01", "Mon 01", "UTC 01", "Mmm 01"]
}

test "any byte but another digit, or a letter of a word of the same kind, makes another shape" {
  first = each("2024-09-17T08:45:59", "Sun, 17 Jun 2024 08 AM")
  column = each(0..first.size)
  for byte in 0..128 {
    var bytes = copy first.bytes
    bytes[column] = u8(byte)
    second = bytes.utf8_lossy()
    expect one_of_each([first, second]) == plain_one_of_each([first, second])
  }
}

test "shapes are told apart as the plain version does" (prefix: Text, rows: List<(u8, u8)>) {
  texts = ["", "0", "9", "/", ":", "é", "12", "2024-01-", "Jan", "mAY", "Mon", "Mmm", "am", "PM"]
  owned = rows.map(((a, b)) => prefix + texts[a % texts.size] + texts[b % texts.size])
  samples = owned.map(sample => sample[..])
  expect one_of_each(samples) == plain_one_of_each(samples)
}
