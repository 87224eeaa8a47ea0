fn plain_one_of_each(samples: [Str]) -> List<Str> {
  var found = List<Str>(), seen = List<List<u8>>()
  for sample in samples {
    shape = sample.bytes.map(byte => if byte.is_digit() { u8('0') } else { byte })
    if not sample.is_empty() and not seen.has(shape) { found.push(sample) }
    seen.push(shape)
  }

  found
}

expect one_of_each(["10+01", "", "23-05", "n/a", "09+02", "", "11-11"]) == ["10+01", "23-05", "n/a"]

test "any byte but another digit makes another shape" {
  first = "2024-09-17T08:45:59"
  column = each(0..first.size)
  for byte in 0..128 {
    var bytes = copy first.bytes
    bytes[column] = u8(byte)
    second = bytes.utf8_lossy()
    expect one_of_each([first, second]) == plain_one_of_each([first, second])
  }
}

test "shapes are told apart as the plain version does" (prefix: Text, rows: List<(u8, u8)>) {
  texts = ["", "0", "9", "/", ":", "é", "12", "2024-01-"]
  owned = rows.map(((a, b)) => prefix + texts[a % texts.size] + texts[b % texts.size])
  samples = owned.map(sample => sample[..])
  expect one_of_each(samples) == plain_one_of_each(samples)
}
