test "every number is spelled with its own digits" {
  for number in 0..100 {
    expect spelling(u16(number)).le_bytes() == [u8(number / 10), u8(number % 10)]
  }
}
