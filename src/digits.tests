test "a short cell is read at once exactly if it's all digits" {
  for size in 1..=4 {
    for at in 0..size {
      for byte in 0..256 {
        var bytes = copy "9079,,,,".bytes
        bytes[at] = u8(byte)
        expect short_count(bytes, 0, size).map(count => Int(count))
          == bytes[..size].parse_digits(10).map(count => Int(count))
      }
    }
  }
}
