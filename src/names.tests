test "a name's key is the library's" (name: Text, ascii: List<u8>) {
  for each_name in [name, ascii.map(byte => byte / 2).utf8_lossy()] {
    expect with_key(each_name, key => key == unicode.name_key(each_name).bytes)
  }
}

test "names are numbered as a Map would number their keys" (numbers: List<u16>) {
  var names = Names(), plain = Map<Text, Size>()
  for number in numbers + List.filled_by(100, at => u16(at * 7)) {
    name = "{["box", "BOX", "Dún", "DÚN", ""][number % 5]}{number / 5 % 200}"
    key = unicode.name_key(name)
    expect names.find(name) == plain.get(key).map(position => Size(position))
    expect names.add(name) == plain.get_or_insert(key, plain.size)
  }
}

test "every ASCII character gets the library's key, on both sides of the short names' limit" {
  for byte in 0..128 {
    for size in [0, 29, 30, 31] {
      name = "{Char(u8(byte))}{"A".repeat(size)}{Char(u8(byte))}"
      expect with_key(name, key => key == unicode.name_key(name).bytes)
    }
  }
}
