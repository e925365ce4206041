test "a name's key is the library's" (name: Text, ascii: List<u8>) {
  for each_name in [name, ascii.map(byte => byte / 2).utf8_lossy()] {
    expect with_key(each_name, key => key == unicode.name_key(each_name).bytes)
  }
}
