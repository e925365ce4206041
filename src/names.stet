// Numbers the names of boxes or districts, which match whatever their case.
import unicode

pub type Names { positions: Map<List<u8>, Size> = Map() }

pub fn Names.new() -> Names { Names {} }

// Returns the name's position, which is the next one if it's new.
pub fn Names.add(edit self, name: Str) -> Size {
  with_key(name, key => @positions.get_or_insert(key, @positions.size))
}

pub fn Names.find(self, name: Str) -> Size? { with_key(name, key => @positions.get(key)) }

// Passes on `unicode.name_key(name)`, which for a short ASCII name needs no tables and no memory.
inline fn with_key<T: Plain>(name: Str, f: fn([u8]) -> T) -> T {
  var key = [u8(0); 32]
  if name.size > key.size or not name.is_ascii() { return f(unicode.name_key(name).bytes) }
  trimmed = unicode.trim(name)
  for at, byte in trimmed.bytes { key[at] = byte.lower_ascii() }
  f(key[..trimmed.size])
}
