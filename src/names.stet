// Numbers the names of boxes or districts, which match whatever their case.
//
// A Map would give each name an allocation of its own, and take five times the memory.
import unicode

pub type Names {
  keys: List<u8> = [],        // end to end
  edges: List<Size> = [0],    // of the keys
  table: List<u32> = [0, 0],  // 1 + a position, or 0. Its size is a power of 2, and half is spare.
}

pub fn Names.new() -> Names { Names {} }

// Returns the name's position, which is the next one if it's new.
pub fn Names.add(edit self, name: Str) -> Size {
  with_key(name, key => {
    place = @place_of(key)
    if @table[place] != 0 { return Size(@table[place] - 1) }
    position = @edges.size - 1
    @table[place] = u32(position + 1)
    @keys.extend(key)
    @edges.push(@keys.size)
    if 2 * (position + 1) > @table.size { @grow() }
    position
  })
}

pub fn Names.find(self, name: Str) -> Size? {
  Size.of(Int(with_key(name, key => @table[@place_of(key)])) - 1)
}

fn Names.key(self, position: Int) -> [u8] { @keys[@edges[position]..@edges[position + 1]] }

// Returns the key's place in the table, or the empty one where it belongs.
fn Names.place_of(self, key: [u8]) -> Size {
  var hash = u64(0)
  for byte in key {
    hash = (hash.rotate_left(23) ^ byte ^ 0x100) *% 0x9e37_79b9_7f4a_7c15
  }

  var place = Size(hash.mul_high(u64(@table.size)))
  while @table[place] != 0 and @key(@table[place] - 1) != key {
    place = (place + 1) & (@table.size - 1)
  }

  place
}

fn Names.grow(edit self) {
  @table = List.filled(8 * @table.size, 0)
  for position in 0..@edges.size - 1 { @table[@place_of(@key(position))] = u32(position + 1) }
}

// Passes on `unicode.name_key(name)`, which for a short ASCII name needs no tables and no memory.
inline fn with_key<T: Plain>(name: Str, f: fn([u8]) -> T) -> T {
  var key = [u8(0); 32]
  if name.size > key.size or not name.is_ascii() { return f(unicode.name_key(name).bytes) }
  trimmed = unicode.trim(name)
  for at, byte in trimmed.bytes { key[at] = byte.lower_ascii() }
  f(key[..trimmed.size])
}
