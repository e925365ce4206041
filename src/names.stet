// Numbers the names of boxes or districts, which match whatever their case.
//
// A Map would give each name an allocation of its own, and take five times the memory.
import unicode

// Two names match if they have the same key. A short ASCII one needs no tables, and only tests say
// that it gets the key that the library would give it.
pub spec fn key_of(name: Str) -> [u8] {
  if name.size <= 32 and name.is_ascii() {
    unicode.trim(name).bytes.lower_ascii()
  } else {
    unicode.name_key(name).bytes
  }
}

pub type Names {
  keys: Keys = Keys {},
  table: List<u32> = [0, 0],  // 1 + a position, or 0. Its size is a power of 2, and half is spare.
}
  claim has_no_repeats(@keys.all())
  claim indexes(@table, @keys.all())

// The key of each name that has been added, by position.
pub spec fn Names.all(self) -> [[u8]] { @keys.all() }

pub spec fn has_no_repeats(keys: [[u8]]) -> Bool {
  every j in 0..keys.size {
    every i in 0..j { keys[i] != keys[j] }
  }
}

pub fn Names.new() -> Names {
  claim result.all().size == 0

  Names {}
}

// Returns the name's position, which is the next one if it's new.
pub fn Names.add(edit self, name: Str) -> Size {
  spec before = old @all()
  claim @all() == if before.has(key_of(name)) { before } else { before + [key_of(name)] }
  claim result < @all().size and @all()[result] == key_of(name)

  with_key(name, key => @add_key(key))
}

inline fn Names.add_key(edit self, key: [u8]) -> Size {
  spec before = old @all()
  claim @all() == if before.has(key) { before } else { before + [key] }
  claim result < @all().size and @all()[result] == key

  place = place_of(key, @table, @keys)
  if @table[place] != 0 { return Size(@table[place] - 1) }
  position = @keys.count()
  proof filling_keeps_index(@table, before, key, place)
  @table[place] = u32(position + 1)
  @keys.push(key)
  if 2 * (position + 1) > @table.size { @table = table_for(@keys, 8 * @table.size) }
  position
}

pub fn Names.find(self, name: Str) -> Size? {
  claim if result is some(position) {
    position < @all().size and @all()[position] == key_of(name)
  } else {
    not @all().has(key_of(name))
  }

  Size.of(Int(with_key(name, key => @table[place_of(key, @table, @keys)])) - 1)
}

type Keys {
  bytes: List<u8> = [],  // end to end
  edges: List<Size> = [0],
}
  claim @edges.size > 0 and @edges[@edges.size - 1] == @bytes.size
  claim every at in 1..@edges.size { @edges[at - 1] <= @edges[at] <= @bytes.size }

spec fn Keys.all(self) -> [[u8]] {
  range_list(0, @edges.size - 1).map(at => @bytes[@edges[at]..@edges[at + 1]])
}

fn Keys.count(self) -> Size { @edges.size - 1 }

fn Keys.get(self, position: Int) -> [u8] { @bytes[@edges[position]..@edges[position + 1]] }

fn Keys.push(edit self, key: [u8]) {
  claim @all() == old @all() + [key]

  @bytes.extend(key)
  @edges.push(@bytes.size)
}

// A search that starts at `home` passes `place` before it gets to `end`.
spec fn is_on_the_way(place: Int, home: Int, end: Int) -> Bool {
  if home <= end { home <= place < end } else { place >= home or place < end }
}

spec fn is_power_of_two(size: Int) -> Bool { 0 < size <= 1 << 56 and size & (size - 1) == 0 }

// Each key is in the table, and a search for it meets no empty place on the way.
spec fn indexes(table: [u32], keys: [[u8]]) -> Bool {
  is_power_of_two(table.size)
    and (every entry in table { entry <= keys.size })
    and (every position in 0..keys.size {
      any entry in table { entry == position + 1 }
    })
    and every end, entry in table {
      entry == 0 or every place in 0..table.size {
        if is_on_the_way(place, home_of(keys[entry - 1], table.size), end) { table[place] != 0 }
      }
    }
}

fn home_of(key: [u8], table_size: Size) -> Size {
  var hash = u64(0)
  for byte in key {
    hash = (hash.rotate_left(23) ^ byte ^ 0x100) *% 0x9e37_79b9_7f4a_7c15
  }

  Size(hash.mul_high(u64(table_size)))
}

// Returns the key's place in the table, or the empty one where it belongs.
fn place_of(key: [u8], table: [u32], keys: Keys) -> Size {
  proved require is_power_of_two(table.size)
  proved require every entry in table { entry <= keys.all().size }
  claim ends_search(result, key, table, keys.all())

  var place = home_of(key, table.size)
  spec home = place
  while table[place] != 0 and keys.get(table[place] - 1) != key {
    invariant every passed in 0..table.size {
      if is_on_the_way(passed, home, place) {
        table[passed] != 0 and keys.all()[table[passed] - 1] != key
      }
    }

    prove (place + 1) & (table.size - 1)
      == if place + 1 == table.size { 0 } else { place + 1 } by bits
    place = (place + 1) & (table.size - 1)
  }

  place
}

spec fn ends_search(end: Int, key: [u8], table: [u32], keys: [[u8]]) -> Bool {
  0 <= end < table.size
    and (every entry in table { entry <= keys.size })
    and 0 <= home_of(key, table.size) < table.size
    and (table[end] == 0 or keys[table[end] - 1] == key)
    and every place in 0..table.size {
      if is_on_the_way(place, home_of(key, table.size), end) {
        table[place] != 0 and keys[table[place] - 1] != key
      }
    }
}

proof fn filling_keeps_index(table: [u32], keys: [[u8]], key: [u8], end: Int) {
  require indexes(table, keys), ends_search(end, key, table, keys), table[end] == 0
  claim not keys.has(key)
  claim if keys.size < u32.max_value() {
    indexes(table.with_item_at(end, u32(keys.size + 1)), keys + [key])
  }
}

fn table_for(keys: Keys, size: Size) -> List<u32> {
  proved require is_power_of_two(size) and has_no_repeats(keys.all())
  claim indexes(result, keys.all())

  var table = List.filled(size, u32(0))
  for position in 0..keys.count() {
    place = place_of(keys.get(position), table, keys)
    proof filling_keeps_index(table, keys.all()[..position], keys.all()[position], place)
    table[place] = u32(position + 1)
  }

  table
}

// Passes on the name's key, which for a short ASCII name needs no memory.
inline fn with_key<T: Plain>(name: Str, f: fn([u8]) -> T) -> T {
  var key = [u8(0); 32]
  if name.size > key.size or not name.is_ascii() { return f(unicode.name_key(name).bytes) }
  trimmed = unicode.trim(name)
  for at, byte in trimmed.bytes { key[at] = byte.lower_ascii() }
  f(key[..trimmed.size])
}
